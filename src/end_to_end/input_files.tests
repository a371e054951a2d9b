// How the files are split into lines, and which of them are refused.
import server/scenarios { CommandResult, read_file, run_command, write_file }
import ./helpers {
  Files, cut_short, example, inputs, is_empty, message, no_changes, no_routes_warning, previewed,
  refusal_of, send_command, with_example, with_files, written,
}
import ./samples { acme_changes, acme_line, birch_line, new_routes, old_routes, told_routes }

const hidden_text =
  "this comment has more text after a carriage return. End each line with LF or CR LF"

const gone_line = "# Gone Ltd | noc@gone.example | 192.0.2.0/24"

fn invisible_end(file: Str, code: Str) -> Text {
  message("\"{file}\", line 2: the name starts or ends with the invisible character {code}")
}

type LineKind = blank | comment | entry

table Ending | text: Str {
  lf         | "\n"
  cr_lf      | "\r\n"
  cr         | "\r"
}

test "a missing dump, or one that's given twice, is refused" with scenarios {
  with_example(() => {
    expect refusal_of("preview --register register --baseline baseline --first first --second x")
      == message("\"x\": no such file or folder")
    for rest in [
      "--first first --second ./first",
      "--first baseline --second second",
      "--first first --second baseline",
    ] {
      expect refusal_of("preview --register register --baseline baseline {rest}")
        == message("the same file is given for two of the dumps")
    }
  })
}

test "a mistake in any file is reported with its line" with scenarios {
  with_example(() => {
    name = each("register", "baseline", "first", "second")
    write_file(name, concat(["# A comment\n\n", [u8(0xff)], "\n"]))
    expect refusal_of("preview {inputs}") == message("\"{name}\", line 3: the line isn't UTF-8")
  })
}

test "nothing is sent if the last line of the last dump is bad" with scenarios {
  send = send_command()
  with_example(() => {
    write_file("second", example.second + "10.0.0.0/8 | 64500\n")
    expect refusal_of(send) == message("\"second\", line 7: expected PREFIX | PATH | COMMUNITIES")
  })
}

test "a dump may repeat a customer's route, but not contradict it" with scenarios {
  first = "192.0.2.0/24 | 64500 64496 | 64500:200 64500:1:20"
  files = Files {
    register: acme_line,
    baseline: "192.0.2.0/24 | 64500 64496 | 64500:100",
    first,
    second: """
      {first}
      192.0.2.0/24 | 64501 64496 | 64500:1:20 64500:200
      192.0.2.0/24 | 64500 64496 | 64500:200
      """,
  }

  reason = "an earlier line gives 192.0.2.0/24 other communities or prepends"
  with_files(files, () => {
    expect refusal_of("preview {inputs}") == message("\"second\", line 3: {reason}")
  })
}

test "a dump with no customer's route gets a warning" with scenarios {
  with_example(() => {
    write_file("second", "10.0.0.0/8 | 64500 |\n")
    expect run_command("preview {inputs}").stderr == no_routes_warning("second") + no_changes.stderr
  })
}

test "nobody is mailed from a baseline that stops partway through a line" with scenarios {
  send = send_command()
  with_example(() => {
    for name in ["first", "second"] { write_file(name, "192.0.2.0/24 | 64496 | 64500:1:20\n") }
    write_file("baseline", "192.0.2.0/24 | 64496 | 64500:1:2")
    expect refusal_of(send) == message("\"baseline\", line 1: {cut_short}")
  })
}

test "nobody is mailed from a later dump that stops partway through a line" with scenarios {
  send = send_command()
  later = "192.0.2.0/24 | 64500 64496 | 64500:200 64500:1:20"
  with_files(Files(acme_line, "192.0.2.0/24 | 64500 64496 | 64500:100", later), () => {
    write_file("second", later.trim_suffix("0"))
    expect refusal_of(send) == message("\"second\", line 1: {cut_short}")
  })
}

test "wherever a file is cut, it's used only if it has data and whole lines" with scenarios {
  with_example(() => {
    for name in ["register", "baseline", "first", "second"] {
      whole = read_file(name) else panic("the example has that file")
      for size in 0..=whole.size {
        kept = whole.first_bytes(size)
        write_file(name, kept)
        if not kept.is_empty() and not kept.ends_with("\n") {
          expect refusal_of("preview {inputs}")
            == message("\"{name}\", line {kept.lines().size}: {cut_short}")
        } else if kept.lines().all(line => line.starts_with("#")) {
          expect refusal_of("preview {inputs}") == message("\"{name}\" {is_empty}")
        } else {
          // Nothing shows that there should be more lines.
          expect run_command("preview {inputs}").exit_code == 0
        }
      }
    }
  })
}

test "an empty baseline doesn't get an old blackhole mailed as new" with scenarios {
  send = send_command()
  with_example(() => {
    write_file("baseline", each("", "# PREFIX | PATH | COMMUNITIES\n\n"))
    expect refusal_of(send) == message("\"baseline\" {is_empty}")
  })
}

test "a dump's byte-order mark, line endings and blank lines aren't changes" with scenarios {
  with_example(() => {
    write_file("first", "\u{feff}" + example.baseline.replace("\n", "\r\n\r\n"))
    write_file("second", example.baseline)
    expect run_command("preview {inputs}") == no_changes
  })
}

test "a line doesn't vanish after a comment that ends in a lone carriage return" with scenarios {
  send = "{send_command()} --next-baseline baseline"
  blackhole = "# blackholes\r192.0.2.66/32 | 64500 64496 | 65535:666"
  with_files(Files(acme_line, old_routes, "{old_routes}\n{blackhole}"), () => {
    expect refusal_of("preview {inputs}") == message("\"first\", line 3: {hidden_text}")
  })

  with_files(Files("{acme_line}\n# west\r{birch_line}", old_routes, new_routes), () => {
    expect refusal_of(send) == message("\"register\", line 2: {hidden_text}")
  })

  with_files(Files(acme_line, written(told_routes).replace_first("\n", "\r"), new_routes), () => {
    expect refusal_of(send) == message("\"baseline\", line 1: {hidden_text}")
  })
}

test "however lines end, none is lost: a file is read as an editor shows it, or refused" (
  lines: List<(LineKind, Ending)>,
) with scenarios {
  (file, first_line, entry) = each(
    ("register", acme_line, birch_line),
    ("baseline", old_routes.lines()[0], old_routes.lines()[1]),
    ("first", new_routes.lines()[0], new_routes.lines()[1]),
    ("second", new_routes.lines()[0], new_routes.lines()[1]),
  )

  // `crowded` is the first line, counting by LF, that has two of the editor's lines with text.
  var drawn = "{first_line}\n", shown = "{first_line}\n", has_text = false, crowded: Int? = none
  for (kind, ending) in lines {
    text = match kind {
      :blank => " "
      :comment => " # A note"
      :entry => entry
    }

    if kind is not :blank and has_text and crowded is none { crowded = drawn.count("\n") + 1 }
    has_text = ending is :cr and (has_text or kind is not :blank)
    drawn.add("{text}{ending.text}")
    shown.add("{text}\n")
  }

  with_files(Files("{acme_line}\n{birch_line}", old_routes, new_routes), () => {
    write_file(file, shown)
    expected = run_command("preview {inputs}")
    write_file(file, "{drawn}\n")
    if crowded is some(number) {
      expect refusal_of("preview {inputs}").starts_with("route-digest: \"{file}\", line {number}: ")
    } else {
      expect run_command("preview {inputs}") == expected and expected.exit_code == 0
    }
  })
}

test "an invisible character doesn't make a customer of a comment, or two of one" with scenarios {
  send = "{send_command()} --next-baseline baseline"
  (line, code) = each(
    ("\u{feff}{gone_line}", "U+FEFF"),
    ("\u{200b}{gone_line}", "U+200B"),
    ("\u{feff}Acme | noc@acme.example | 198.51.100.0/24", "U+FEFF"),
    ("Acme\u{a0} | noc@acme.example | 198.51.100.0/24", "U+00A0"),
  )
  with_files(Files("\u{feff}{acme_line}\n{line}\n{birch_line}", old_routes, new_routes), () => {
    expect refusal_of(each(send, "preview {inputs}")) == invisible_end("register", code)
  })
}

test "a baseline's name can't start or end with an invisible character either" with scenarios {
  send = "{send_command()} --next-baseline baseline"
  with_example(() => {
    (name, code) = each(("\u{200e}Acme Corp", "U+200E"), ("Acme Corp\u{e0001}", "U+E0001"))
    write_file("baseline", written("192.0.2.0/24 | 64496 | | {name}\n"))
    expect refusal_of(send) == invisible_end("baseline", code)
  })
}

test "a name may have spaces around it, and a no-break space inside" with scenarios {
  register = "\u{feff}# NAME | ADDRESS | BLOCKS\r\n{gone_line}\r\n"
    + "  Acme\u{a0}Corp  | noc@acme.example | 192.0.2.0/24\r"
  expected = previewed("Acme", "1 prefix", acme_changes).replace("Acme", "Acme\u{a0}Corp")
  with_files(Files(register, old_routes, new_routes), () => {
    expect run_command("preview {inputs}") == CommandResult { stdout: expected }
  })
}
