// Reading a baseline that the program wrote: its first and last lines, its named lines, and the
// warning of those that are ignored.
import server/scenarios { CommandResult, read_file, run_command, write_file }
import ./helpers {
  Files, cut_short, example, ignored_warning, inputs, introduction, is_empty, message, no_changes,
  no_routes_warning, previewed, refusal_of, send_command, with_example, with_files, written,
}
import ./samples { acme_changes, acme_line, covered, new_routes, sharers, told_routes }

const not_closed = `is cut short: its last line isn't "# end of baseline"`

const shared_prefixes = Files(
  sharers,
  baseline: "192.0.2.0/24 | 64500 64496 | 64500:300",
  later: """
    192.0.2.0/24 | 64500 64496 | 64500:100
    192.0.2.0/25 | 64500 64496 | 64500:100 64500:200
    192.0.2.66/32 | 64500 64496 | 65535:666
    """,
)

type Holder = ann | bo | cy

table Block | prefix: Str {
  east      | "192.0.2.0/24"
  west      | "198.51.100.0/24"
  six       | "2001:db8::/32"
}

test "a written baseline is used only if it's whole, wherever it's cut" with scenarios {
  with_example(() => {
    from_plain = run_command("preview {inputs}")
    expected = CommandResult { ..from_plain, stderr: ignored_warning(1, "203.0.113.128/25") }
    whole = written(example.baseline)
    for size in 1..whole.size {
      kept = whole.first_bytes(size)
      write_file("baseline", kept)
      expect refusal_of("preview {inputs}")
        == if kept.ends_with("\n") {
          message("\"baseline\" {not_closed}")
        } else {
          message("\"baseline\", line {kept.lines().size}: {cut_short}")
        }
    }

    write_file("baseline", whole)
    expect run_command("preview {inputs}") == expected
    write_file("baseline", "\u{feff}{whole.replace("\n", "\r\n")}")
    expect run_command("preview {inputs}") == expected
  })
}

test "nothing may follow a written baseline's last line" with scenarios {
  with_example(() => {
    write_file("baseline", written("") + each("192.0.2.0/24 | 1 |\n", "# A comment\n", "\n"))
    expect refusal_of("preview {inputs}") == message("\"baseline\" {not_closed}")
  })
}

test "a written baseline may have no routes, and then every prefix is new" with scenarios {
  with_example(() => {
    write_file("baseline", written(""))
    result = run_command("preview {inputs}")
    expect result.exit_code == 0
    expect result.stdout.ends_with("{introduction}\n\n{covered}\n\n")
    expect result.stderr == no_routes_warning("baseline")
  })
}

test "the opening line is only a comment, unless it's a baseline's first" with scenarios {
  with_example(() => {
    (name, above) = each(("register", ""), ("first", ""), ("second", ""), ("baseline", "#\n"))
    before = run_command("preview {inputs}")
    whole = read_file(name) else panic("the example has that file")
    write_file(name, "{above}# route-digest baseline\n{whole}")
    expect run_command("preview {inputs}") == before
    write_file(name, "{above}{written("")}")
    expect refusal_of("preview {inputs}") == message("\"{name}\" {is_empty}")
  })
}

test "only a written baseline may have a fourth field" with scenarios {
  line = "192.0.2.0/24 | 1 | | Acme\n"
  with_files(shared_prefixes, () => {
    (name, text) =
      each(("baseline", "#\n{line}"), ("first", written(line)), ("second", written(line)))
    write_file(name, text)
    expect refusal_of("preview {inputs}")
      == message("\"{name}\", line 2: expected PREFIX | PATH | COMMUNITIES")
  })
}

test "a named line holds for that customer alone, if the prefix is theirs" with scenarios {
  lines = """
    192.0.2.0/24 | 64496 | 64500:100
    192.0.2.0/24 | 64496 | 64500:999 | Birch
    192.0.2.0/25 | 64496 | 64500:100 64500:200 | Acme
    192.0.2.0/25 | 64496 | 64500:100
    192.0.2.0/25 | 64496 64496 | | Gone Ltd
    192.0.2.66/32 | 64496 | 65535:666 | Acme

    """

  changes = "192.0.2.0/25\n  Communities added: 64500:200\n\n192.0.2.66/32\n  Newly blackholed"
    + "\n  Covering route: 192.0.2.0/25"
  with_files(Files { ..shared_prefixes, baseline: written(lines) }, () => {
    expect run_command("preview {inputs}") == CommandResult {
      stdout: previewed("Birch", "2 prefixes, 1 newly blackholed", changes),
      stderr: ignored_warning(2, "192.0.2.0/24"),
    }
  })
}

test "a named line counts even if the unnamed one shows no change" with scenarios {
  baseline = written("{shared_prefixes.first}\n192.0.2.66/32 | 1 1 | 65535:666 | Birch\n")
  with_files(Files { ..shared_prefixes, baseline }, () => {
    expect run_command("preview {inputs}").stdout
      == previewed("Birch", "1 prefix", "192.0.2.66/32\n  Prepends changed from 1 to 0")
  })
}

test "a second line for a prefix and a name has to agree, unless it's ignored" with scenarios {
  with_files(shared_prefixes, () => {
    (line, is_accepted) = each(
      ("192.0.2.0/24 | 2 | 1:2 1:1 |Acme", true),
      ("192.0.2.0/24 | 1 1 | 1:1 1:2 | Acme", false),
      ("192.0.2.0/24 | 1 | 1:1 | Acme", false),
      ("192.0.2.0/24 | 1 1 |", false),
      ("192.0.2.0/24 | 1 1 | | ACME", true),
      ("192.0.2.0/24 | 1 1 | | Birch", true),
      ("192.0.2.0/24 | x | | Birch", false),
      ("192.0.2.0/24 | 1 | |", false),
      ("192.0.2.0/24 | 1 | | Acme | Birch", false),
    )
    earlier = "192.0.2.0/24 | 1 | 1:1 1:2 | Acme\n192.0.2.0/24 | 1 | | Birch\n192.0.2.0/24 | 1 |\n"
    write_file("baseline", written(earlier))
    without = run_command("preview {inputs}")
    write_file("baseline", written("{earlier}{line}\n"))
    if is_accepted {
      // Birch holds only half of the prefix, so their earlier line is ignored too.
      stderr = ignored_warning(if line.ends_with("Acme") { 1 } else { 2 }, "192.0.2.0/24")
      expect run_command("preview {inputs}") == CommandResult { stdout: without.stdout, stderr }
    } else {
      expect refusal_of("preview {inputs}").starts_with("route-digest: \"baseline\", line 5: ")
    }
  })
}

test "an unnamed line holds for a customer who's renamed, or newly given the prefix"
    with scenarios {
  send = "{send_command()} --next-baseline baseline"
  with_files(shared_prefixes, () => {
    expect run_command(send).exit_code == 0
    write_file("register", sharers.replace("Acme", "Apex") + "Cy | c@c.example | 192.0.2.64/26\n")
    expect run_command("preview {inputs}") == no_changes
  })
}

test "a register that was cut before a customer's line gets a warning" with scenarios {
  send = "{send_command()} --next-baseline baseline"
  with_files(Files(acme_line, written(told_routes), new_routes), () => {
    stderr = ignored_warning(2, "198.51.100.0/24")
    expect run_command("preview {inputs}")
      == CommandResult { stdout: previewed("Acme", "1 prefix", acme_changes), stderr }
    expect run_command(send) == CommandResult { stdout: "sent: Acme <noc@acme.example>\n", stderr }
    expect run_command(send) == no_changes
  })
}

test "a renaming gets a warning, if the baseline has lines in the old name" with scenarios {
  send = "{send_command()} --next-baseline baseline --only Acme"
  with_files(shared_prefixes, () => {
    expect run_command(send).exit_code == 0
    write_file("register", sharers.replace("Acme", "Apex"))
    expect run_command("preview {inputs}").stderr == ignored_warning(1, "192.0.2.66/32")
  })
}

test "the warning counts just the lines of a written baseline that hold for nobody" (
  holdings: List<(Holder, Block)>,
  lines: List<(Block, Holder?)>,
  is_written: Bool,
) with scenarios {
  // Dee is always there, so that no file is without a customer's route.
  dees_route = "10.0.0.0/8 | 1 |"
  var register = "Dee | dee@a.example | 10.0.0.0/8"
  for (holder, block) in holdings {
    register.add("\n{holder.name} | {holder.name}@a.example | {block.prefix}")
  }

  var baseline = "{dees_route}\n", ignored = List<Block>()
  for (block, named) in lines {
    name = if is_written and named is some(holder) { "| {holder.name}" } else { "" }
    baseline.add("{block.prefix} | 1 | {name}\n")
    holds = holdings.any(((holder, held)) => held == block and (named is none or named == holder))
    if is_written and not holds { ignored.push(block) }
  }

  warning = if ignored.is_empty() { "" } else { ignored_warning(ignored.size, ignored[0].prefix) }
  command = if each(true, false) { send_command() } else { "preview {inputs}" }
  if is_written { baseline = written(baseline) }
  with_files(Files(register, baseline, dees_route), () => {
    expect run_command(command) == CommandResult { stderr: warning + no_changes.stderr }
  })
}
