// Saving with --next-baseline: what the next run is left with, when it's refused, and what a
// failure does to the file.
import tasks
import server/scenarios {
  CommandResult, check_all_or_nothing, checkpoint, read_file, run_command, set_peer, write_file,
}
import ./helpers {
  Files, bodies_sent, example, inputs, is_empty, message, no_changes, no_routes_warning, previewed,
  refusal_of, send_command, with_example, with_files, with_no_files, written,
}
import ./samples { acme_line, birch_line, covered, customers, old_routes, told_routes }

const nobodys_route = "203.0.113.0/24 | 64500 64499 | 64500:100"

test "a second run mails only those whose mail wasn't sent in the first" with scenarios {
  send = "{send_command()} --next-baseline baseline"
  with_example(() => {
    due = run_command("preview {inputs}")
    due_to_birch = run_command("preview {inputs} --only 'Birch Net'")

    set_peer("smtp", each(scenarios.PeerResponse.down, :drop, :status(550)))
    expect run_command(send).exit_code == 1
    expect run_command("preview {inputs}") == due

    set_peer("smtp", :ok)
    expect run_command("{send} --only 'Acme Corp'")
      == CommandResult { stdout: "sent: Acme Corp <noc@acme.example>\n" }
    expect run_command("preview {inputs}") == due_to_birch
    expect run_command(send)
      == CommandResult { stdout: "sent: Birch Net <peering@birch.example>\n" }
    expect run_command(send) == no_changes
  })
}

test "a week of runs, with the relay down, loses no change and mails no flap" with scenarios {
  days = [
    """
      192.0.2.0/24 | 64500 64496 | 64500:100
      192.0.2.66/32 | 64500 64496 | 65535:666
      198.51.100.0/24 | 64500 64497 | 64500:100
      """,
    """
      192.0.2.0/24 | 64500 64496 | 64500:100 64500:7
      2001:db8:b::/48 | 64500 64497 | 64500:1:20 64500:1:30
      """,
    """
      192.0.2.0/24 | 64500 64496 64496 | 64500:100 64500:8
      198.51.100.0/24 | 64500 64497 | 64500:200
      2001:db8:b::/48 | 64500 64497 64497 | 64500:1:20 64500:1:40
      """,
  ]

  settled = """
    192.0.2.0/24 | 64500 64496 | 64500:100
    192.0.2.66/32 | 64500 64496 | 65535:666
    198.51.100.0/24 | 64500 64497 | 64500:200
    2001:db8:b::/48 | 64500 64497 64497 | 64500:1:20 64500:1:40
    198.51.100.128/25 | 64500 64497
    """

  acme = previewed("Acme", "1 prefix, 1 newly blackholed", covered)
  swapped = "198.51.100.0/24\n  Communities added: 64500:200\n  Communities removed: 64500:100"
  prepended = "198.51.100.128/25\n  Prepends changed from 0 to 2"
  both = "2001:db8:b::/48\n  Prepends changed from 0 to 1\n  Communities added: 64500:1:40"
  files = "--register register --next-baseline told"
  send = send_command(files: files)
  with_no_files(() => {
    set_peer("smtp", :down)
    write_file(
      "register",
      """
        Acme | noc@acme.example | 192.0.2.0/24
        Birch | noc@birch.example | 198.51.100.0/24 2001:db8:b::/48

        """,
    )
    for number, lines in days { write_file("day{number}", "{lines}\n") }
    for number in [3, 4] { write_file("day{number}", "{settled} | 64500:100\n") }
    for number in [5, 6] {
      write_file("day{number}", "{settled} 64497 64497 | 64500:100\n")
    }

    expect run_command("{send} --baseline day0 --first day1 --second day2") == no_changes
    told = read_file("told")
    expect told == written("""
      192.0.2.0/24 | 64496 | 64500:100
      198.51.100.0/24 | 64496 | 64500:100
      2001:db8:b::/48 | 64496 | 64500:1:20

      """)

    midweek = "--baseline told --first day3 --second day4"
    expect run_command("preview {files} {midweek}")
      == CommandResult { stdout: acme + previewed("Birch", "2 prefixes", "{swapped}\n\n{both}") }
    expect read_file("told") == told
    expect run_command("{send} {midweek} --only Acme") == CommandResult {
      exit_code: 1,
      stdout: "not sent: Acme <noc@acme.example>: connection refused\n",
    }

    birch = previewed("Birch", "3 prefixes", "{swapped}\n\n{prepended}\n\n{both}")
    expect run_command("preview --register register --baseline told --first day5 --second day6")
      == CommandResult { stdout: acme + birch }
  })
}

test "a preview ignores --next-baseline, and a refused run leaves it alone" with scenarios {
  send = send_command()
  with_example(() => {
    next = each("baseline", "new", "second", "missing/new")
    before = read_file(next)
    expect run_command("preview {inputs} --next-baseline {next}") == run_command("preview {inputs}")
    _ = refusal_of("{send} --next-baseline {next} --only Nobody")
    expect read_file(next) == before
  })
}

test "nobody is mailed if the next baseline is another input, or can't be created" with scenarios {
  send = send_command()
  with_example(() => {
    write_file("folder/file", "")
    for name in ["register", "first", "./second", "folder/../first"] {
      expect refusal_of("{send} --next-baseline {name}")
        == message("--next-baseline {name} is one of this run's other input files")
    }

    for name in ["folder", "missing/next.txt", "first/next.txt"] {
      expect refusal_of("{send} --next-baseline {name}").contains(name)
    }
  })
}

test "dumps with no customer's route don't wipe the baseline, whatever --only says" with scenarios {
  send = send_command()
  with_files(Files("{acme_line}\n{birch_line}", written(told_routes), nobodys_route), () => {
    warnings = no_routes_warning("first") + no_routes_warning("second")
    options = "--next-baseline {each("baseline", "next")} {each("", "--only Acme")}"
    expect refusal_of("{send} {options}")
      == warnings
        + message("--next-baseline needs a customer's route, and neither later dump has one")

    for command in [send, "preview {inputs}", "preview {inputs} --next-baseline baseline"] {
      expect run_command(command) == CommandResult { stderr: warnings + no_changes.stderr }
    }
  })
}

test "one customer's route in one later dump is enough for a next baseline" with scenarios {
  send = "{send_command()} --next-baseline baseline"
  with_files(Files("{acme_line}\n{birch_line}", old_routes, nobodys_route), () => {
    (right, wrong) = each(("first", "second"), ("second", "first"))
    write_file(right, "198.51.100.0/24 | 64500 64497 |\n")
    expect run_command("{send} {each("", "--only Acme")}")
      == CommandResult { stderr: no_routes_warning(wrong) + no_changes.stderr }
    expect read_file("baseline") == written("198.51.100.0/24 | 64496 | 64500:100\n")
  })
}

test "a run with one wrong dump keeps the routes as they were, and loses no change" with scenarios {
  later = "192.0.2.0/24 | 64500 64496 64496 | 64500:100\n198.51.100.0/24 | 64500 64497 |"
  send = send_command(files: "--register register --baseline baseline --first first --second wrong")
  acme = previewed("Acme", "1 prefix", "192.0.2.0/24\n  Prepends changed from 0 to 1")
  birch = previewed("Birch", "1 prefix", "198.51.100.0/24\n  Communities removed: 64500:100")
  with_files(Files("{acme_line}\n{birch_line}", old_routes, later), () => {
    write_file("wrong", "203.0.113.0/24 | 64500 64499 |\n")
    expect run_command("{send} --next-baseline baseline")
      == CommandResult { stderr: no_routes_warning("wrong") + no_changes.stderr }
    expect read_file("baseline")
      == written("192.0.2.0/24 | 64496 | 64500:100\n198.51.100.0/24 | 64496 | 64500:100\n")
    expect run_command("preview {inputs}") == CommandResult { stdout: acme + birch }
  })
}

test "a kill, a power cut or a failing disk leaves the old baseline or the new" with scenarios {
  // Cedar is due no mail, so there's only one new baseline. With mails, it depends on how they
  // went.
  send = "{send_command()} --only 'Cedar Labs'"
  with_example(() => check_all_or_nothing("{send} --next-baseline {each("baseline", "next")}"))
}

test "a full disk leaves the baseline as it was, and the run says so" with scenarios {
  send = send_command()
  with_example(() => {
    scenarios.main_host().edit_disk(disk => { disk.free_bytes = 100 })
    expect run_command("{send} --next-baseline baseline") == CommandResult {
      exit_code: 3,
      stdout: "sent: Acme Corp <noc@acme.example>\nsent: Birch Net <peering@birch.example>\n",
      stderr: message(
        "the next baseline couldn't be written, so mail may be repeated: "
          + "\"baseline\": the disk is full"
      ),
    }

    expect read_file("baseline") == example.baseline
  })
}

test "whatever fails, a mail that didn't arrive is still due afterward" with scenarios {
  send = "{send_command()} --next-baseline baseline"
  with_example(() => {
    previews = customers.map(((name, _)) => "preview {inputs} --only '{name}'")
    due = previews.map(preview => run_command(preview))

    since = checkpoint()
    result = simulate(() => run_command(send))
    scenarios.power_loss()  // This may undo a save that failed, but not one that succeeded.
    is_replaced = read_file("baseline") != example.baseline
    if result.exit_code <= 1 { expect is_replaced }
    if result.exit_code == 2 {
      expect not is_replaced and since.outgoing_calls("MAIL").is_empty()
    }

    for at, (name, address) in customers {
      // A line that couldn't be printed is given on standard error.
      was_sent = result.stdout.lines().has("sent: {name} <{address}>")
        or result.stderr.contains("stopped after \"sent: {name} <{address}>\"")
      if was_sent { expect bodies_sent(since, address).size == 1 }
      expect run_command(previews[at])
        == if was_sent and is_replaced { no_changes } else { due[at] }
    }
  })
}

test "two runs at once leave one's whole baseline" with scenarios {
  send = send_command()
  with_example(() => {
    commands = customers.map(((name, _)) => "{send} --next-baseline next --only '{name}'")
    alone = commands.map(command => {
      expect run_command(command).exit_code == 0
      read_file("next")
    })

    write_file("next", "")
    results = simulate(only: [], () => tasks.map(commands, command => run_command(command)))
    expect results.all(result => result.exit_code == 0)
    expect alone.has(read_file("next"))
  })
}
