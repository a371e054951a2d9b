// What `preview` prints.
import server/scenarios { CommandResult, run_command, write_file }
import ./helpers { Files, inputs, introduction, killed, previewed, with_example, with_files }

test "the example's preview" with scenarios {
  expected = """
    To: Acme Corp <noc@acme.example>
    Subject: Route changes for Acme Corp: 2 prefixes, 1 newly blackholed

    Hello Acme Corp,

    {introduction}

    192.0.2.0/24
      Prepends changed from 0 to 2
      Communities added: 64500:1:30
      Communities removed: 64500:1:20

    192.0.2.66/32
      Newly blackholed
      Covering route: 192.0.2.0/24

    To: Birch Net <peering@birch.example>
    Subject: Route changes for Birch Net: 1 prefix

    Hello Birch Net,

    {introduction}

    198.51.100.0/24
      Prepends changed from 1 to 0


    """
  with_example(() => {
    expect run_command("preview {inputs}") == CommandResult { stdout: expected }
  })
}

test "mails are in the register's order, one each, even to a shared mail address" with scenarios {
  register = """
    Zinc | noc@group.example | 10.0.1.0/24
    Acme | noc@group.example | 10.0.2.0/24
    Zinc | noc@group.example | 10.0.0.0/24 10.0.3.0/24
    """

  baseline = """
    10.0.0.0/22 | 64500 64496 | 64500:100
    10.0.0.0/23 | 64500 64496 | 64500:100
    10.0.2.0/23 | 64500 64496 | 64500:100
    10.0.2.0/24 | 64500 64496 | 64500:100
    """

  zinc = previewed("Zinc", "1 prefix", "10.0.0.0/23\n  Communities added: 64500:200")
  acme = previewed("Acme", "1 prefix", "10.0.2.0/24\n  Communities added: 64500:200")
  stdout = zinc.replace("@zinc", "@group") + acme.replace("@acme", "@group")
  with_files(Files(register, baseline, baseline.replace(":100", ":100 64500:200")), () => {
    expect run_command("preview {inputs}") == CommandResult { stdout }
  })
}

test "only the origin's repeats are prepends, and a mail is in numeric order" with scenarios {
  baseline = """
    10.1.0.0/16 | 64500 64496 |
    10.2.0.0/16 | 64500 64496 64496 |
    10.3.0.0/16 | 64500 64496 |
    10.9.0.0/16 | 64500 64496 |
    10.10.0.0/16 | | 1:1
    """

  both = """
    10.10.0.0/16 | 64496 | 4294967295:0:4294967295 10:1 1:2:3 9:1 65535:65535
    10.1.0.0/16 | 64500 64500 64500 64496 |
    10.2.0.0/16 | 64500 64496 64496 \{64496,64497} |
    10.9.0.0/16 | 64497 64500 64497 64497 64497 |
    11.0.0.0/8 | 64499 |
    11.0.0.0/8 | 64499 64499 |
    """

  files = Files {
    register: "Acme | noc@acme.example | 10.0.0.0/8",
    baseline,
    first: "{both}\n10.3.0.0/16 | 64500 64496 64496 |",
    second: "{both}\n10.3.0.0/16 | 64500 64496 64496 64496 |",
  }

  changes = """
    10.2.0.0/16
      Prepends changed from 1 to 0

    10.9.0.0/16
      Prepends changed from 0 to 2

    10.10.0.0/16
      Communities added: 9:1 10:1 65535:65535 1:2:3 4294967295:0:4294967295
      Communities removed: 1:1
    """

  with_files(files, () => {
    expect run_command("preview {inputs}")
      == CommandResult { stdout: previewed("Acme", "3 prefixes", changes) }
  })
}

test "the provider's own community marks a blackhole only if it's named" with scenarios {
  with_example(() => {
    for name in ["first", "second"] { write_file(name, "192.0.2.1/32 | 64496 | 64500:0:666\n") }
    expect run_command("preview {inputs}").stdout == ""
    expect run_command("preview {inputs} --blackhole 1:1 --blackhole 64500:0:666").stdout
      .contains("192.0.2.1/32\n  Newly blackholed\n")
  })
}

test "whichever read or write fails, a preview is complete or says that it failed" with scenarios {
  with_example(() => {
    whole = run_command("preview {inputs}")
    result = simulate(() => run_command("preview {inputs}"))
    match result.exit_code {
      2 => expect result.stdout == ""
      3 => expect whole.stdout.starts_with(result.stdout) and result.stderr.contains("incomplete")
      code if killed.has(code) => expect whole.stdout.starts_with(result.stdout)
      else => expect result == whole
    }
  })
}
