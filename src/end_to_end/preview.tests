// What `preview` prints.
import server/scenarios { CommandResult, run_command, write_file }
import ./helpers { inputs, introduction, killed, with_example }

test "the example's preview" with scenarios {
  expected = """
    To: Acme Corp <noc@acme.example>
    Subject: Route changes for Acme Corp: 2 prefixes, 1 newly blackholed

    Hello Acme Corp,

    {introduction}

    192.0.2.0/24
      Prepends changed from 0 to 2
      Communities added: 64500:1:30
      Communities removed: 64500:1:20

    192.0.2.66/32
      Newly blackholed
      Covering route: 192.0.2.0/24

    To: Birch Net <peering@birch.example>
    Subject: Route changes for Birch Net: 1 prefix

    Hello Birch Net,

    {introduction}

    198.51.100.0/24
      Prepends changed from 1 to 0


    """
  with_example(() => {
    expect run_command("preview {inputs}") == CommandResult { stdout: expected }
  })
}

test "the provider's own community marks a blackhole only if it's named" with scenarios {
  with_example(() => {
    for name in ["first", "second"] { write_file(name, "192.0.2.1/32 | 64496 | 64500:0:666\n") }
    expect run_command("preview {inputs}").stdout == ""
    expect run_command("preview {inputs} --blackhole 1:1 --blackhole 64500:0:666").stdout
      .contains("192.0.2.1/32\n  Newly blackholed\n")
  })
}

test "whichever read or write fails, a preview is complete or says that it failed" with scenarios {
  with_example(() => {
    whole = run_command("preview {inputs}")
    result = simulate(() => run_command("preview {inputs}"))
    match result.exit_code {
      2 => expect result.stdout == ""
      3 => expect whole.stdout.starts_with(result.stdout) and result.stderr.contains("incomplete")
      code if killed.has(code) => expect whole.stdout.starts_with(result.stdout)
      else => expect result == whole
    }
  })
}
