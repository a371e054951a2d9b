// These tests run the real main on a simulated machine, which starts with the files in example/.
import server/scenarios { CommandResult, run_command, write_file }

const register_file: [u8] = embed "../example/register.txt"
const baseline_file: [u8] = embed "../example/baseline.txt"
const first_file: [u8] = embed "../example/first.txt"
const second_file: [u8] = embed "../example/second.txt"
const inputs = "--register register --baseline baseline --first first --second second"

const introduction = """
  The routes that we carry for your prefixes have changed since our last
  report. Each change below was seen in both of our latest route dumps.
  """

fn with_example(scene: fn()) {
  scenarios.run(
    main,
    autostart: false,
    files: [
      ("register", register_file),
      ("baseline", baseline_file),
      ("first", first_file),
      ("second", second_file),
    ],
    scene,
  )
}

fn refused(message: Str) -> CommandResult {
  CommandResult { exit_code: 2, stderr: "route-digest: {message}\n" }
}

test "the example's preview" with scenarios {
  expected = """
    To: Acme Corp <noc@acme.example>
    Subject: Route changes for Acme Corp: 2 prefixes, 1 newly blackholed

    Hello Acme Corp,

    {introduction}

    192.0.2.0/24
      Prepends changed from 0 to 2
      Communities added: 64500:1:30
      Communities removed: 64500:1:20

    192.0.2.66/32
      Newly blackholed

    To: Birch Net <peering@birch.example>
    Subject: Route changes for Birch Net: 1 prefix

    Hello Birch Net,

    {introduction}

    198.51.100.0/24
      Prepends changed from 1 to 0


    """
  with_example(() => {
    expect run_command("preview {inputs}") == CommandResult { stdout: expected }
  })
}

test "a dump's byte-order mark, line endings and blank lines aren't changes" with scenarios {
  with_example(() => {
    write_file("first", concat(["\u{feff}", baseline_file.replace("\n", "\r\n\r\n")]))
    write_file("second", baseline_file.trim())
    expect run_command("preview {inputs}")
      == CommandResult { stderr: "route-digest: no changes to report\n" }
  })
}

test "the provider's own community marks a blackhole only if it's named" with scenarios {
  with_example(() => {
    for name in ["first", "second"] { write_file(name, "192.0.2.1/32 | 64496 | 64500:0:666") }
    expect run_command("preview {inputs}").stdout == ""
    expect run_command("preview {inputs} --blackhole 1:1 --blackhole 64500:0:666").stdout
      .contains("192.0.2.1/32\n  Newly blackholed\n")
  })
}

test "a mistake in any file is reported with its line" with scenarios {
  with_example(() => {
    name = each("register", "baseline", "first", "second")
    write_file(name, concat(["# A comment\n\n", [u8(0xff)]]))
    expect run_command("preview {inputs}") == refused("\"{name}\", line 3: the line isn't UTF-8")
  })
}

test "a missing dump, or one that's given twice, is refused" with scenarios {
  with_example(() => {
    expect run_command("preview --register register --baseline baseline --first first --second x")
      == refused("\"x\": no such file or folder")
    for rest in [
      "--first first --second ./first",
      "--first baseline --second second",
      "--first first --second baseline",
    ] {
      expect run_command("preview --register register --baseline baseline {rest}")
        == refused("the same file is given for two of the dumps")
    }
  })
}
