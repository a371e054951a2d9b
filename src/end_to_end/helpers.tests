// What the tests in this folder share. They run the real main on a simulated machine.
import server/scenarios {
  CommandResult, checkpoint, mail_relay_address, read_file_bytes, run_command,
}
import ../main

// The texts of the four files that `inputs` names.
pub data Files { register: Text, baseline: Text, first: Text, second: Text }

pub fn Files.new(register: Str, baseline: Str, later: Str) -> Files {
  Files { register, baseline, first: later, second: later }
}

fn ended(text: Str) -> Text { "{text.trim_suffix("\n")}\n" }

// Starts the machine with these files, and gives each a last newline if it has none.
pub fn with_files(files: Files, scene: fn()) {
  scenarios.run(
    main.main,
    autostart: false,
    files: [
      ("register", ended(files.register).bytes),
      ("baseline", ended(files.baseline).bytes),
      ("first", ended(files.first).bytes),
      ("second", ended(files.second).bytes),
    ],
    scene,
  )
}

pub fn with_no_files(scene: fn()) { scenarios.run(main.main, autostart: false, scene) }

const example_register: Str = embed "../../example/register.txt"
const example_baseline: Str = embed "../../example/baseline.txt"
const example_first: Str = embed "../../example/first.txt"
const example_second: Str = embed "../../example/second.txt"

pub const example = Files {
  register: example_register,
  baseline: example_baseline,
  first: example_first,
  second: example_second,
}

pub fn with_example(scene: fn()) { with_files(example, scene) }

pub const inputs = "--register register --baseline baseline --first first --second second"

pub fn send_command(from: Str = "routing@provider.example", files: Str = inputs) -> Text {
  "send {files} --from={from} --relay {mail_relay_address("smtp")}"
}

// Runs a command that has to be refused, with no mail and no file changed. Returns what it says.
pub fn refusal_of(command: Str) -> Text {
  names = ["register", "baseline", "first", "second", "next"]
  before = names.map(name => read_file_bytes(name))
  since = checkpoint()
  result = run_command(command)
  expect since.outgoing_calls("MAIL").is_empty()
  expect names.map(name => read_file_bytes(name)) == before
  expect result.exit_code == 2 and result.stdout == ""
  result.stderr
}

// The exit codes of a run that the simulation ended, with SIGKILL or SIGTERM.
pub const killed = [137, 143]

// A line of the program's standard error.
pub fn message(text: Str) -> Text { "route-digest: {text}\n" }

pub const cut_short = "the file ends partway through this line. If it's all there, add a newline"
pub const is_empty = "is empty, or has only comments"

pub const no_changes = CommandResult { stderr: message("no changes to report") }

pub fn no_routes_warning(file: Str) -> Text { message("warning: {file} has no customer's route") }

pub fn ignored_warning(count: Int, prefix: Str) -> Text {
  message(
    "warning: baseline has {count.with_noun("ignored line")}, whose prefix is nobody's or isn't the"
      + " named customer's. The first is for {prefix}"
  )
}

pub const introduction = """
  The routes that we carry for your prefixes have changed since our last
  report. Each change below was seen in both of our latest route dumps.
  """

pub fn previewed(name: Str, summary: Str, changes: Str) -> Text {
  "To: {name} <noc@{name.lower_ascii()}.example>\nSubject: Route changes for {name}: {summary}\n\n"
    + "Hello {name},\n\n{introduction}\n\n{changes}\n\n"
}

pub fn written(lines: Str) -> Text { "# route-digest baseline\n{lines}# end of baseline\n" }

pub fn bodies_sent(since: scenarios.Checkpoint, address: Str) -> List<Text> {
  since.outgoing_calls("MAIL {address}").map(mail => mail.body)
}
