// The route-digest command. It reads all of its input before it prints or sends anything.
import cli
import io
import ./community { Community }
import ./digest { Comparison }
import ./input { BadInput }
import ./letter { Letter }

// Tells each customer how the routes for their prefixes have changed. A change counts only if both
// later dumps differ from the baseline in the same way.
data Options {
  register: cli.File,  // the customers, as lines of NAME | ADDRESS | BLOCKS
  baseline: cli.File,  // the dump from the last report, as lines of PREFIX | PATH | COMMUNITIES
  first: cli.File,  // the first later dump
  second: cli.File,  // the second later dump
  blackhole: List<Community>,  // a community that marks a blackhole, besides 65535:666
  command: Command,
}

type Command =
  | preview  // print the mails, and send nothing

Options is cli.Cli { blackhole as "--blackhole COMMUNITY", command as "COMMAND" }

const exit_bad_input: u8 = 2
const exit_output_lost: u8 = 3

fn prepare_letters(options: Options) -> List<Letter> {
  input.require_different(options.baseline.path(), options.first.path())
  input.require_different(options.baseline.path(), options.second.path())
  input.require_different(options.first.path(), options.second.path())

  register = input.read_register(options.register.path())
  comparison = Comparison {
    baseline: input.read_dump(options.baseline.path(), register),
    first: input.read_dump(options.first.path(), register),
    second: input.read_dump(options.second.path(), register),
    own_blackholes: options.blackhole,
  }

  letter.compose_all(register, comparison.digests(register))
}

fn preview(letters: [Letter]) -> u8 {
  io.with_stdout(
    print => for mail in letters {
      print(
        "To: {mail.customer} <{mail.address.as_str()}>\nSubject: {mail.subject}\n\n{mail.body}\n"
      )
    }
  ) catch e {
    return io.report(exit_output_lost, "route-digest: the output is incomplete: {e}")
  }

  0
}

fn main() -> u8 {
  options = cli.read<Options>("route-digest") catch e { return cli.report(e) }
  letters = prepare_letters(options) catch BadInput(bad) {
    return io.report(exit_bad_input, "route-digest: {bad.message}")
  }

  if letters.is_empty() { Log.line("route-digest: no changes to report") }
  match options.command {
    :preview => preview(letters)
  }
}
