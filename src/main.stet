// The route-digest command. It reads all of its input before it prints or sends anything.
import cli
import io
import ./baseline
import ./digest { Comparison }
import ./dump { Dump }
import ./failure { BadInput, exit_bad_input, exit_output_lost }
import ./input
import ./letter { Letter }
import ./next_baseline { after_mails }
import ./options { Options, Sending }
import ./register { Register }
import ./relay { Relay }
import ./relay_setup { configure_relay }
import ./saving { save_baseline }
import ./sending { send_all }

// Whether this dump is what reading that file gave.
spec fn was_read(file: cli.File, register: Register, dump: Dump) -> Bool {
  any input.read_dump(path, used) returned read {
    path == file.path() and identical(used, register) and identical(read, dump)
  }
}

fn read_comparison(options: Options, register: Register) -> Comparison {
  // No dump stands in for another.
  claim if succeeds {
    (any input.read_baseline(path, used) returned read {
      path == options.baseline.path()
        and identical(used, register)
        and identical(read, result.baseline)
    })
      and was_read(options.first, register, result.first)
      and was_read(options.second, register, result.second)
      and result.own_blackholes == options.blackhole
  }

  Comparison {
    baseline: input.read_baseline(options.baseline.path(), register),
    first: input.read_dump(options.first.path(), register),
    second: input.read_dump(options.second.path(), register),
    own_blackholes: options.blackhole,
  }
}

// The letters, and what they were made from.
data Prepared { register: Register, comparison: Comparison, letters: List<Letter> }

// Whether either later dump has a customer's route.
spec fn Prepared.has_later_route(self) -> Bool {
  @comparison.first.has_customers_route(@register)
    or @comparison.second.has_customers_route(@register)
}

fn prepare_letters(options: Options) -> Prepared {
  // The letters are those for the files that the options name, with none added or left out.
  claim if succeeds {
    any input.read_register(path) returned register {
      path == options.register.path() and any read_comparison(given, used) returned comparison {
        identical(given, options)
          and identical(used, register)
          and identical(result.register, register)
          and identical(result.comparison, comparison)
          and identical(result.letters, letter.compose_all(register, comparison, options.only))
      }
    }
  }

  // Only customers' routes are kept, so it's enough to ask whether the later dumps are empty.
  claim if succeeds {
    result.has_later_route()
      or (result.comparison.first.routes.is_empty() and result.comparison.second.routes.is_empty())
  }

  input.require_different(options.baseline.path(), options.first.path())
  input.require_different(options.baseline.path(), options.second.path())
  input.require_different(options.first.path(), options.second.path())

  register = input.read_register(options.register.path())
  if options.only.first_where(name => not register.mail_addresses.has(name)) is some(unknown) {
    fail BadInput { message: "--only names {unknown}, who isn't in the register" }
  }

  comparison = read_comparison(options, register)
  letters = letter.compose_all(register, comparison, options.only)
  Prepared { register, comparison, letters }
}

fn say_if_no_changes(letters: [Letter]) {
  if letters.is_empty() { Log.line("route-digest: no changes to report") }
}

fn preview(letters: [Letter]) -> u8 {
  say_if_no_changes(letters)
  io.with_stdout(
    print => for mail in letters {
      print(
        "To: {mail.customer} <{mail.address.as_str()}>\nSubject: {mail.subject}\n\n{mail.body}\n"
      )
    }
  ) catch e {
    return io.report(exit_output_lost, "route-digest: the output is incomplete: {e}")
  }

  0
}

fn send(options: Options, sending: Sending) -> u8 {
  // No mail goes out until the next baseline's file has passed its checks.
  claim before send_all(_, _) {
    options.next_baseline is none or any saving.check_file(path, given, _) returned _ {
      options.next_baseline?.path() == path and identical(given, options)
    }
  }

  // Nor does any go out if the next baseline is asked for, and would be empty for want of routes.
  claim before send_all(_, _) {
    options.next_baseline is none
      or (last prepare_letters returned prepared and prepared.has_later_route())
  }

  // Whatever became of the mails, the next baseline is saved if it was asked for. A refused run
  // saves nothing.
  claim (save_baseline called) == (succeeds and options.next_baseline is not none)

  // It's saved after the mails, from this run's files and the customers who were really mailed.
  claim before save_baseline(path, register, next) {
    options.next_baseline?.path() == path
      and last prepare_letters returned prepared
      and last send_all returned sent
      and prepared.has_later_route()
      and identical(register, prepared.register)
      and identical(next, after_mails(prepared.register, prepared.comparison, sent.1))
  }

  relay = configure_relay(sending)
  if options.next_baseline is some(file) { saving.check_file(file.path(), options, sending) }
  prepared = prepare_letters(options)
  if options.next_baseline is not none { saving.check_dumps(prepared.comparison) }

  say_if_no_changes(prepared.letters)
  (exit_code, mailed) = send_all(relay, prepared.letters)

  file = options.next_baseline else return exit_code
  next = after_mails(prepared.register, prepared.comparison, mailed)
  save_baseline(file.path(), prepared.register, next) catch e {
    return io.report(
      exit_output_lost,
      "route-digest: the next baseline couldn't be written, so mail may be repeated: {e}",
    )
  }

  exit_code
}

fn run(options: Options) -> u8 {
  // Nothing is sent or saved in a preview.
  claim if options.command is :preview { Relay.send never called and io.save_with never called }

  // Once its input has been found good, `send` hands on all of the letters.
  claim if succeeds and options.command is :send(_) {
    any prepare_letters(given) returned prepared {
      identical(given, options) and any send_all(_, letters) returned sent {
        identical(letters, prepared.letters)
          and result == if save_baseline failed _ { exit_output_lost } else { sent.0 }
      }
    }
  }

  match options.command {
    :preview => preview(prepare_letters(options).letters)
    :send(sending) => send(options, sending)
  }
}

// Nothing is sent until all of the input has been read and found good. Then the relay is given only
// the letters that were prepared, in order, and none of them twice.
claim before Relay.send(_, mail) {
  last prepare_letters returned prepared
    and identical(prepared.letters.get(Relay.send.calls.size), some(mail))
}

// What customers were told is never replaced on the word of dumps that know nothing of them.
claim before save_baseline(_, register, _) {
  last prepare_letters returned prepared
    and identical(register, prepared.register)
    and prepared.has_later_route()
}

// In any file but the baseline, a written baseline's opening line is just a comment.
claim never uses baseline.is_opening except [input.read_baseline]

claim never uses network except [Relay.send, relay_setup.load_trust]

// No file is changed, except by saving the next baseline or trying whether it can be saved.
claim never uses files except [
  files.read,
  relay_setup.load_trust,
  save_baseline,
  saving.require_savable,
]

fn main() -> u8 {
  claim every run(_) returned exit_code { result == exit_code }

  options = cli.read<Options>("route-digest", reject_repeats: true) catch e { return cli.report(e) }
  run(options) catch BadInput(bad) { io.report(exit_bad_input, "route-digest: {bad.message}") }
}
