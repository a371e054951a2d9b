// Sends a run's letters in turn, and tells the engineer what became of each.
import io
import ./failure { exit_not_all_sent, exit_output_lost }
import ./letter { Letter }
import ./relay { Outcome, Relay }

spec fn verdict(outcome: Outcome) -> Str {
  match outcome {
    :sent => "sent"
    :maybe_sent(_) => "maybe sent"
    :not_sent(_) | :relay_unusable(_) => "not sent"
  }
}

// Whether the line starts by saying this of the letter.
spec fn says(line: [u8], words: Str, mail: Letter) -> Bool {
  "{words}: {mail.customer} <{mail.address.as_str()}>".bytes.is_prefix_of(line)
}

// Prints each outcome before it starts the next mail, so that a run that's killed leaves a record.
// Returns the exit code, and the customers whose mail was sent.
pub fn send_all(relay: Relay, letters: [Letter]) -> (u8, Set<Text>) {
  // Each letter is tried, unless the relay turns out to be unusable or an outcome can't be printed.
  claim Relay.send.calls.size == letters.size
    or Relay.send returned :relay_unusable(_)
    or io.write_stdout failed _

  // Nothing is tried after either of those.
  claim before Relay.send(_, _) {
    Relay.send never returned :relay_unusable(_) and io.write_stdout never failed
  }

  // Each letter gets a line, which says what happened to it. One that wasn't tried is `not sent`.
  claim io.write_stdout.calls.size == letters.size or io.write_stdout failed _
  claim before io.write_stdout(line) {
    at = io.write_stdout.calls.size
    at < letters.size
      and if Relay.send.calls.size > at {
        last Relay.send(_, mail) returned outcome
          and identical(mail, letters[at])
          and says(line, verdict(outcome), mail)
      } else {
        says(line, "not sent", letters[at])
      }
  }

  // The exit code is 0 exactly if every letter was sent, and the engineer was told so.
  claim (result.0 == 0)
    == (io.write_stdout never failed
      and every Relay.send(_, _) returned outcome { outcome is :sent })

  // A customer counts as mailed exactly if the relay accepted their letter.
  claim every customer: Text {
    result.1.has(customer)
      == any Relay.send(_, mail) returned outcome { outcome is :sent and mail.customer == customer }
  }

  var exit_code: u8 = 0, is_relay_usable = true, mailed = Set<Text>()
  for at, mail in letters {
    invariant if is_relay_usable {
      Relay.send.calls.size == at
    } else {
      Relay.send returned :relay_unusable(_)
    }

    outcome = if is_relay_usable { relay.send(mail) } else { Outcome.not_sent("not tried") }
    if outcome is :relay_unusable(_) { is_relay_usable = false }
    if outcome is :sent { mailed.add(mail.customer) } else { exit_code = exit_not_all_sent }

    line = outcome_line(mail, outcome)
    io.write_stdout("{line}\n") catch e {
      return (io.report(exit_output_lost, "route-digest: {e}, so it stopped after {line}"), mailed)
    }
  }

  (exit_code, mailed)
}

fn outcome_line(mail: Letter, outcome: Outcome) -> Text {
  to = "{mail.customer} <{mail.address.as_str()}>"
  match outcome {
    :sent => "sent: {to}"
    :not_sent(reason) | :relay_unusable(reason) => "not sent: {to}: {reason}"
    :maybe_sent(reason) => "maybe sent: {to}: {reason}"
  }
}
