// Saves the next baseline. The two checks here are all of the reasons to refuse --next-baseline.
import cli
import io
import ./baseline { Baseline }
import ./digest { Comparison }
import ./failure { BadInput }
import ./input
import ./options { Options, Sending }
import ./register { Register }

// The next baseline may replace the baseline, but no other input.
pub fn check_file(path: Path, options: Options, sending: Sending) {
  var others: List<cli.File> = [options.register, options.first, options.second]
  if sending.ca is some(ca) { others.push(ca) }
  if others.any(other => input.is_same_file(path, other.path())) {
    fail BadInput { message: "--next-baseline {path} is one of this run's other input files" }
  }

  require_savable(path)
}

type TrialOver {}

// Begins a save and abandons it, which shows whether one can be made, and leaves the file as it is.
fn require_savable(path: Path) {
  io.save_with(path, _ => { fail TrialOver {} }) catch e {
    if e is io.Error(failure) {
      fail BadInput { message: "--next-baseline can't be written: {failure}" }
    }
  }
}

// With no customer's route, the next baseline would be empty, and the likeliest cause is the wrong
// files.
pub fn check_dumps(comparison: Comparison) {
  if comparison.first.routes.is_empty() and comparison.second.routes.is_empty() {
    fail BadInput {
      message: "--next-baseline needs a customer's route, and neither later dump has one",
    }
  }
}

pub fn save_baseline(path: Path, register: Register, baseline: Baseline) {
  io.save_with(path, add => baseline.write(register, add))
}
