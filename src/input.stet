// Reads the register and the dumps from their files, and checks the files that a run is given.
import addr
import io
import ./baseline {
  Baseline, Form, closing_line, gives, has_name, is_closing, is_opening, parse_named_line,
}
import ./digest { Dump }
import ./register { Register, parse_entry }
import ./route { BadLine, parse_line }

const byte_order_mark = "\u{feff}"

// Why a run was refused. Nothing has been sent by then.
pub data BadInput { message: LogLine }

// Returns the next line, or none at the end of the input. A line needs its newline, since what's
// left of one that was cut short can look whole, as 64500:1:2 does when it should be 64500:1:20.
fn next_line(edit reader: io.Reader) -> List<u8>? {
  start = reader.position()
  line = try reader.read_until('\n')
  if reader.position() - start == line.size {
    fail BadLine {
      reason: "the file ends partway through this line. If it's all there, add a newline",
    }
  }

  if start == 0 and line.strip_prefix(byte_order_mark) is some(rest) { return copy rest }
  line
}

// An editor may show what follows a carriage return as a line of its own. `comment` is trimmed.
fn require_only_comment(comment: [u8]) {
  if comment.has('\r') {
    fail BadLine {
      reason: "this comment has more text after a carriage return. End each line with LF or CR LF",
    }
  }
}

// An input file, as far as it has been read.
type Source {
  reader: io.Reader,
  is_baseline: Bool,
  line_number: Size = 0,
  has_entry: Bool = false,
  form: Form = :plain,
}

fn Source.open(path: Path, is_baseline: Bool) -> Source {
  reader = io.reader(path) catch e { fail BadInput { message: "{e}" } }
  Source { reader, is_baseline }
}

fn Source.refusal(self, bad: BadLine) -> BadInput {
  BadInput { message: "{@reader.name}, line {@line_number}: {bad.reason}" }
}

// Returns the next line, untrimmed, that isn't blank or a comment, which starts with #. A file with
// no such line is refused, since that's what a failed export leaves. A written baseline shows by
// its last line that it's whole.
fn Source.next_entry(edit self) -> Text? {
  claim @is_baseline == old @is_baseline
  claim (@form is :written) == ((old @form) is :written or is_opening returned true)

  // Only a baseline's first line can make it a written one.
  claim (@is_baseline and old @line_number == 0) or is_opening never called
  claim @line_number > old @line_number

  claim if succeeds and result is none {
    if @form is :written { last is_closing returned true } else { old @has_entry }
  }

  var is_closed = false
  {
    loop {
      @line_number += 1
      bytes = next_line(edit @reader) else break
      line = bytes.trim()
      if @is_baseline and @line_number == 1 and is_opening(line) { @form = :written }
      is_closed = is_closing(line)
      if line.starts_with("#") {
        require_only_comment(line)
      } else if not line.is_empty() {
        @has_entry = true
        return bytes.into_text() else fail BadLine { reason: "the line isn't UTF-8" }
      }
    }
  } catch e {
    fail match e {
      BadLine(bad) => @refusal(bad)
      io.Error(failure) => BadInput { message: "{failure}" }
    }
  }

  match @form {
    :plain => if not @has_entry {
      fail BadInput { message: "{@reader.name} is empty, or has only comments" }
    }
    :written => if not is_closed {
      fail BadInput { message: "{@reader.name} is cut short: its last line isn't {closing_line}" }
    }
  }

  none
}

pub fn read_register(path: Path) -> Register {
  // A bad line is never passed over.
  claim if succeeds { Register.add_line never failed }

  // A file with nobody in it is never taken for the register.
  claim if succeeds { Register.add_line called }

  // A customer has exactly the IP addresses that their own lines give them.
  claim if succeeds {
    every name: Text, address: addr.Addr {
      result.has_address(name, address)
        == any Register.add_line(_, line) returned _ {
          parse_entry(line) returns entry and entry.gives(name, address)
        }
    }
  }

  // Each line's customer is registered, with that line's mail address.
  claim if succeeds {
    every Register.add_line(_, line) returned _ {
      parse_entry(line) returns entry and result.addresses.get(entry.customer) == entry.address
    }
  }

  var source = Source.open(path, is_baseline: false), register = Register.new()
  while source.next_entry() is some(text) {
    // Only a baseline can be a written one, so this file has to have an entry.
    invariant source.form is :plain and not source.is_baseline
    invariant not source.has_entry or Register.add_line called

    // The claims above hold of the lines so far.
    invariant every name: Text, address: addr.Addr {
      register.has_address(name, address)
        == any Register.add_line(_, line) returned _ {
          parse_entry(line) returns entry and entry.gives(name, address)
        }
    }

    invariant every Register.add_line(_, line) returned _ {
      parse_entry(line) returns entry and register.addresses.get(entry.customer) == entry.address
    }

    register.add_line(text) catch bad { fail source.refusal(bad) }
  }

  register
}

pub fn read_dump(path: Path, register: Register) -> Dump {
  // A bad line is never passed over.
  claim if succeeds { Dump.add_line never failed }

  // A file with no routes is never taken for a dump.
  claim if succeeds { Dump.add_line called }

  // The dump has the route of each line that's about a customer's prefix, and no other route.
  claim if succeeds {
    every Dump.add_line(_, line, _) returned _ { result.has_route_of(line, register) }
  }

  claim if succeeds {
    every prefix, route in result.routes {
      any Dump.add_line(_, line, _) returned _ {
        parse_line(line) returns parsed and identical(parsed, (prefix, route))
      }
    }
  }

  claim if succeeds {
    every prefix, _ in result.routes { register.has_owner(prefix) }
  }

  var source = Source.open(path, is_baseline: false), dump = Dump {}
  while source.next_entry() is some(text) {
    // Only a baseline can be a written one, so this file has to have an entry.
    invariant source.form is :plain and not source.is_baseline
    invariant not source.has_entry or Dump.add_line called

    _ = dump.add_line(text, register) catch bad { fail source.refusal(bad) }
  }

  if dump.routes.is_empty() { warn_of_no_routes(path) }
  dump
}

// Whether the register gives each line's prefix to a customer, and to the named one if there is
// one.
spec fn all_lines_were_kept(register: Register) -> Bool {
  (every Dump.add_line(_, line, _) returned _ {
    parse_line(line) returns (prefix, _) and register.has_owner(prefix)
  })
    and every Baseline.add_named_line(_, line, _) returned _ {
      parse_named_line(line) returns given and register.covers(given.customer, given.prefix)
    }
}

pub fn read_baseline(path: Path, register: Register) -> Baseline {
  // A bad line is never passed over.
  claim if succeeds {
    Dump.add_line never failed and Baseline.add_named_line never failed
  }

  // Only a written baseline may have no routes, and it's used only if it ends as it should.
  claim if succeeds { Dump.add_line called or is_opening returned true }
  claim if succeeds {
    is_opening never returned true or last is_closing returned true
  }

  // Only a written baseline may name a customer.
  claim before Baseline.add_named_line(_, _, _) { is_opening returned true }

  // The baseline has the route of each line that's about a customer's prefix, and no other route.
  claim if succeeds {
    every Dump.add_line(_, line, _) returned _ { result.unnamed.has_route_of(line, register) }
  }

  claim if succeeds {
    every prefix, route in result.unnamed.routes {
      any Dump.add_line(_, line, _) returned _ {
        parse_line(line) returns parsed and identical(parsed, (prefix, route))
      }
    }
  }

  // The same goes for the lines with a name, each of which is for that customer alone.
  claim if succeeds {
    every Baseline.add_named_line(_, line, _) returned _ {
      result.has_named_route_of(line, register)
    }
  }

  claim if succeeds {
    every customer: Text, prefix: addr.Net {
      if result.named_route(customer, prefix) is some(route) {
        any Baseline.add_named_line(_, line, _) returned _ { gives(line, customer, prefix, route) }
      }
    }
  }

  // A written baseline's line is never ignored without a warning, and nothing else causes that one.
  claim if succeeds {
    (warn_of_ignored_lines called)
      == (is_opening returned true and not all_lines_were_kept(register))
  }

  var source = Source.open(path, is_baseline: true)
  var baseline = Baseline {}, ignored = List<addr.Net>()
  while source.next_entry() is some(text) {
    invariant (source.form is :written) == (is_opening returned true)
    invariant not source.has_entry or source.form is :written or Dump.add_line called

    // The form is settled before any line is added, so none that's ignored is left uncounted.
    invariant source.line_number > 0
      or (Dump.add_line never called and Baseline.add_named_line never called)
    invariant ignored.is_empty() == (source.form is :plain or all_lines_were_kept(register))
    invariant every Baseline.add_named_line(_, line, _) returned _ {
      baseline.has_named_route_of(line, register)
    }

    fate = {
      if source.form is :written and has_name(text) {
        baseline.add_named_line(text, register)
      } else {
        baseline.unnamed.add_line(text, register)
      }
    } catch bad {
      fail source.refusal(bad)
    }

    if source.form is :written and fate is :ignored(prefix) { ignored.push(prefix) }
  }

  if ignored.first() is some(first) { warn_of_ignored_lines(path, ignored.size, first) }
  if baseline.unnamed.routes.is_empty() and baseline.named.is_empty() { warn_of_no_routes(path) }
  baseline
}

// Each line held for a customer when it was written, so the register has changed or been cut since.
fn warn_of_ignored_lines(path: Path, count: Int, first: addr.Net) {
  claim Log.line.calls.size == 1

  noun = if count == 1 { "line" } else { "lines" }
  why: LogLine = "whose prefix is nobody's or isn't the named customer's"
  Log.line(
    "route-digest: warning: {path} has {count} ignored {noun}, {why}. The first is for {first}"
  )
}

// The wrong dump or the wrong register would otherwise look like a quiet day.
fn warn_of_no_routes(path: Path) {
  Log.line("route-digest: warning: {path} has no customer's route")
}

pub fn is_same_file(a: Path, b: Path) -> Bool {
  io.is_same_file(a, b) catch e { fail BadInput { message: "{e}" } }
}

// With one file given twice, a passing change would count as persistent, or every change be missed.
pub fn require_different(a: Path, b: Path) {
  if is_same_file(a, b) {
    fail BadInput { message: "the same file is given for two of the dumps" }
  }
}

type TrialOver {}

// Begins a save and abandons it, which shows whether one can be made, and leaves the file as it is.
pub fn require_savable(path: Path) {
  io.save_with(path, _ => { fail TrialOver {} }) catch e {
    if e is io.Error(failure) {
      fail BadInput { message: "--next-baseline can't be written: {failure}" }
    }
  }
}
