// Reads the register and the dumps from their files, and checks the files that a run is given.
import addr
import io
import ./baseline {
  Baseline, closing_line, gives, has_name, is_closing, is_opening, parse_named_line,
}
import ./dump { Dump }
import ./failure { BadInput }
import ./register { Register, parse_entry }
import ./route { parse_line }
import ./source { Source, entry_in }

pub fn read_register(path: Path) -> Register {
  // A bad line is never passed over.
  claim if succeeds { Register.add_line never failed }

  // A file with nobody in it is never taken for the register.
  claim if succeeds { Register.add_line called }

  // A customer has exactly the IP addresses that their own lines give them.
  claim if succeeds {
    every name: Text, ip: addr.Addr {
      result.has_ip_address(name, ip)
        == any Register.add_line(_, line) returned _ {
          parse_entry(line) returns entry and entry.gives(name, ip)
        }
    }
  }

  // Each line's customer is registered, with that line's mail address.
  claim if succeeds {
    every Register.add_line(_, line) returned _ {
      parse_entry(line) returns entry
        and result.mail_addresses.get(entry.customer) == entry.mail_address
    }
  }

  var source = Source.open(path), register = Register.new()
  while source.next_entry() is some(text) {
    invariant not source.has_entry or Register.add_line called

    // The claims above hold of the lines so far.
    invariant every name: Text, ip: addr.Addr {
      register.has_ip_address(name, ip)
        == any Register.add_line(_, line) returned _ {
          parse_entry(line) returns entry and entry.gives(name, ip)
        }
    }

    invariant every Register.add_line(_, line) returned _ {
      parse_entry(line) returns entry
        and register.mail_addresses.get(entry.customer) == entry.mail_address
    }

    register.add_line(text) catch bad { fail source.refusal(bad) }
  }

  register
}

pub fn read_dump(path: Path, register: Register) -> Dump {
  // A bad line is never passed over.
  claim if succeeds { Dump.add_line never failed }

  // A file with no routes is never taken for a dump.
  claim if succeeds { Dump.add_line called }

  // The dump has the route of each line that's about a customer's prefix, and no other route.
  claim if succeeds {
    every Dump.add_line(_, line, _) returned _ { result.has_route_of(line, register) }
  }

  claim if succeeds {
    every prefix, route in result.routes {
      any Dump.add_line(_, line, _) returned _ {
        parse_line(line) returns parsed and identical(parsed, (prefix, route))
      }
    }
  }

  claim if succeeds {
    every prefix, _ in result.routes { register.has_owner(prefix) }
  }

  dump = read_routes(Source.open(path), register)
  if dump.routes.is_empty() { warn_of_no_routes(path) }
  dump
}

// Reads the rest of a later dump, or of a baseline that's a plain dump.
fn read_routes(take source: Source, register: Register) -> Dump {
  proved require not source.has_entry

  var dump = Dump {}
  while source.next_entry() is some(text) {
    invariant not source.has_entry or Dump.add_line called

    _ = dump.add_line(text, register) catch bad { fail source.refusal(bad) }
  }

  dump
}

// Whether the register gives each line's prefix to a customer, and to the named one if there is
// one.
spec fn all_lines_were_kept(register: Register) -> Bool {
  (every Dump.add_line(_, line, _) returned _ {
    parse_line(line) returns (prefix, _) and register.has_owner(prefix)
  })
    and every Baseline.add_named_line(_, line, _) returned _ {
      parse_named_line(line) returns given and register.covers(given.customer, given.prefix)
    }
}

pub fn read_baseline(path: Path, register: Register) -> Baseline {
  // A bad line is never passed over.
  claim if succeeds {
    Dump.add_line never failed and Baseline.add_named_line never failed
  }

  // Only a written baseline may have no routes, and it's used only if it ends as it should.
  claim if succeeds { Dump.add_line called or is_opening returned true }
  claim if succeeds {
    is_opening never returned true or last is_closing returned true
  }

  // Only its first line can make a baseline a written one.
  claim before is_opening(_) { Source.next_line.calls.size == 1 }

  // Only a written baseline may name a customer.
  claim before Baseline.add_named_line(_, _, _) { is_opening returned true }

  // The baseline has the route of each line that's about a customer's prefix, and no other route.
  claim if succeeds {
    every Dump.add_line(_, line, _) returned _ { result.unnamed.has_route_of(line, register) }
  }

  claim if succeeds {
    every prefix, route in result.unnamed.routes {
      any Dump.add_line(_, line, _) returned _ {
        parse_line(line) returns parsed and identical(parsed, (prefix, route))
      }
    }
  }

  // The same goes for the lines with a name, each of which is for that customer alone.
  claim if succeeds {
    every Baseline.add_named_line(_, line, _) returned _ {
      result.has_named_route_of(line, register)
    }
  }

  claim if succeeds {
    every customer: Text, prefix: addr.Net {
      if result.named_route(customer, prefix) is some(route) {
        any Baseline.add_named_line(_, line, _) returned _ { gives(line, customer, prefix, route) }
      }
    }
  }

  // A written baseline's line is never ignored without a warning, and nothing else causes that one.
  claim if succeeds {
    (warn_of_ignored_lines called)
      == (is_opening returned true and not all_lines_were_kept(register))
  }

  var source = Source.open(path)
  first_line = source.next_line() else fail source.refusal_as_empty()
  baseline = if is_opening(first_line) {
    read_written_baseline(source, path, register)
  } else {
    source.unread(first_line)
    Baseline { unnamed: read_routes(source, register) }
  }

  if baseline.unnamed.routes.is_empty() and baseline.named.is_empty() { warn_of_no_routes(path) }
  baseline
}

// Reads what follows the opening line. There may be no entry, since the closing line shows that the
// file is whole.
fn read_written_baseline(take source: Source, path: Path, register: Register) -> Baseline {
  var baseline = Baseline {}, ignored = List<addr.Net>(), is_closed = false
  while source.next_line() is some(line) {
    invariant ignored.is_empty() == all_lines_were_kept(register)
    invariant every Baseline.add_named_line(_, given, _) returned _ {
      baseline.has_named_route_of(given, register)
    }

    is_closed = is_closing(line)
    {
      text = entry_in(line) else continue
      fate = if has_name(text) {
        baseline.add_named_line(text, register)
      } else {
        baseline.unnamed.add_line(text, register)
      }

      if fate is :ignored(prefix) { ignored.push(prefix) }
    } catch bad {
      fail source.refusal(bad)
    }
  }

  if not is_closed {
    fail BadInput { message: "{source.name()} is cut short: its last line isn't {closing_line}" }
  }

  if ignored.first() is some(first) { warn_of_ignored_lines(path, ignored.size, first) }
  baseline
}

// Each line held for a customer when it was written, so the register has changed or been cut since.
fn warn_of_ignored_lines(path: Path, count: Int, first: addr.Net) {
  claim Log.line.calls.size == 1

  noun = if count == 1 { "line" } else { "lines" }
  why: LogLine = "whose prefix is nobody's or isn't the named customer's"
  Log.line(
    "route-digest: warning: {path} has {count} ignored {noun}, {why}. The first is for {first}"
  )
}

// The wrong dump or the wrong register would otherwise look like a quiet day.
fn warn_of_no_routes(path: Path) {
  Log.line("route-digest: warning: {path} has no customer's route")
}

pub fn is_same_file(a: Path, b: Path) -> Bool {
  io.is_same_file(a, b) catch e { fail BadInput { message: "{e}" } }
}

// With one file given twice, a passing change would count as persistent, or every change be missed.
pub fn require_different(a: Path, b: Path) {
  if is_same_file(a, b) {
    fail BadInput { message: "the same file is given for two of the dumps" }
  }
}
