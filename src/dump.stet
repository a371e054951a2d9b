// The customers' routes in one dump, which are gathered a line at a time.
import addr { Net }
import ./register { Register }
import ./route { BadLine, Route, parse_line }

pub data Dump { routes: Map<Net, Route> = Map() }

// What became of a good line. One that's ignored holds for no customer, and this is its prefix.
pub type Fate = kept | ignored(Net)

// Every line is checked, but only customers' routes are kept, since a dump may be a full table.
pub fn Dump.add_line(edit self, line: Str, register: Register) -> Fate {
  // A line is refused only if it's malformed, or contradicts an earlier one for a customer's
  // prefix.
  claim if parse_line(line) returns (prefix, route) {
    fails
      == (register.has_owner(prefix)
        and (old @routes).get(prefix) is some(earlier)
        and earlier != route)
  } else {
    fails
  }

  claim if succeeds and parse_line(line) returns (prefix, _) {
    result == if register.has_owner(prefix) { Fate.kept } else { Fate.ignored(prefix) }
  }

  // A customer's route is kept as the line gives it, and no other route appears.
  claim if succeeds { @has_route_of(line, register) }
  claim every prefix, route in @routes {
    (old @routes).has(prefix)
      or (register.has_owner(prefix)
        and parse_line(line) returns parsed
        and identical(parsed, (prefix, route)))
  }

  // No line, good or bad, drops or alters a route that was already read.
  claim every prefix, route in old @routes { identical(@routes.get(prefix), some(route)) }

  (prefix, route) = parse_line(line)
  if not register.is_owned(prefix) { return :ignored(prefix) }
  if @routes.get(prefix) is some(earlier) {
    if earlier == route { return :kept }
    fail BadLine { reason: "an earlier line gives {prefix} other communities or prepends" }
  }

  @routes[prefix] = route
  :kept
}

// Whether the line is well formed, and the dump has its route if that's for a customer's prefix.
pub spec fn Dump.has_route_of(self, line: Str, register: Register) -> Bool {
  parse_line(line) returns (prefix, route)
    and (not register.has_owner(prefix) or @routes.get(prefix) == route)
}

pub spec fn Dump.has_customers_route(self, register: Register) -> Bool {
  any prefix, _ in @routes { register.has_owner(prefix) }
}
