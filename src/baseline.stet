// What each customer has been told. A baseline is a plain dump, or one that this program wrote:
//
//     # route-digest baseline
//     192.0.2.0/24 | 64496 64496 | 64500:100
//     192.0.2.66/32 | 64496 | 65535:666 | Acme Corp
//     # end of baseline
import addr { Net }
import io
import ./customer_name { has_visible_ends, parse_name }
import ./dump { Dump, Fate }
import ./register { Register }
import ./route { BadLine, Route, format_line, parse_line }

pub const opening_line = "# route-digest baseline"
pub const closing_line = "# end of baseline"

pub fn is_opening(line: [u8]) -> Bool { line.trim() == opening_line.bytes }

pub fn is_closing(line: [u8]) -> Bool { line.trim() == closing_line.bytes }

// `named` has the routes that hold for one customer alone, by prefix and then by customer.
pub data Baseline { unnamed: Dump = Dump {}, named: Map<Net, Map<Text, Route>> = Map() }

pub fn Baseline.named_route(self, customer: Text, prefix: Net) -> read Route? {
  (try @named.get(prefix)).get(customer)
}

pub fn Baseline.route_for(self, customer: Text, prefix: Net) -> read Route? {
  // A customer's own line comes ahead of an unnamed one, and nobody else's counts.
  claim identical(
    result,
    if @named.has(prefix) and @named[prefix].has(customer) {
      some(@named[prefix][customer])
    } else {
      @unnamed.routes.get(prefix)
    },
  )

  @named_route(customer, prefix) else @unnamed.routes.get(prefix)
}

pub fn has_name(line: Str) -> Bool { line.count("|") == 3 }

pub data NamedLine { customer: Text, prefix: Net, route: Route }

pub fn parse_named_line(line: Str) -> NamedLine {
  // The name is the last field, and the rest is a dump's line.
  claim if succeeds {
    line.cut_last('|') is (rest, some(name))
      and result.customer == name.trim()
      and parse_line(rest) returns parsed
      and identical(parsed, (result.prefix, result.route))
  }

  claim if succeeds { has_visible_ends(result.customer) }

  (rest, some(name_field)) = line.cut_last('|')
    else fail BadLine { reason: "expected PREFIX | PATH | COMMUNITIES | NAME" }
  (prefix, route) = parse_line(rest)
  NamedLine { customer: parse_name(name_field), prefix, route }
}

// The line is checked, but it's kept only if the register gives its customer its prefix.
pub fn Baseline.add_named_line(edit self, line: Str, register: Register) -> Fate {
  // A line is refused only if it's malformed, or contradicts an earlier one that was kept.
  claim if parse_named_line(line) returns given {
    fails
      == (register.covers(given.customer, given.prefix)
        and (old self).named_route(given.customer, given.prefix) is some(earlier)
        and earlier != given.route)
  } else {
    fails
  }

  claim if succeeds and parse_named_line(line) returns given {
    result
      == if register.covers(given.customer, given.prefix) {
        Fate.kept
      } else {
        Fate.ignored(given.prefix)
      }
  }

  // The route is kept for the line's customer, and no other route appears.
  claim if succeeds { @has_named_route_of(line, register) }
  claim every customer: Text, prefix: Net {
    if @named_route(customer, prefix) is some(route) {
      (old self).named_route(customer, prefix) is not none or gives(line, customer, prefix, route)
    }
  }

  // No line, good or bad, drops or alters a route that was already read.
  claim identical(@unnamed, old @unnamed)
  claim every customer: Text, prefix: Net {
    if (old self).named_route(customer, prefix) is some(route) {
      identical(@named_route(customer, prefix), some(route))
    }
  }

  NamedLine { customer, prefix, route } = parse_named_line(line)
  if not register.is_owner(customer, prefix) { return :ignored(prefix) }
  if @named_route(customer, prefix) is some(earlier) {
    if earlier == route { return :kept }
    fail BadLine {
      reason: "an earlier line gives {prefix} other communities or prepends for {customer}",
    }
  }

  @named.get_or_insert(prefix, Map())[customer] = route
  :kept
}

pub spec fn gives(line: Str, customer: Text, prefix: Net, route: Route) -> Bool {
  parse_named_line(line) returns given and identical(given, NamedLine { customer, prefix, route })
}

// Whether the line is well formed, and its customer has its route if the prefix is theirs.
pub spec fn Baseline.has_named_route_of(self, line: Str, register: Register) -> Bool {
  parse_named_line(line) returns given
    and (not register.covers(given.customer, given.prefix)
      or @named_route(given.customer, given.prefix) == given.route)
}

pub spec fn Baseline.mentions(self, prefix: Net) -> Bool {
  @unnamed.routes.has(prefix) or @named.has(prefix)
}

// Gives each of a prefix's owners their route, if they have one. They're named only if they differ.
pub fn Baseline.add_routes(
  edit self,
  prefix: Net,
  owners: Set<Text>,
  take routes: Map<Text, Route>,
) {
  proved require not @mentions(prefix)
  claim every owner in owners { @route_for(owner, prefix) == routes.get(owner) }
  claim if routes.is_empty() { not @mentions(prefix) }
  claim every other: Net {
    other == prefix
      or (identical(@unnamed.routes.get(other), (old @unnamed).routes.get(other))
        and identical(@named.get(other), (old @named).get(other)))
  }

  if routes.is_empty() { return }
  if owners.all(owner => routes.get(owner) == routes.value_at(0)) {
    @unnamed.routes[prefix] = routes.value_at(0)
  } else {
    @named[prefix] = routes
  }
}

pub fn Baseline.write(self, register: Register, add: fn([u8]) fails io.Error) {
  var prefixes =
    @unnamed.routes.keys() + @named.keys().filter(prefix => not @unnamed.routes.has(prefix))
  prefixes.sort_with((a, b) => a.is_before(b))

  add("{opening_line}\n")
  for prefix in prefixes {
    if @unnamed.routes.get(prefix) is some(route) { add("{format_line(prefix, route)}\n") }
    routes = @named.get(prefix) else continue
    in_order = routes.keys().sorted_by(
      customer => register.mail_addresses.position(customer)
        else panic("only customers' routes are kept")
    )
    for customer in in_order {
      add("{format_line(prefix, routes[customer])} | {customer}\n")
    }
  }

  add("{closing_line}\n")
}
