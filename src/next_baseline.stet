// The baseline for the next run, which remembers what each customer was told in this one.
import addr { Net }
import ./baseline { Baseline }
import ./change { next_route }
import ./digest { Comparison }
import ./register { Register }
import ./route { Route }

fn next_route_for(comparison: Comparison, customer: Text, prefix: Net, was_mailed: Bool) -> Route? {
  next_route(
    comparison.baseline.route_for(customer, prefix),
    comparison.first.routes.get(prefix),
    comparison.second.routes.get(prefix),
    comparison.own_blackholes,
    was_mailed,
  )
}

// `mailed` has the customers whose mail was sent.
pub fn after_mails(register: Register, comparison: Comparison, mailed: Set<Text>) -> Baseline {
  // Each customer's route follows from their own baseline and their own mail.
  claim every customer: Text, prefix: Net {
    if register.covers(customer, prefix) {
      result.route_for(customer, prefix)
        == next_route_for(comparison, customer, prefix, mailed.has(customer))
    }
  }

  // Prefixes that are nobody's are left out.
  claim every prefix: Net { register.has_owner(prefix) or not result.mentions(prefix) }

  // A prefix that's in neither later dump is dropped.
  var prefixes = Set.of(comparison.first.routes.keys())
  prefixes.extend(comparison.second.routes.keys())

  var next = Baseline {}
  for prefix in prefixes {
    var routes = Map<Text, Route>()
    owners = register.owners(prefix)
    for owner in owners {
      if next_route_for(comparison, owner, prefix, mailed.has(owner)) is some(route) {
        routes[owner] = route
      }
    }

    next.add_routes(prefix, owners, routes)
  }

  next
}
