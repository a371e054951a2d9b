// The baseline for the next run, which remembers what each customer was told in this one.
import addr { Net }
import ./baseline { Baseline }
import ./change { Change, equal_baselines_show_the_same, next_route }
import ./digest { Comparison }
import ./register { Register }
import ./route { Route }

fn next_route_for(comparison: Comparison, customer: Text, prefix: Net, was_mailed: Bool) -> Route? {
  next_route(
    comparison.baseline.route_for(customer, prefix),
    comparison.first.routes.get(prefix),
    comparison.second.routes.get(prefix),
    comparison.own_blackholes,
    was_mailed,
  )
}

spec fn is_next(
  route: Route?,
  comparison: Comparison,
  customer: Text,
  prefix: Net,
  was_mailed: Bool,
) -> Bool {
  next_route_for(comparison, customer, prefix, was_mailed) returns _
    and route == next_route_for(comparison, customer, prefix, was_mailed)
}

// `mailed` has the customers whose mail was sent.
pub fn after_mails(register: Register, comparison: Comparison, mailed: Set<Text>) -> Baseline {
  // Each customer's route follows from their own baseline and their own mail.
  claim every customer: Text, prefix: Net {
    if register.covers(customer, prefix) {
      is_next(
        result.route_for(customer, prefix),
        comparison,
        customer,
        prefix,
        mailed.has(customer),
      )
    }
  }

  // Prefixes that are nobody's are left out.
  claim every prefix: Net { register.has_owner(prefix) or not result.mentions(prefix) }

  // A prefix that's in neither later dump is dropped.
  var prefixes = Set.of(comparison.first.routes.keys())
  prefixes.extend(comparison.second.routes.keys())

  var next = Baseline {}
  for prefix in prefixes {
    invariant every listed: Net {
      if next.mentions(listed) {
        prefixes.has(listed) and not _rest.has(listed) and register.has_owner(listed)
      }
    }

    invariant every customer: Text, listed: Net {
      if register.covers(customer, listed) and prefixes.has(listed) and not _rest.has(listed) {
        is_next(
          next.route_for(customer, listed),
          comparison,
          customer,
          listed,
          mailed.has(customer),
        )
      }
    }

    owners = register.owners(prefix)
    next.add_routes(prefix, owners, next_routes(comparison, owners, prefix, mailed))
  }

  next
}

// Returns the route of each owner who has one.
fn next_routes(
  comparison: Comparison,
  owners: Set<Text>,
  prefix: Net,
  mailed: Set<Text>,
) -> Map<Text, Route> {
  claim every customer, _ in result { owners.has(customer) }
  claim every owner in owners {
    is_next(result.get(owner), comparison, owner, prefix, mailed.has(owner))
  }

  var routes = Map<Text, Route>()
  for owner in owners {
    invariant every customer, _ in routes { owners.has(customer) and not _rest.has(customer) }
    invariant every done in owners {
      _rest.has(done) or is_next(routes.get(done), comparison, done, prefix, mailed.has(done))
    }

    if next_route_for(comparison, owner, prefix, mailed.has(owner)) is some(route) {
      routes[owner] = route
    }
  }

  routes
}

// With the same two dumps again, a customer who was mailed has no changes, and any other has
// exactly those that they were due.
pub proof fn nothing_is_lost_or_repeated(
  register: Register,
  comparison: Comparison,
  mailed: Set<Text>,
  customer: Text,
  prefix: Net,
  change: Change,
) {
  require register.covers(customer, prefix)

  spec was_mailed = mailed.has(customer)
  claim comparison.both_show(
    after_mails(register, comparison, mailed).route_for(customer, prefix),
    prefix,
    change,
  ) == (not was_mailed and comparison.persists(customer, prefix, change))

  if after_mails(register, comparison, mailed) returns next {
    kept = next.route_for(customer, prefix)
    prove is_next(kept, comparison, customer, prefix, was_mailed)

    // `next_route` claims this of the customer's own route. What's kept may be another owner's,
    // which is equal to it.
    own = next_route_for(comparison, customer, prefix, was_mailed)
    marks = comparison.own_blackholes

    // So the first dump shows the same changes from both.
    equal_baselines_show_the_same(kept, own, comparison.first.routes.get(prefix), change, marks)

    // A change has to show in both dumps, so the second is argued alike.
    equal_baselines_show_the_same(kept, own, comparison.second.routes.get(prefix), change, marks)
  }
}
