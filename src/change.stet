// Which changes to one prefix's route are reported, and what's remembered of it afterward. A route
// is none if its dump lacks the prefix.
import ./community { Community }
import ./route { Route }

pub type Change =
  | blackholed
  | prepends(before: Size, after: Size)
  | added(Community)
  | removed(Community)

// Every network's blackhole community (RFC 7999). A provider may have others of its own.
const well_known_blackhole = Community.standard(65535, 666)

pub spec fn has_blackhole(route: Route?, own_blackholes: [Community]) -> Bool {
  route is some(present)
    and (present.communities.has(:standard(65535, 666))
      or any community in own_blackholes { present.communities.has(community) })
}

// Whether a later dump differs from the baseline in this way.
pub spec fn shows(
  baseline: Route?,
  later: Route?,
  change: Change,
  own_blackholes: [Community],
) -> Bool {
  match change {
    :blackholed =>
      has_blackhole(later, own_blackholes) and not has_blackhole(baseline, own_blackholes)
    :prepends(before, after) => baseline is some(was)
      and later is some(now)
      and was.prepends == before
      and now.prepends == after
      and before != after
    :added(community) => baseline is some(was)
      and later is some(now)
      and now.communities.has(community)
      and not was.communities.has(community)
    :removed(community) => baseline is some(was)
      and later is some(now)
      and was.communities.has(community)
      and not now.communities.has(community)
  }
}

// The order of a route's communities makes no difference.
pub proof fn equal_baselines_show_the_same(
  a: Route?,
  b: Route?,
  later: Route?,
  change: Change,
  own_blackholes: [Community],
) {
  require a == b

  claim shows(a, later, change, own_blackholes) == shows(b, later, change, own_blackholes)
}

// Whether any community that marks a blackhole passes the test. This goes through the marks, which
// are few, so that `is_blackholed` needn't go through a route's communities, which may be many.
fn any_mark(own_blackholes: [Community], passes: fn(Community) -> Bool) -> Bool {
  passes(well_known_blackhole) or own_blackholes.any(mark => passes(mark))
}

pub fn is_blackholed(route: Route, own_blackholes: [Community]) -> Bool {
  claim result == has_blackhole(route, own_blackholes)

  any_mark(own_blackholes, mark => route.communities.has(mark))
}

fn differences(baseline: Route?, later: Route?, own_blackholes: [Community]) -> Set<Change> {
  claim every change: Change {
    result.has(change) == shows(baseline, later, change, own_blackholes)
  }

  var changes = Set<Change>()
  some(now) = later else return changes

  // A blackhole is usually a new, more specific prefix, so it needs no route in the baseline.
  was_blackholed = baseline is some(route) and is_blackholed(route, own_blackholes)
  if is_blackholed(now, own_blackholes) and not was_blackholed { changes.add(:blackholed) }

  some(was) = baseline else return changes
  if now.prepends != was.prepends { changes.add(:prepends(was.prepends, now.prepends)) }
  changes.extend(now.communities.difference(was.communities).map(gained => Change.added(gained)))
  changes.extend(was.communities.difference(now.communities).map(lost => Change.removed(lost)))
  changes
}

pub fn persistent_changes(
  baseline: Route?,
  first: Route?,
  second: Route?,
  own_blackholes: [Community],
) -> Set<Change> {
  // A change is reported if, and only if, both later dumps differ from the baseline in that way.
  claim every change: Change {
    result.has(change)
      == (shows(baseline, first, change, own_blackholes)
        and shows(baseline, second, change, own_blackholes))
  }

  // A flap never raises an alarm: nothing is reported if either dump has the route as it was.
  claim if first == baseline or second == baseline {
    every change: Change { not result.has(change) }
  }

  differences(baseline, first, own_blackholes)
    .intersection(differences(baseline, second, own_blackholes))
}

// Returns the route with each change that both later dumps make to it.
fn with_persistent_changes(was: Route, first: Route, second: Route) -> Route {
  kept = was.communities.filter(
    community => first.communities.has(community) or second.communities.has(community)
  )
  Route {
    prepends: if first.prepends == second.prepends { first.prepends } else { was.prepends },
    communities: kept.union(first.communities.intersection(second.communities)),
  }
}

// Whether a prefix that both later dumps have is left with this community, blackholes aside.
spec fn keeps(baseline: Route?, first: Route, second: Route, community: Community) -> Bool {
  if baseline is some(was) and was.communities.has(community) {
    first.communities.has(community) or second.communities.has(community)
  } else {
    first.communities.has(community) and second.communities.has(community)
  }
}

spec fn is_mark(community: Community, own_blackholes: [Community]) -> Bool {
  community == :standard(65535, 666) or own_blackholes.has(community)
}

fn blackhole_marks(route: Route, own_blackholes: [Community]) -> Set<Community> {
  claim every community: Community {
    result.has(community)
      == (route.communities.has(community) and is_mark(community, own_blackholes))
  }

  route.communities.filter(community => any_mark(own_blackholes, mark => mark == community))
}

// Returns the route for a customer's next baseline. `was_mailed` is whether their mail was sent.
pub fn next_route(
  baseline: Route?,
  first: Route?,
  second: Route?,
  own_blackholes: [Community],
  was_mailed: Bool,
) -> Route? {
  // A change that was mailed isn't due again, one that wasn't still is, and no other becomes due.
  claim every change: Change {
    (shows(result, first, change, own_blackholes) and shows(result, second, change, own_blackholes))
      == (not was_mailed
        and shows(baseline, first, change, own_blackholes)
        and shows(baseline, second, change, own_blackholes))
  }

  spec is_owed = not was_mailed and any change: Change {
    shows(baseline, first, change, own_blackholes)
      and shows(baseline, second, change, own_blackholes)
  }

  claim if first is none and second is none { result is none }
  claim if is_owed or (first is none) != (second is none) { identical(result, baseline) }

  // Otherwise the route moves only as far as both later dumps agree, and stays blackholed if both
  // blackhole it.
  claim if not is_owed and first is some(one) and second is some(two) {
    needs_mark = has_blackhole(first, own_blackholes)
      and has_blackhole(second, own_blackholes)
      and not any mark: Community {
        is_mark(mark, own_blackholes) and keeps(baseline, one, two, mark)
      }

    result is some(next)
      and next.prepends
        == (if baseline is some(was) and one.prepends != two.prepends {
          was.prepends
        } else {
          one.prepends
        })
      and every community: Community {
        next.communities.has(community)
          == (keeps(baseline, one, two, community)
            or (needs_mark
              and is_mark(community, own_blackholes)
              and one.communities.has(community)))
      }
  }

  if first is none and second is none { return none }
  some(one) = first else return baseline
  some(two) = second else return baseline
  if not was_mailed and not persistent_changes(baseline, first, second, own_blackholes).is_empty() {
    return baseline
  }

  var next = match baseline {
    some(was) => with_persistent_changes(was, one, two)
    none => Route {
      prepends: one.prepends,
      communities: one.communities.intersection(two.communities),
    }
  }

  prove every community: Community {
    next.communities.has(community) == keeps(baseline, one, two, community)
  }

  prove has_blackhole(next, own_blackholes) == any mark: Community {
    is_mark(mark, own_blackholes) and keeps(baseline, one, two, mark)
  }

  // The dumps may blackhole it with different communities, and it mustn't be news again.
  if is_blackholed(one, own_blackholes)
      and is_blackholed(two, own_blackholes)
      and not is_blackholed(next, own_blackholes) {
    next.communities.add_all(blackhole_marks(one, own_blackholes))
  }

  next
}
