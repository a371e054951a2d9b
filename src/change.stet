// Which changes to one prefix's route are reported. A route is none if its dump lacks the prefix.
import ./community { Community }
import ./route { Route }

pub type Change =
  | blackholed
  | prepends(before: Size, after: Size)
  | added(Community)
  | removed(Community)

// Every network's blackhole community (RFC 7999). A provider may have others of its own.
const well_known_blackhole = Community.standard(65535, 666)

spec fn has_blackhole(route: Route?, own_blackholes: [Community]) -> Bool {
  route is some(present)
    and (present.communities.has(:standard(65535, 666))
      or any community in own_blackholes { present.communities.has(community) })
}

// Whether a later dump differs from the baseline in this way.
pub spec fn shows(
  baseline: Route?,
  later: Route?,
  change: Change,
  own_blackholes: [Community],
) -> Bool {
  match change {
    :blackholed =>
      has_blackhole(later, own_blackholes) and not has_blackhole(baseline, own_blackholes)
    :prepends(before, after) => baseline is some(was)
      and later is some(now)
      and was.prepends == before
      and now.prepends == after
      and before != after
    :added(community) => baseline is some(was)
      and later is some(now)
      and now.communities.has(community)
      and not was.communities.has(community)
    :removed(community) => baseline is some(was)
      and later is some(now)
      and was.communities.has(community)
      and not now.communities.has(community)
  }
}

fn is_blackholed(route: Route, own_blackholes: [Community]) -> Bool {
  route.communities.has(well_known_blackhole)
    or own_blackholes.any(community => route.communities.has(community))
}

fn differences(baseline: Route?, later: Route?, own_blackholes: [Community]) -> Set<Change> {
  claim every change: Change {
    result.has(change) == shows(baseline, later, change, own_blackholes)
  }

  var changes = Set<Change>()
  some(now) = later else return changes

  // A blackhole is usually a new, more specific prefix, so it needs no route in the baseline.
  was_blackholed = baseline is some(route) and is_blackholed(route, own_blackholes)
  if is_blackholed(now, own_blackholes) and not was_blackholed { changes.add(:blackholed) }

  some(was) = baseline else return changes
  if now.prepends != was.prepends { changes.add(:prepends(was.prepends, now.prepends)) }
  changes.extend(now.communities.difference(was.communities).map(gained => Change.added(gained)))
  changes.extend(was.communities.difference(now.communities).map(lost => Change.removed(lost)))
  changes
}

pub fn persistent_changes(
  baseline: Route?,
  first: Route?,
  second: Route?,
  own_blackholes: [Community],
) -> Set<Change> {
  // A change is reported if, and only if, both later dumps differ from the baseline in that way.
  claim every change: Change {
    result.has(change)
      == (shows(baseline, first, change, own_blackholes)
        and shows(baseline, second, change, own_blackholes))
  }

  // A flap never raises an alarm: nothing is reported if either dump has the route as it was.
  claim if first == baseline or second == baseline {
    every change: Change { not result.has(change) }
  }

  differences(baseline, first, own_blackholes)
    .intersection(differences(baseline, second, own_blackholes))
}
