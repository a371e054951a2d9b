// Compares the three dumps, and sorts the changes into a digest for each customer.
import addr { Net }
import ./baseline { Baseline }
import ./change { Change, has_blackhole, is_blackholed, persistent_changes, shows }
import ./community { Community }
import ./dump { Dump }
import ./network { is_network, only_block_of_its_length }
import ./register { Register }
import ./route { Route }

pub data Comparison {
  baseline: Baseline,
  first: Dump,
  second: Dump,
  own_blackholes: List<Community>,
}

// One customer's changes, and the routes that cover their new blackholes, both by prefix.
pub data Digest { changes: Map<Net, Set<Change>> = Map(), covering_routes: Map<Net, Net> = Map() }

// Whether both later dumps differ from the customer's baseline in this way.
pub spec fn Comparison.persists(self, customer: Text, prefix: Net, change: Change) -> Bool {
  @both_show(@baseline.route_for(customer, prefix), prefix, change)
}

pub spec fn Comparison.both_show(self, was: Route?, prefix: Net, change: Change) -> Bool {
  shows(was, @first.routes.get(prefix), change, @own_blackholes)
    and shows(was, @second.routes.get(prefix), change, @own_blackholes)
}

// Whether a change persists on any prefix inside the customer's blocks.
pub spec fn Comparison.affects(self, register: Register, customer: Text) -> Bool {
  any prefix: Net, change: Change {
    register.covers(customer, prefix) and @persists(customer, prefix, change)
  }
}

fn Comparison.changes_from(self, was: Route?, prefix: Net) -> Set<Change> {
  claim every change: Change { result.has(change) == @both_show(was, prefix, change) }

  persistent_changes(was, @first.routes.get(prefix), @second.routes.get(prefix), @own_blackholes)
}

spec fn Comparison.can_cover(self, route: Net, prefix: Net) -> Bool {
  is_network(route)
    and route.prefix_length < prefix.prefix_length
    and route.contains_net(prefix)
    and @first.routes.has(route)
    and @second.routes.has(route)
    and not has_blackhole(@first.routes.get(route), @own_blackholes)
    and not has_blackhole(@second.routes.get(route), @own_blackholes)
}

// Whether this is the longest route that can cover the prefix, and is inside the customer's blocks.
spec fn Comparison.is_covering_route(
  self,
  register: Register,
  customer: Text,
  prefix: Net,
  route: Net,
) -> Bool {
  @can_cover(route, prefix) and register.covers(customer, route) and every other: Net {
    if @can_cover(other, prefix) { other.prefix_length <= route.prefix_length }
  }
}

// Whether both later dumps have the prefix, and neither blackholes it.
fn Comparison.is_carried(self, prefix: Net) -> Bool {
  @first.routes.get(prefix) is some(one)
    and @second.routes.get(prefix) is some(two)
    and not is_blackholed(one, @own_blackholes)
    and not is_blackholed(two, @own_blackholes)
}

// Returns the route that a blackholed prefix normally travels by, if the customer may be shown it.
fn Comparison.covering_route(self, register: Register, customer: Text, prefix: Net) -> Net? {
  claim every route: Net {
    (result == route) == @is_covering_route(register, customer, prefix, route)
  }

  for length in reverse 0..prefix.prefix_length {
    invariant every other: Net {
      if @can_cover(other, prefix) { other.prefix_length < length }
    }

    route = Net.new(prefix.first, length) else panic("it's shorter than the prefix")
    prove every other: Net {
      if @can_cover(other, prefix) and other.prefix_length == length { other == route }
    } by {
      if @can_cover(other, prefix) { only_block_of_its_length(other, prefix) }
    }

    if @is_carried(route) {
      // If this one reaches outside the customer's blocks, so does every shorter one.
      return if register.is_owner(customer, route) { route } else { none }
    }
  }

  none
}

spec fn lists(digests: Map<Text, Digest>, customer: Text, prefix: Net, change: Change) -> Bool {
  digests.get(customer) is some(digest)
    and digest.changes.get(prefix) is some(changes)
    and changes.has(change)
}

spec fn listed_covering_route(digests: Map<Text, Digest>, customer: Text, prefix: Net) -> Net? {
  if digests.get(customer) is some(digest) { digest.covering_routes.get(prefix) } else { none }
}

// Whether each new blackhole has its covering route, and nothing else has one.
spec fn Comparison.has_covering_routes(
  self,
  register: Register,
  digests: Map<Text, Digest>,
) -> Bool {
  every customer: Text, prefix: Net, route: Net {
    (listed_covering_route(digests, customer, prefix) == route)
      == (lists(digests, customer, prefix, :blackholed)
        and @is_covering_route(register, customer, prefix, route))
  }
}

spec fn has_no_blanks(digests: Map<Text, Digest>) -> Bool {
  every _, digest in digests {
    not digest.changes.is_empty() and every _, changes in digest.changes { not changes.is_empty() }
  }
}

// Returns the digests by customer.
pub fn Comparison.digests(self, register: Register) -> Map<Text, Digest> {
  // A customer's digest lists exactly the persistent changes inside their blocks.
  claim every customer: Text, prefix: Net, change: Change {
    lists(result, customer, prefix, change)
      == (register.covers(customer, prefix) and @persists(customer, prefix, change))
  }

  // A customer with no changes has no digest, and a prefix with none isn't in one.
  claim has_no_blanks(result)
  claim every customer: Text { result.has(customer) == @affects(register, customer) }

  claim @has_covering_routes(register, result)

  // Nobody is shown a route that isn't theirs, or told to count on one that's gone or blackholed.
  claim every customer: Text, prefix: Net {
    if listed_covering_route(result, customer, prefix) is some(route) {
      register.covers(customer, route)
        and route.contains_net(prefix)
        and route != prefix
        and @first.routes.has(route)
        and @second.routes.has(route)
        and not has_blackhole(@first.routes.get(route), @own_blackholes)
        and not has_blackhole(@second.routes.get(route), @own_blackholes)
    }
  }

  var digests = Map<Text, Digest>()

  // A prefix that the first dump lacks can't have a change that persists.
  for prefix, _ in @first.routes {
    invariant @has_covering_routes(register, digests)
    invariant every customer: Text, listed: Net, change: Change {
      lists(digests, customer, listed, change)
        == (not _rest.has(listed)
          and register.covers(customer, listed)
          and @persists(customer, listed, change))
    }

    // Finding a prefix's owners is slow, and most prefixes have no changes for anyone.
    unnamed = @baseline.unnamed.routes.get(prefix)
    if @baseline.named.has(prefix) or not @changes_from(unnamed, prefix).is_empty() {
      @add_owners_changes(edit digests, register, prefix)
    }
  }

  prove every customer, _ in digests { @affects(register, customer) } by {
    prefix = digests[customer].changes.keys()[0]
    prove lists(digests, customer, prefix, digests[customer].changes[prefix].keys()[0])
  }

  digests
}

// Adds the prefix to the digest of each of its owners who has changes on it.
fn Comparison.add_owners_changes(
  self,
  edit digests: Map<Text, Digest>,
  register: Register,
  prefix: Net,
) {
  proved require has_no_blanks(digests), @has_covering_routes(register, digests)
  proved require every customer: Text, change: Change {
    not lists(digests, customer, prefix, change)
  }

  claim has_no_blanks(digests)
  claim @has_covering_routes(register, digests)
  claim every customer: Text, listed: Net, change: Change {
    lists(digests, customer, listed, change)
      == if listed == prefix and register.covers(customer, prefix) {
        @persists(customer, prefix, change)
      } else {
        lists(old digests, customer, listed, change)
      }
  }

  owners = register.owners(prefix)
  for owner in owners {
    invariant @has_covering_routes(register, digests)
    invariant every customer: Text, listed: Net, change: Change {
      lists(digests, customer, listed, change)
        == if listed == prefix and owners.has(customer) and not _rest.has(customer) {
          @persists(customer, prefix, change)
        } else {
          lists(old digests, customer, listed, change)
        }
    }

    changes = @changes_from(@baseline.route_for(owner, prefix), prefix)
    if changes.is_empty() { continue }
    edit digest = digests.get_or_insert(owner, Digest {})
    if changes.has(:blackholed) and @covering_route(register, owner, prefix) is some(route) {
      digest.covering_routes[prefix] = route
    }

    digest.changes[prefix] = changes
  }
}
