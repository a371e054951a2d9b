// Each customer's mail, in words.
import addr { Net }
import smtp
import ./change { Change }
import ./community { Community }
import ./digest { Comparison, Digest }
import ./register { Register }

pub data Letter { customer: Text, address: smtp.Address, subject: Text, body: Text }

// Whether this run should mail the customer. An empty `only` leaves nobody out.
pub spec fn is_due(
  register: Register,
  comparison: Comparison,
  only: [Text],
  customer: Text,
) -> Bool {
  (only.is_empty() or only.has(customer)) and comparison.affects(register, customer)
}

pub spec fn has_one_each(letters: [Letter]) -> Bool {
  every later in 0..letters.size, earlier in 0..later {
    letters[earlier].customer != letters[later].customer
  }
}

// Returns the letters in the register's order.
pub fn compose_all(register: Register, comparison: Comparison, only: [Text]) -> List<Letter> {
  // Each customer who is due a letter has one, and nobody else does.
  claim every letter in result { is_due(register, comparison, only, letter.customer) }
  claim every customer: Text {
    if is_due(register, comparison, only, customer) {
      any letter in result { letter.customer == customer }
    }
  }

  claim has_one_each(result)

  // Nobody's letter has someone else's address or changes.
  claim every letter in result {
    register.mail_addresses.get(letter.customer) == letter.address
  }

  claim every letter in result {
    identical(
      letter,
      compose(letter.customer, letter.address, comparison.digests(register)[letter.customer]),
    )
  }

  digests = comparison.digests(register)
  var letters = List<Letter>()
  for customer, address in register.mail_addresses {
    invariant every letter in letters { not _rest.has(letter.customer) }
    invariant has_one_each(letters)
    invariant every letter in letters {
      is_due(register, comparison, only, letter.customer)
        and digests.has(letter.customer)
        and register.mail_addresses.get(letter.customer) == letter.address
    }

    invariant every letter in letters {
      identical(letter, compose(letter.customer, letter.address, digests[letter.customer]))
    }

    invariant every name: Text {
      if is_due(register, comparison, only, name) and not _rest.has(name) {
        any letter in letters { letter.customer == name }
      }
    }

    if not only.is_empty() and not only.has(customer) { continue }
    if digests.get(customer) is some(digest) { letters.push(compose(customer, address, digest)) }
  }

  letters
}

fn compose(customer: Str, address: smtp.Address, digest: Digest) -> Letter {
  claim result.customer == customer and result.address == address

  var subject =
    "Route changes for {customer}: {digest.changes.size.with_noun("prefix", "prefixes")}"
  blackholed = digest.changes.count((_, changes) => changes.has(:blackholed))
  if blackholed > 0 { subject.add(", {blackholed.with_commas()} newly blackholed") }

  var body = """
    Hello {customer},

    The routes that we carry for your prefixes have changed since our last
    report. Each change below was seen in both of our latest route dumps.

    """

  var prefixes = digest.changes.keys()
  prefixes.sort_with((a, b) => a.is_before(b))
  for prefix in prefixes {
    lines = describe(digest.changes[prefix], digest.covering_routes.get(prefix))
    body.add("\n{prefix}\n{lines}")
  }

  Letter { customer, address, subject, body }
}

fn describe(changes: Set<Change>, covering_route: Net?) -> Text {
  var blackhole = "", prepends = "", added = List<Community>(), removed = List<Community>()
  for change in changes {
    match change {
      :blackholed => blackhole = blackhole_lines(covering_route)
      :prepends(before, after) => prepends = "  Prepends changed from {before} to {after}\n"
      :added(community) => added.push(community)
      :removed(community) => removed.push(community)
    }
  }

  "{blackhole}{prepends}{community_line("added", added)}{community_line("removed", removed)}"
}

fn blackhole_lines(covering_route: Net?) -> Text {
  var lines = "  Newly blackholed\n"
  if covering_route is some(route) { lines.add("  Covering route: {route}\n") }
  lines
}

fn community_line(verb: Str, communities: [Community]) -> Text {
  if communities.is_empty() { return "" }
  in_order = communities.sorted_by(community => community.sort_key())
  "  Communities {verb}: {in_order.map(community => "{community}").join(" ")}\n"
}
