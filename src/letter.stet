// Each customer's mail, in words.
import smtp
import ./change { Change }
import ./community { Community }
import ./digest { Digest }
import ./register { Register }

pub data Letter { customer: Text, address: smtp.Address, subject: Text, body: Text }

// Returns the letters in the register's order.
pub fn compose_all(register: Register, digests: Map<Text, Digest>) -> List<Letter> {
  // A letter goes only to a customer who has a digest, at their own address.
  claim every letter in result {
    digests.has(letter.customer) and register.addresses.get(letter.customer) == letter.address
  }

  register.addresses.filter_map(
    (customer, address) => compose(customer, address, try digests.get(customer))
  )
}

fn compose(customer: Str, address: smtp.Address, digest: Digest) -> Letter {
  claim result.customer == customer and result.address == address

  var subject =
    "Route changes for {customer}: {digest.changes.size.with_noun("prefix", "prefixes")}"
  blackholed = digest.changes.count((_, changes) => changes.has(:blackholed))
  if blackholed > 0 { subject.add(", {blackholed.with_commas()} newly blackholed") }

  var body = """
    Hello {customer},

    The routes that we carry for your prefixes have changed since our last
    report. Each change below was seen in both of our latest route dumps.

    """

  var prefixes = digest.changes.keys()
  prefixes.sort_with((a, b) => a.is_before(b))
  for prefix in prefixes { body.add("\n{prefix}\n{describe(digest.changes[prefix])}") }

  Letter { customer, address, subject, body }
}

fn describe(changes: Set<Change>) -> Text {
  var blackhole = "", prepends = "", added = List<Community>(), removed = List<Community>()
  for change in changes {
    match change {
      :blackholed => blackhole = "  Newly blackholed\n"
      :prepends(before, after) => prepends = "  Prepends changed from {before} to {after}\n"
      :added(community) => added.push(community)
      :removed(community) => removed.push(community)
    }
  }

  "{blackhole}{prepends}{community_line("added", added)}{community_line("removed", removed)}"
}

fn community_line(verb: Str, communities: [Community]) -> Text {
  if communities.is_empty() { return "" }
  in_order = communities.sorted_by(community => community.sort_key())
  "  Communities {verb}: {in_order.map(community => "{community}").join(" ")}\n"
}
