// The words of a customer's mail.
import ./change { Change }
import ./community { Community }
import ./digest { Digest }

pub data Letter { subject: Text, body: Text }

pub fn compose(customer: Str, digest: Digest) -> Letter {
  var subject =
    "Route changes for {customer}: {digest.changes.size.with_noun("prefix", "prefixes")}"
  blackholed = digest.changes.count((_, changes) => changes.has(:blackholed))
  if blackholed > 0 { subject.add(", {blackholed.with_commas()} newly blackholed") }

  var body = """
    Hello {customer},

    The routes that we carry for your prefixes have changed since our last
    report. Each change below was seen in both of our latest route dumps.

    """

  var prefixes = digest.changes.keys()
  prefixes.sort_with((a, b) => a.is_before(b))
  for prefix in prefixes { body.add("\n{prefix}\n{describe(digest.changes[prefix])}") }

  Letter { subject, body }
}

fn describe(changes: Set<Change>) -> Text {
  var blackhole = "", prepends = "", added = List<Community>(), removed = List<Community>()
  for change in changes {
    match change {
      :blackholed => blackhole = "  Newly blackholed\n"
      :prepends(before, after) => prepends = "  Prepends changed from {before} to {after}\n"
      :added(community) => added.push(community)
      :removed(community) => removed.push(community)
    }
  }

  "{blackhole}{prepends}{community_line("added", added)}{community_line("removed", removed)}"
}

fn community_line(verb: Str, communities: [Community]) -> Text {
  if communities.is_empty() { return "" }
  in_order = communities.sorted_by(community => community.sort_key())
  "  Communities {verb}: {in_order.map(community => "{community}").join(" ")}\n"
}
