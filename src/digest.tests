import ./dump { dump_of, two_customers }
import ./route { parse_prefix }

// Returns "CUSTOMER PREFIX" for each entry in a digest.
fn entries(baseline: [Str], first: [Str], second: [Str]) -> List<Text> {
  comparison = Comparison {
    baseline: Baseline { unnamed: dump_of(baseline) },
    first: dump_of(first),
    second: dump_of(second),
    own_blackholes: [],
  }

  var found = List<Text>()
  for customer, digest in comparison.digests(two_customers()) {
    for prefix, _ in digest.changes { found.push("{customer} {prefix}") }
  }

  found.sorted()
}

test "a change goes to each customer whose block has the prefix, and to nobody else" {
  before: [Str] = [
    "10.0.0.0/8 | 1 |", "10.1.0.0/24 | 1 |", "192.0.2.0/24 | 1 |", "11.0.0.0/8 | 1 |",
  ]
  after: [Str] = [
    "11.0.0.0/8 | 1 1 |",
    "192.0.2.0/24 | 1 |",
    "10.1.0.0/24 | 1 1 |",
    "10.0.0.0/8 | 1 1 |",
  ]
  expect entries(before, after, after) == ["A 10.0.0.0/8", "A 10.1.0.0/24", "B 10.1.0.0/24"]
  expect entries(before, after, before) == []
  expect entries(before, before, after) == []
}

test "empty dumps have no changes" { expect entries([], [], []) == [] }

// Returns the covering route's text, or "none".
fn covering(customer: Text, prefix: Str, first: [Str], second: [Str]) -> Text {
  var register = two_customers()
  register.add_line("All | c@c.example | 0.0.0.0/0 ::/0")
  register.add_line("Halves | c@c.example | 10.2.0.0/24 10.2.1.0/24")

  var comparison = Comparison {
    baseline: Baseline {},
    first: Dump {},
    second: Dump {},
    own_blackholes: [:large(1, 0, 666)],
  }

  for line in first { _ = comparison.first.add_line(line, register) }
  for line in second { _ = comparison.second.add_line(line, register) }
  route = comparison.covering_route(register, customer, parse_prefix(prefix)) else return "none"
  "{route}"
}

test "the covering route is the longest other prefix that contains the blackhole" {
  later: [Str] = ["10.0.0.0/16 | 1 |", "10.0.0.0/31 | 1 |", "10.0.0.0/8 | 1 |", "10.0.1.0/24 | 1 |"]
  expect covering("A", "10.0.0.1/32", later, later) == "10.0.0.0/31"
  expect covering("A", each("10.0.0.2/32", "10.0.0.0/24"), later, later) == "10.0.0.0/16"
  expect covering("A", "10.0.0.0/16", later, later) == "10.0.0.0/8"
  expect covering("A", "10.0.0.0/8", later, later) == "none"
}

test "a route that either dump lacks or blackholes is passed over, but the dumps may differ" {
  good: [Str] = ["10.0.0.0/8 | 1 |", "10.0.0.0/16 | 1 |"]
  line = each("10.3.0.0/16 | 1 |", "10.0.0.0/16 | 1 | 65535:666", "10.0.0.0/16 | 1 | 1:0:666")
  bad: [Str] = ["10.0.0.0/8 | 1 1 | 1:1", line]
  expect covering("A", "10.0.0.1/32", good, bad) == "10.0.0.0/8"
  expect covering("A", "10.0.0.1/32", bad, good) == "10.0.0.0/8"
}

test "a default route covers its own family, and nothing covers it" {
  v4: [Str] = ["0.0.0.0/0 | 1 |", "10.0.0.0/8 | 1 |"]
  v6: [Str] = ["::/0 | 1 |", "::ffff:10.0.0.0/104 | 1 |"]
  expect covering("All", "192.0.2.1/32", v4, v4) == "0.0.0.0/0"
  expect covering("All", "2001:db8::1/128", v6, v6) == "::/0"
  expect covering("All", each("::ffff:10.0.0.1/128", "::10.0.0.1/128", "0.0.0.0/0"), v4, v4)
    == "none"
  expect covering("All", each("10.0.0.1/32", "::/0"), v6, v6) == "none"
}

test "a covering route is named only to a customer who has all of it" {
  later: [Str] = ["10.0.0.0/8 | 1 |", "10.2.0.0/23 | 1 |"]
  expect covering("A", "10.1.0.1/32", later, later) == "10.0.0.0/8"
  expect covering("B", "10.1.0.1/32", later, later) == "none"
  expect covering("Halves", "10.2.1.1/32", later, later) == "10.2.0.0/23"
}
