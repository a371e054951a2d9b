fn two_customers() -> Register {
  var register = Register.new()
  register.add_line("A | a@a.example | 10.0.0.0/8")
  register.add_line("B | b@b.example | 10.1.0.0/16 192.0.2.0/24")
  register
}

fn dump_of(lines: [Str]) -> Dump {
  register = two_customers()
  var dump = Dump {}
  for line in lines { dump.add_line(line, register) }
  dump
}

// Returns "CUSTOMER PREFIX" for each entry in a digest.
fn entries(baseline: [Str], first: [Str], second: [Str]) -> List<Text> {
  comparison = Comparison {
    baseline: Baseline { unnamed: dump_of(baseline) },
    first: dump_of(first),
    second: dump_of(second),
    own_blackholes: [],
  }

  var found = List<Text>()
  for customer, digest in comparison.digests(two_customers()) {
    for prefix, _ in digest.changes { found.push("{customer} {prefix}") }
  }

  found.sorted()
}

test "a change goes to each customer whose block has the prefix, and to nobody else" {
  before: [Str] = [
    "10.0.0.0/8 | 1 |", "10.1.0.0/24 | 1 |", "192.0.2.0/24 | 1 |", "11.0.0.0/8 | 1 |",
  ]
  after: [Str] = [
    "11.0.0.0/8 | 1 1 |",
    "192.0.2.0/24 | 1 |",
    "10.1.0.0/24 | 1 1 |",
    "10.0.0.0/8 | 1 1 |",
  ]
  expect entries(before, after, after) == ["A 10.0.0.0/8", "A 10.1.0.0/24", "B 10.1.0.0/24"]
  expect entries(before, after, before) == []
  expect entries(before, before, after) == []
}

test "empty dumps have no changes" { expect entries([], [], []) == [] }

test "a customer's prefix may be repeated only with the same prepends and communities" {
  expect dump_of(["10.0.0.0/8 | 1 2 | 1:1 1:2", "10.0.0.0/8 | 3 2 | 1:2 1:1"]).routes.size == 1
  expect dump_of([
    "10.0.0.0/8 | 1 |",
    each("10.0.0.0/8 | 1 1 |", "10.0.0.0/8 | 1 | 1:1"),
  ]) fails BadLine { .. }
}

test "other networks' routes are checked, but not kept" {
  expect dump_of(["11.0.0.0/8 | 1 |", "11.0.0.0/8 | 1 1 |"]).routes.is_empty()
  expect dump_of(["11.0.0.0/8 | x |"]) fails BadLine { .. }
}
