pub fn two_customers() -> Register {
  var register = Register.new()
  register.add_line("A | a@a.example | 10.0.0.0/8")
  register.add_line("B | b@b.example | 10.1.0.0/16 192.0.2.0/24")
  register
}

pub fn dump_of(lines: [Str]) -> Dump {
  register = two_customers()
  var dump = Dump {}
  for line in lines { _ = dump.add_line(line, register) }
  dump
}

test "a customer's prefix may be repeated only with the same prepends and communities" {
  expect dump_of(["10.0.0.0/8 | 1 2 | 1:1 1:2", "10.0.0.0/8 | 3 2 | 1:2 1:1"]).routes.size == 1
  expect dump_of([
    "10.0.0.0/8 | 1 |",
    each("10.0.0.0/8 | 1 1 |", "10.0.0.0/8 | 1 | 1:1"),
  ]) fails BadLine { .. }
}

test "other networks' routes are checked, but not kept" {
  expect dump_of(["11.0.0.0/8 | 1 |", "11.0.0.0/8 | 1 1 |"]).routes.is_empty()
  expect dump_of(["11.0.0.0/8 | x |"]) fails BadLine { .. }
}
