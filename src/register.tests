fn register_of(lines: [Str]) -> Register {
  var register = Register.new()
  for line in lines { register.add_line(line) }
  register
}

fn Register.owners_of(self, prefix: Str) -> List<Text> {
  @owners(parse_prefix(prefix)).keys().sorted()
}

test "a prefix belongs to a customer only if all of it is inside their block" {
  register = register_of(["Acme Corp | noc@acme.example | 192.0.2.0/24 2001:db8::/32"])
  expect register.owners_of(each("192.0.2.0/24", "192.0.2.255/32", "2001:db8:ffff::1/128"))
    == ["Acme Corp"]
}

test "a wider prefix, a neighbor or the other family isn't inside a block" {
  register = register_of(["Acme | noc@acme.example | 192.0.2.0/24 2001:db8::/32"])
  outside = each(
    "192.0.2.0/23",
    "0.0.0.0/0",
    "192.0.1.255/32",
    "192.0.3.0/32",
    "2001:db8::/31",
    "::ffff:192.0.2.0/120",
    "32.1.13.184/32",
  )
  expect register.owners_of(outside) == []
}

test "overlapping blocks give a prefix to each of their customers" {
  register = register_of([
    "A | a@a.example | 10.0.0.0/8 10.1.0.0/16",
    "B | b@b.example | 10.1.0.0/16",
    "C | c@c.example | 0.0.0.0/0",
  ])
  expect register.owners_of("10.1.2.0/24") == ["A", "B", "C"]
  expect register.owners_of("10.2.0.0/16") == ["A", "C"]
  expect register.owners_of("::/0") == []
}

test "a customer's lines add up" {
  register = register_of([
    "A | a@a.example | 10.0.0.0/8",
    "A | a@a.example |",
    "A | a@a.example | 192.0.2.0/24",
  ])
  expect register.addresses.size == 1
  expect register.owners_of(each("10.0.0.0/8", "192.0.2.0/24")) == ["A"]
}

test "a malformed line, or a second address, is refused" {
  line = each(
    "B | b@b.example",
    " | b@b.example | 10.0.0.0/8",
    "B\rBcc: x@x.example | b@b.example | 10.0.0.0/8",
    "B\tB | b@b.example | 10.0.0.0/8",
    "B | b@b.example, x@x.example | 10.0.0.0/8",
    "B | b | 10.0.0.0/8",
    "B | b@b.example | 10.1.0.0/8",
    "A | other@a.example | 192.0.2.0/24",
  )
  expect register_of(["A | a@a.example | 10.0.0.0/8", line]) fails BadLine { .. }
}

test "a prefix may span adjacent blocks, but only if one customer has all of them" {
  register = register_of([
    "A | a@a.example | 10.0.3.0/24 10.0.0.0/23 10.0.2.0/24 2001:db8::/33 2001:db8:8000::/33",
    "B | b@b.example | 10.0.4.0/22 10.0.9.0/24 10.0.10.0/24",
  ])
  expect register.owners_of(each("10.0.0.0/22", "10.0.2.0/23", "2001:db8::/32")) == ["A"]
  expect register.owners_of(each("10.0.0.0/21", "10.0.8.0/23", "10.0.8.0/22", "2001:db8::/31"))
    == []
}

// One of the 15 networks inside 10.0.0.0/29, as its first host and its length.
fn small_net(number: u8) -> (Int, Int) {
  length = 29 + Int(number) % 4
  hosts = 1 << (32 - length)
  (Int(number) / 4 % 8 / hosts * hosts, length)
}

fn has_host(net: (Int, Int), host: Int) -> Bool { net.0 <= host < net.0 + (1 << (32 - net.1)) }

test "a prefix is a customer's exactly if each address in it is registered" (numbers: List<u8>) {
  blocks = numbers.map(number => small_net(number))
  register =
    register_of(["A | a@a.example | {blocks.map(net => "10.0.0.{net.0}/{net.1}").join(" ")}"])
  for number in 0..32 {
    prefix = small_net(u8(number))
    is_inside = [0, 1, 2, 3, 4, 5, 6, 7].all(
      host => not has_host(prefix, host) or blocks.any(block => has_host(block, host))
    )
    expect register.owners_of("10.0.0.{prefix.0}/{prefix.1}").has("A") == is_inside
  }
}
