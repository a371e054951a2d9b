fn register_of(lines: [Str]) -> Register {
  var register = Register.new()
  for line in lines { register.add_line(line) }
  register
}

fn Register.owners_of(self, prefix: Str) -> List<Text> {
  @owners(parse_prefix(prefix)).keys().sorted()
}

test "a prefix belongs to a customer only if all of it is inside their block" {
  register = register_of(["Acme Corp | noc@acme.example | 192.0.2.0/24 2001:db8::/32"])
  expect register.owners_of(each("192.0.2.0/24", "192.0.2.255/32", "2001:db8:ffff::1/128"))
    == ["Acme Corp"]
}

test "a wider prefix, a neighbor or the other family isn't inside a block" {
  register = register_of(["Acme | noc@acme.example | 192.0.2.0/24 2001:db8::/32"])
  outside = each(
    "192.0.2.0/23",
    "0.0.0.0/0",
    "192.0.1.255/32",
    "192.0.3.0/32",
    "2001:db8::/31",
    "::ffff:192.0.2.0/120",
    "32.1.13.184/32",
  )
  expect register.owners_of(outside) == []
}

test "overlapping blocks give a prefix to each of their customers" {
  register = register_of([
    "A | a@a.example | 10.0.0.0/8 10.1.0.0/16",
    "B | b@b.example | 10.1.0.0/16",
    "C | c@c.example | 0.0.0.0/0",
  ])
  expect register.owners_of("10.1.2.0/24") == ["A", "B", "C"]
  expect register.owners_of("10.2.0.0/16") == ["A", "C"]
  expect register.owners_of("::/0") == []
}

test "a customer's lines add up" {
  register = register_of([
    "A | a@a.example | 10.0.0.0/8",
    "A | a@a.example |",
    "A | a@a.example | 192.0.2.0/24",
  ])
  expect register.mail_addresses.size == 1
  expect register.owners_of(each("10.0.0.0/8", "192.0.2.0/24")) == ["A"]
}

test "a malformed line, or a second address, is refused" {
  line = each(
    "B | b@b.example",
    " | b@b.example | 10.0.0.0/8",
    "B\rBcc: x@x.example | b@b.example | 10.0.0.0/8",
    "B\tB | b@b.example | 10.0.0.0/8",
    "B | b@b.example, x@x.example | 10.0.0.0/8",
    "B | b | 10.0.0.0/8",
    "B | b@b.example | 10.1.0.0/8",
    "A | other@a.example | 192.0.2.0/24",
  )
  expect register_of(["A | a@a.example | 10.0.0.0/8", line]) fails BadLine { .. }
}

test "a prefix may span adjacent blocks, but only if one customer has all of them" {
  register = register_of([
    "A | a@a.example | 10.0.3.0/24 10.0.0.0/23 10.0.2.0/24 2001:db8::/33 2001:db8:8000::/33",
    "B | b@b.example | 10.0.4.0/22 10.0.9.0/24 10.0.10.0/24",
  ])
  expect register.owners_of(each("10.0.0.0/22", "10.0.2.0/23", "2001:db8::/32")) == ["A"]
  expect register.owners_of(each("10.0.0.0/21", "10.0.8.0/23", "10.0.8.0/22", "2001:db8::/31"))
    == []
}

// A network that's cut into eight cells, each given by its first address. The sites are at the top
// and the bottom of each family, and where an IPv6 address's two 64-bit halves meet.
table Site  | length: Int | cells: Str {
  v4_top    | 0           | "0.0.0.0 32.0.0.0 64.0.0.0 96.0.0.0 128.0.0.0 160.0.0.0 192.0.0.0 224.0.0.0"
  v4_bottom | 29          | "10.0.0.0 10.0.0.1 10.0.0.2 10.0.0.3 10.0.0.4 10.0.0.5 10.0.0.6 10.0.0.7"
  v6_top    | 0           | ":: 2000:: 4000:: 6000:: 8000:: a000:: c000:: e000::"
  v6_middle | 62          | "1:: 1::8000:0:0:0 1:0:0:1:: 1:0:0:1:8000:: 1:0:0:2:: 1:0:0:2:8000:: 1:0:0:3:: 1:0:0:3:8000::"
  v6_bottom | 125         | ":: ::1 ::2 ::3 ::4 ::5 ::6 ::7"
}

// One of the 15 networks that a site's cells make up.
type Part = Int where 0 <= it < 15

// Parts are numbered by halving: 0 is the whole site, 1 and 2 are its halves, and 7 to 14 its
// cells.
table depth(number: Part) -> Int {
  0     => 0
  1..=2 => 1
  3..=6 => 2
  else  => 3
}

fn cells_in(number: Part) -> List<Int> {
  count = 8 >> depth(number)
  List.filled_by(count, at => (number + 1) * count - 8 + at)
}

fn Site.prefix(self, number: Part) -> Text {
  "{@cells.words().list()[cells_in(number)[0]]}/{@length + depth(number)}"
}

type Name = ann | bo | cy

fn check_owners(site: Site, blocks: [(Name, Part)]) {
  var register = Register.new()
  for (name, block) in blocks {
    register.add_line("{name.name} | {name.name}@a.example | {site.prefix(block)}")
  }

  for number in 0..15 {
    expected = Name.all.filter(
      name => cells_in(number)
        .all(cell => blocks.any(((holder, block)) => holder == name and cells_in(block).has(cell)))
    )
    expect register.owners_of(site.prefix(number)) == expected.map(name => "{name.name}")
    expect Name.all.filter(name => register.is_owner(name.name, parse_prefix(site.prefix(number))))
      == expected
    expect register.is_owned(parse_prefix(site.prefix(number))) == not expected.is_empty()
  }
}

test "a prefix is a customer's exactly if each address in it is registered" (
  blocks: List<(Name, Part)>,
) {
  for site in Site.all { check_owners(site, blocks) }
}

test "however two customers share out a network, each has just their own part" {
  for choice in 0..256 {
    // Multiplying by 3 visits the cells out of order, so that a join can come from either side.
    blocks = List.filled_by(8, turn => {
      cell = turn * 3 % 8
      (if (choice >> cell) % 2 == 0 { Name.ann } else { Name.bo }, Part(7 + cell))
    })

    for site in Site.all { check_owners(site, blocks) }
  }
}
