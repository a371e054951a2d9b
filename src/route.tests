fn prepends_of(path: Str) -> Size { parse_line("192.0.2.0/24 | {path} |").1.prepends }

test "a line has a prefix, a path and communities" {
  (prefix, route) = parse_line(" 2001:DB8::/32|64500\t64496 64496 | 64500:1:2 1:2 1:2 ")
  expect "{prefix}" == "2001:db8::/32"
  expect route
    == Route { prepends: 1, communities: Set.of([Community.standard(1, 2), :large(64500, 1, 2)]) }
}

test "only the origin's repeats at the end of the path are prepends" {
  expect prepends_of("1 2") == 0
  expect prepends_of("1 2 2 2") == 2
  expect prepends_of("4294967295 4294967295") == 1
  expect prepends_of("1 1 1 2") == 0
  expect prepends_of("2 2 1 2 2") == 1
  expect prepends_of(`{2,3} 2 2`) == 1
}

test "a path with no origin has no prepends" {
  expect prepends_of(each("", `1 1 {1,2}`, `{1} {1}`)) == 0
}

test "a malformed line is refused" {
  line = each(
    "192.0.2.0/24 | 1",
    "192.0.2.0/24 | 1 | 1:2 | 3:4",
    "192.0.2.0 | 1 |",
    "192.0.2.1/24 | 1 |",
    "192.0.2.0/33 | 1 |",
    "192.0.2.0/24 | 4294967296 |",
    "192.0.2.0/24 | 1:2 |",
    `192.0.2.0/24 | {1,2 |`,
    `192.0.2.0/24 | {} |`,
    "192.0.2.0/24 | 1 | 65536:1",
  )
  expect parse_line(line) fails BadLine { .. }
}

// With so few AS numbers, a drawn path often repeats one.
table Word        | text: Str {
  first_as        | "64496"
  second_as       | "4294967295"
  set_of_first_as | `{64496}`
  larger_set      | `{4294967295,64496}`
}

test "a line reads back as it's written" (
  address: addr.Addr,
  length: u8,
  path: List<Word>,
  communities: List<Community>,
) {
  prefix = addr.Net.new(address, Int(length) % if address is :v4(_) { 33 } else { 129 })
    else panic("that length fits")
  repeats = if path.last() is some(:first_as | :second_as) {
    path.chunks_by(word => word).last()?.size else panic("the path isn't empty")
  } else {
    1
  }

  path_text = path.map(word => word.text).join(" ")
  route = Route { prepends: repeats - 1, communities: Set.of(communities) }
  expect parse_line("{prefix} | {path_text} | {communities.map(one => "{one}").join(" ")}")
    == (prefix, route)
  expect parse_line(format_line(prefix, route)) == (prefix, route)
}
