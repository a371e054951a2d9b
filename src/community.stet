// BGP communities, which tag a route.

// A standard community (RFC 1997) has two 16-bit parts, and a large one (RFC 8092) has three
// 32-bit parts.
pub type Community = standard(u16, u16) | large(u32, u32, u32)

pub Community is Shown {
  fn text(self) -> Text {
    match self {
      :standard(asn, value) => "{asn}:{value}"
      :large(asn, function, parameter) => "{asn}:{function}:{parameter}"
    }
  }
}

pub Community is FromText {
  misfit = "must be a community, such as 64500:666 or 64500:0:666"

  fn read(text: Str) -> Community? {
    (first, some(rest)) = text.cut(':') else return none
    (second, third) = rest.cut(':')
    if third is some(last) {
      return :large(try parse_u32(first), try parse_u32(second), try parse_u32(last))
    }

    :standard(try u16.of(try parse_u32(first)), try u16.of(try parse_u32(second)))
  }
}

pub fn parse_u32(digits: Str) -> u32? { u32.of(try digits.to_u64()) }

// Orders communities by number, with the standard ones first.
pub fn Community.sort_key(self) -> (Bool, u32, u32, u32) {
  match self {
    :standard(asn, value) => (false, u32(asn), u32(value), 0)
    :large(asn, function, parameter) => (true, asn, function, parameter)
  }
}

test "a community reads back as it's printed" (community: Community) {
  expect Community.read("{community}") == community
}

test "each part may use all of its bits" {
  expect Community.read("65535:65535") == :standard(65535, 65535)
  expect Community.read("4294967295:0:4294967295") == :large(4294967295, 0, 4294967295)
}

test "a part that's too large, missing or not a number is refused" {
  expect Community.read(each("65536:1", "1:65536", "1", "1:", ":1", "1:+2", "-1:2", "a:b", ""))
    is none
  expect Community.read(each("4294967296:1:1", "1:4294967296:1", "1:1:4294967296")) is none
  expect Community.read(each("1:2:", "1::3", "1:2:3:4", "1:2:99999999999999999999999")) is none
}
