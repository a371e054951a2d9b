// White_Space and Default_Ignorable_Code_Point, from Unicode's lists of properties.
table is_listed_as_invisible(code: Int) -> Bool {
  0x9..=0xd or 0x20 or 0x85 or 0xa0 or 0x1680 or 0x2000..=0x200a => true
  0x2028 or 0x2029 or 0x202f or 0x205f or 0x3000 => true
  0xad or 0x34f or 0x61c or 0x115f or 0x1160 or 0x17b4 or 0x17b5 or 0x180b..=0x180f => true
  0x200b..=0x200f or 0x202a..=0x202e or 0x2060..=0x206f or 0x3164 or 0xfe00..=0xfe0f => true
  0xfeff or 0xffa0 or 0xfff0..=0xfff8 or 0x1bca0..=0x1bca3 or 0x1d173..=0x1d17a => true
  0xe0000..=0xe0fff => true
  else              => false
}

// Returns the name that's read from the field, or why it's refused.
fn name_or_reason(field: Str) -> Text {
  name = parse_name(field) catch bad { return bad.reason.unquoted() }
  name
}

test "any character at a name's end is spacing, is refused by its code, or can be seen" {
  for code in 0..=0x10ffff {
    char = Char.of(u32(code)) else continue
    for field in ["{char}A", "A{char}"] {
      read = name_or_reason(field)
      if char is ' ' | '\t' | '\n' | '\r' | '\u{c}' {
        expect read == "A"
      } else if is_listed_as_invisible(code) {
        expect read.ends_with(" U+{code.hex(4).upper_ascii()}")
      } else if char.is_unsafe_to_print() {
        expect read.ends_with("has a control character")
      } else {
        expect read == field
      }
    }

    if not char.is_unsafe_to_print() { expect parse_name("A{char}B") == "A{char}B" }
  }
}
