// The rules for a customer's name, in the register and on a baseline's named lines.
import unicode
import ./route { BadLine }

fn is_invisible(char: Char) -> Bool { char.is_space() or unicode.is_default_ignorable(char) }

pub spec fn has_visible_ends(name: Str) -> Bool {
  name.char_list().first() is some(first)
    and name.char_list().last() is some(last)
    and not is_invisible(first)
    and not is_invisible(last)
}

pub fn parse_name(field: Str) -> Str {
  claim if succeeds { result == field.trim() and has_visible_ends(result) }

  name = field.trim()
  chars = name.char_list()
  if chars.is_empty() { fail BadLine { reason: "the customer has no name" } }
  if [chars[0], chars[chars.size - 1]].first_where(is_invisible) is some(char) {
    code = Int(char).hex(4).upper_ascii()
    fail BadLine { reason: "the name starts or ends with the invisible character U+{code}" }
  }

  if chars.any(char => char.is_unsafe_to_print()) {
    fail BadLine { reason: "the name {name} has a control character" }
  }

  name
}
