// Lemmas for `covers_by_address`.
part of register

proof fn all_held_if_covered(register: Register, customer: Text, prefix: Net) {
  require is_network(prefix), register.covers(customer, prefix)

  claim register.has_all_of(customer, prefix)

  prove every block, names in register.holders {
    if names.has(customer) and block.contains_net(prefix) { register.has_all_of(customer, prefix) }
  } by {
    spans_all_inside(block, prefix)
  }
}

// By induction, each half of the prefix is covered. If no block covers both, then each is a block
// itself, and so they've been joined.
proof fn covered_if_all_held(register: Register, customer: Text, prefix: Net) {
  require is_network(prefix), register.has_all_of(customer, prefix)
  decreases 128 - prefix.prefix_length

  claim register.covers(customer, prefix)

  if Net.new(prefix.first, prefix.prefix_length + 1) is some(low)
      and whole_and_other_half(low) is some((whole, high)) {
    nested(whole, prefix, low.first)
    spans_all_inside(prefix, low)
    spans_all_inside(prefix, high)
    covered_if_all_held(register, customer, low)
    covered_if_all_held(register, customer, high)
    held_or_whole_covered(register, customer, low, prefix)
    held_or_whole_covered(register, customer, high, prefix)  // The halves are argued alike.
    prove is_joined(register.holders, customer, prefix)
  }
}

proof fn held_or_whole_covered(register: Register, customer: Text, half: Net, whole: Net) {
  require is_network(whole), is_half(half, whole), register.covers(customer, half)

  claim holds(register.holders, customer, half) or register.covers(customer, whole)

  prove every block, _ in register.holders {
    if block.contains_net(half) { block == half or block.contains_net(whole) }
  } by {
    if block.prefix_length == half.prefix_length { nested(block, half, half.first) }
  }
}
