// Lemmas about networks, for the register's claims.
part of register

// Only one block of each length can contain a prefix, so it's enough to look that one up.
pub proof fn only_block_of_its_length(block: Net, prefix: Net) {
  require addr.is_network_start(block.first, block.prefix_length), block.contains_net(prefix)

  claim Net.new(prefix.first, block.prefix_length) == block
}

proof fn shared_bits(a: addr.Addr, b: addr.Addr, c: addr.Addr, fewer: Int, more: Int) {
  require 0 <= fewer <= more <= width(a), addr.shares_prefix(a, more, b)

  claim addr.shares_prefix(a, fewer, c) == addr.shares_prefix(b, fewer, c)
  claim addr.shares_prefix(c, fewer, a) == addr.shares_prefix(c, fewer, b)
}

spec fn width(address: addr.Addr) -> Int {
  if address is :v4(_) { 32 } else { 128 }
}

// Two networks that have an address in common are the same, or the longer is inside the shorter.
proof fn nested(outer: Net, inner: Net, common: addr.Addr) {
  require is_network(outer), is_network(inner), spans(outer, common), spans(inner, common)
  require outer.prefix_length <= inner.prefix_length

  claim outer.contains_net(inner)
  claim if outer.prefix_length == inner.prefix_length { outer == inner }

  only_block_of_its_length(outer, inner)
  only_block_of_its_length(inner, inner)
}

proof fn spans_all_inside(outer: Net, inner: Net) {
  require is_network(inner), outer.contains_net(inner)

  claim every address: addr.Addr {
    if spans(inner, address) { spans(outer, address) }
  } by {
    if spans(inner, address) {
      shared_bits(inner.first, address, outer.first, outer.prefix_length, inner.prefix_length)
    }
  }
}

// A network is half of only one other, which has only two halves.
proof fn one_other_half(half: Net, other: Net, whole: Net, sibling: Net, parent: Net) {
  require are_halves(half, other, whole), are_halves(half, sibling, parent)
  require every address: addr.Addr {
    if spans(whole, address) { spans(half, address) or spans(other, address) }
  }

  claim parent == whole and sibling == other

  nested(parent, whole, half.first)
  if spans(half, sibling.first) {
    nested(half, sibling, sibling.first)
  } else {
    nested(other, sibling, sibling.first)
  }
}

proof fn all_held_if_covered(register: Register, customer: Text, prefix: Net) {
  require is_network(prefix), register.covers(customer, prefix)

  claim register.has_all_of(customer, prefix)

  prove every block, names in register.holders {
    if names.has(customer) and block.contains_net(prefix) { register.has_all_of(customer, prefix) }
  } by {
    spans_all_inside(block, prefix)
  }
}

// By induction, each half of the prefix is covered. If no block covers both, then each is a block
// itself, and so they've been joined.
proof fn covered_if_all_held(register: Register, customer: Text, prefix: Net) {
  require is_network(prefix), register.has_all_of(customer, prefix)
  decreases 128 - prefix.prefix_length

  claim register.covers(customer, prefix)

  if Net.new(prefix.first, prefix.prefix_length + 1) is some(low)
      and whole_and_other_half(low) is some((whole, high)) {
    nested(whole, prefix, low.first)
    spans_all_inside(prefix, low)
    spans_all_inside(prefix, high)
    covered_if_all_held(register, customer, low)
    covered_if_all_held(register, customer, high)
    held_or_whole_covered(register, customer, low, prefix)
    held_or_whole_covered(register, customer, high, prefix)  // The halves are argued alike.
    prove is_joined(register.holders, customer, prefix)
  }
}

proof fn held_or_whole_covered(register: Register, customer: Text, half: Net, whole: Net) {
  require is_network(whole), is_half(half, whole), register.covers(customer, half)

  claim holds(register.holders, customer, half) or register.covers(customer, whole)

  prove every block, _ in register.holders {
    if block.contains_net(half) { block == half or block.contains_net(whole) }
  } by {
    if block.prefix_length == half.prefix_length { nested(block, half, half.first) }
  }
}
