// Lemmas about networks.
part of network

// Only one block of each length can contain a prefix, so it's enough to look that one up.
pub proof fn only_block_of_its_length(block: Net, prefix: Net) {
  require addr.is_network_start(block.first, block.prefix_length), block.contains_net(prefix)

  claim Net.new(prefix.first, block.prefix_length) == block
}

proof fn shared_bits(a: addr.Addr, b: addr.Addr, c: addr.Addr, fewer: Int, more: Int) {
  require 0 <= fewer <= more <= width(a), addr.shares_prefix(a, more, b)

  claim addr.shares_prefix(a, fewer, c) == addr.shares_prefix(b, fewer, c)
  claim addr.shares_prefix(c, fewer, a) == addr.shares_prefix(c, fewer, b)
}

spec fn width(address: addr.Addr) -> Int {
  if address is :v4(_) { 32 } else { 128 }
}

// Two networks that have an address in common are the same, or the longer is inside the shorter.
pub proof fn nested(outer: Net, inner: Net, common: addr.Addr) {
  require is_network(outer), is_network(inner), spans(outer, common), spans(inner, common)
  require outer.prefix_length <= inner.prefix_length

  claim outer.contains_net(inner)
  claim if outer.prefix_length == inner.prefix_length { outer == inner }

  only_block_of_its_length(outer, inner)
  only_block_of_its_length(inner, inner)
}

pub proof fn spans_all_inside(outer: Net, inner: Net) {
  require is_network(inner), outer.contains_net(inner)

  claim every address: addr.Addr {
    if spans(inner, address) { spans(outer, address) }
  } by {
    if spans(inner, address) {
      shared_bits(inner.first, address, outer.first, outer.prefix_length, inner.prefix_length)
    }
  }
}

// A network is half of only one other, which has only two halves.
pub proof fn one_other_half(half: Net, other: Net, whole: Net, sibling: Net, parent: Net) {
  require are_halves(half, other, whole), are_halves(half, sibling, parent)
  require every address: addr.Addr {
    if spans(whole, address) { spans(half, address) or spans(other, address) }
  }

  claim parent == whole and sibling == other

  nested(parent, whole, half.first)
  if spans(half, sibling.first) {
    nested(half, sibling, sibling.first)
  } else {
    nested(other, sibling, sibling.first)
  }
}
