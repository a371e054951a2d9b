// The arithmetic of IP networks.
part proofs/network

import addr { Net }

pub spec fn is_network(net: Net) -> Bool { addr.is_network_start(net.first, net.prefix_length) }

pub spec fn spans(block: Net, address: addr.Addr) -> Bool {
  addr.shares_prefix(block.first, block.prefix_length, address)
}

pub spec fn is_half(half: Net, whole: Net) -> Bool {
  is_network(half) and half.prefix_length == whole.prefix_length + 1 and spans(whole, half.first)
}

pub spec fn are_halves(a: Net, b: Net, whole: Net) -> Bool {
  opaque
  is_network(whole) and is_half(a, whole) and is_half(b, whole) and a != b
}

// Returns the network that `half` is half of, and its other half. A /0 is half of nothing.
pub fn whole_and_other_half(half: Net) -> (Net, Net)? {
  proved require is_network(half)
  claim if result is some((whole, other)) {
    is_network(whole) and every address: addr.Addr {
      if spans(whole, address) { spans(half, address) or spans(other, address) }
    }
  }

  claim (result is none) == (half.prefix_length == 0)
  claim if result is some((whole, other)) { are_halves(half, other, whole) }

  whole = try Net.new(half.first, half.prefix_length - 1)
  inside_other = flip_bit(half.first, half.prefix_length - 1)
  other = Net.new(inside_other, half.prefix_length) else panic("the halves have the same length")
  (whole, other)
}

// Bit 0 is the highest.
fn flip_bit(address: addr.Addr, bit: Int) -> addr.Addr {
  proved require 0 <= bit < if address is :v4(_) { 32 } else { 128 }
  claim every other: addr.Addr {
    if addr.shares_prefix(address, bit, other) {
      addr.shares_prefix(address, bit + 1, other) or addr.shares_prefix(result, bit + 1, other)
    }
  }

  claim addr.shares_prefix(address, bit, result)
    and not addr.shares_prefix(address, bit + 1, result)

  match address {
    :v4(number) => :v4(number ^ (u32(1) << (31 - bit)))
    :v6(high, low) if bit < 64 => :v6(high ^ (u64(1) << (63 - bit)), low)
    :v6(high, low) => :v6(high, low ^ (u64(1) << (127 - bit)))
  }
}
