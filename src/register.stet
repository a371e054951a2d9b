// The customers and their address blocks. A line of the register looks like this:
//
//     Acme Corp | noc@acme.example | 192.0.2.0/24 2001:db8::/32
import addr { Net }
import smtp
import ./route { BadLine, parse_prefix }

// A customer is known by their name. `addresses` is in the register's order.
pub type Register {
  pub readonly addresses: Map<Text, smtp.Address> = Map(),
  holders: Map<Net, Set<Text>> = Map(),
}
  claim every block, _ in @holders { addr.is_network_start(block.first, block.prefix_length) }

pub fn Register.new() -> Register { Register {} }

// Whether the whole prefix falls inside a block that the customer holds.
pub spec fn Register.covers(self, customer: Text, prefix: Net) -> Bool {
  any block, names in @holders { names.has(customer) and block.contains_net(prefix) }
}

// Only one block of each length can contain a prefix, so it's enough to look that one up.
proof fn only_block_of_its_length(block: Net, prefix: Net) {
  require addr.is_network_start(block.first, block.prefix_length), block.contains_net(prefix)

  claim Net.new(prefix.first, block.prefix_length) == block
}

// Blocks may overlap, so a prefix can belong to several customers.
pub fn Register.owners(self, prefix: Net) -> Set<Text> {
  claim every customer in result { @covers(customer, prefix) }
  claim every customer: Text {
    if @covers(customer, prefix) { result.has(customer) }
  }

  var owners = Set<Text>()
  for length in 0..prefix.prefix_length + 1 {
    invariant every block, names in @holders {
      if block.prefix_length < length and block.contains_net(prefix) { owners.has_all(names) }
    }

    prove every block, _ in @holders {
      if block.prefix_length == length and block.contains_net(prefix) {
        Net.new(prefix.first, length) == block
      }
    } by {
      if block.contains_net(prefix) { only_block_of_its_length(block, prefix) }
    }

    if Net.new(prefix.first, length) is some(block) and @holders.get(block) is some(names) {
      owners.add_all(names)
    }
  }

  owners
}

fn Register.add_block(edit self, customer: Text, block: Net) {
  proved require addr.is_network_start(block.first, block.prefix_length)

  @holders.get_or_insert(block, Set()).add(customer)
}

// A customer may have several lines, which all have to give the same address.
pub fn Register.add_line(edit self, line: Str) {
  [name_field, address_field, blocks_field] = line.split('|').list()
    else fail BadLine { reason: "expected NAME | ADDRESS | BLOCKS" }

  name = name_field.trim()
  if name.is_empty() { fail BadLine { reason: "the customer has no name" } }
  if name.char_list().any(char => char.is_unsafe_to_print()) {
    fail BadLine { reason: "the name {name} has a control character" }
  }

  address = smtp.Address.parse(address_field.trim())
    else fail BadLine { reason: "{address_field.trim()} isn't a mail address" }
  if @addresses.get(name) is some(earlier) and earlier.as_str() != address.as_str() {
    fail BadLine { reason: "{name} already has the address {earlier.as_str()}" }
  }

  @addresses[name] = address
  for word in blocks_field.words() { @add_block(name, parse_prefix(word)) }
}
