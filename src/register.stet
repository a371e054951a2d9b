// The customers and their address blocks. A line of the register looks like this:
//
//     Acme Corp | noc@acme.example | 192.0.2.0/24 2001:db8::/32
part proofs/register

import addr { Net }
import smtp
import ./customer_name { has_visible_ends, parse_name }
import ./network {
  are_halves, is_half, is_network, nested, one_other_half, only_block_of_its_length, spans,
  spans_all_inside, whole_and_other_half,
}
import ./route { BadLine, parse_prefix }

// A customer is known by their name. `mail_addresses` is in the register's order.
pub type Register {
  pub readonly mail_addresses: Map<Text, smtp.Address> = Map(),
  holders: Map<Net, Set<Text>> = Map(),
}
  claim every block, _ in @holders { is_network(block) }

  // Whoever holds both halves of a network holds the whole of it too.
  claim every name: Text, whole: Net { is_joined(@holders, name, whole) }

  // Whoever holds a block can be mailed.
  claim every _, names in @holders {
    every name in names { @mail_addresses.has(name) }
  }

  // No name can pass for a comment, or for another name, by having something invisible at an end.
  claim every name, _ in @mail_addresses { has_visible_ends(name) }

pub fn Register.new() -> Register {
  claim result.mail_addresses.is_empty()
  claim every name: Text, ip: addr.Addr { not result.has_ip_address(name, ip) }

  Register {}
}

// Whether the whole prefix falls inside a block that the customer holds.
pub spec fn Register.covers(self, customer: Text, prefix: Net) -> Bool {
  any block, names in @holders { names.has(customer) and block.contains_net(prefix) }
}

pub spec fn Register.has_owner(self, prefix: Net) -> Bool {
  any customer: Text { @covers(customer, prefix) }
}

// Whether the customer registered every IP address in the prefix.
pub spec fn Register.has_all_of(self, customer: Text, prefix: Net) -> Bool {
  every ip: addr.Addr {
    if spans(prefix, ip) { @has_ip_address(customer, ip) }
  }
}

// It makes no difference how a customer's IP addresses were cut into blocks.
pub proof fn covers_by_address(register: Register, customer: Text, prefix: Net) {
  require is_network(prefix)

  claim register.covers(customer, prefix) == register.has_all_of(customer, prefix)

  if register.has_all_of(customer, prefix) { covered_if_all_held(register, customer, prefix) }
  if register.covers(customer, prefix) { all_held_if_covered(register, customer, prefix) }
}

// Returns the holders of each block that contains the prefix. It runs for each line of a dump, and
// is a few percent faster inline.
inline fn Register.holders_around(self, prefix: Net) -> List<read Set<Text>> {
  claim every customer: Text {
    (any names in result { names.has(customer) }) == @covers(customer, prefix)
  }

  var found = List<read Set<Text>>()
  for length in 0..prefix.prefix_length + 1 {
    invariant every customer: Text {
      (any names in found { names.has(customer) }) == any block, names in @holders {
        block.prefix_length < length and names.has(customer) and block.contains_net(prefix)
      }
    }

    prove every block, _ in @holders {
      if block.prefix_length == length and block.contains_net(prefix) {
        Net.new(prefix.first, length) == block
      }
    } by {
      if block.contains_net(prefix) { only_block_of_its_length(block, prefix) }
    }

    if Net.new(prefix.first, length) is some(block) and @holders.get(block) is some(names) {
      found.push(names)
    }
  }

  found
}

// Blocks may overlap, so a prefix can belong to several customers.
pub fn Register.owners(self, prefix: Net) -> Set<Text> {
  claim every customer in result { @covers(customer, prefix) }
  claim every customer: Text {
    if @covers(customer, prefix) { result.has(customer) }
  }

  claim result.is_empty() == not @has_owner(prefix)

  var owners = Set<Text>()
  for names in @holders_around(prefix) { owners.add_all(names) }
  owners
}

// Unlike `owners`, this and `is_owned` take no longer if many customers share the prefix.
pub fn Register.is_owner(self, customer: Text, prefix: Net) -> Bool {
  claim result == @covers(customer, prefix)

  @holders_around(prefix).any(names => names.has(customer))
}

pub fn Register.is_owned(self, prefix: Net) -> Bool {
  claim result == @has_owner(prefix)

  @holders_around(prefix).any(names => not names.is_empty())
}

spec fn holds(holders: Map<Net, Set<Text>>, name: Text, block: Net) -> Bool {
  holders.get(block) is some(names) and names.has(name)
}

spec fn is_joined(holders: Map<Net, Set<Text>>, name: Text, whole: Net) -> Bool {
  every a: Net, b: Net {
    if holds(holders, name, a) and holds(holders, name, b) and are_halves(a, b, whole) {
      holds(holders, name, whole)
    }
  }
}

pub spec fn Register.has_ip_address(self, customer: Text, ip: addr.Addr) -> Bool {
  has_ip_address_in(@holders, customer, ip)
}

spec fn has_ip_address_in(holders: Map<Net, Set<Text>>, customer: Text, ip: addr.Addr) -> Bool {
  any block, names in holders { names.has(customer) and spans(block, ip) }
}

// A customer who holds both halves of a network holds all of it, and may announce it as one prefix.
fn Register.add_block(edit self, customer: Text, block: Net) {
  proved require is_network(block), @mail_addresses.has(customer)

  // The customer gains the block's IP addresses. Joining halves adds no others, and takes none.
  claim every name: Text, ip: addr.Addr {
    @has_ip_address(name, ip)
      == ((old self).has_ip_address(name, ip) or (name == customer and spans(block, ip)))
  }

  claim identical(@mail_addresses, old @mail_addresses)

  var gained = block
  loop {
    invariant every held, _ in @holders { is_network(held) }
    invariant every _, names in @holders {
      every name in names { @mail_addresses.has(name) }
    }

    invariant every name: Text, whole: Net {
      (name == customer and whole == gained) or is_joined(@holders, name, whole)
    }

    invariant every name: Text, ip: addr.Addr {
      (has_ip_address_in(@holders, name, ip) or (name == customer and spans(gained, ip)))
        == ((old self).has_ip_address(name, ip) or (name == customer and spans(block, ip)))
    }

    spec before = @holders
    @holders.get_or_insert(gained, Set()).add(customer)
    prove every name: Text, held: Net {
      holds(@holders, name, held)
        == (holds(before, name, held) or (name == customer and held == gained))
    }

    prove every name: Text, ip: addr.Addr {
      has_ip_address_in(@holders, name, ip)
        == (has_ip_address_in(before, name, ip) or (name == customer and spans(gained, ip)))
    }

    some((whole, other_half)) = whole_and_other_half(gained) else return
    prove every sibling: Net, parent: Net {
      if are_halves(gained, sibling, parent) or are_halves(sibling, gained, parent) {
        parent == whole and sibling == other_half
      }
    } by {
      one_other_half(gained, other_half, whole, sibling, parent)
    }

    prove every name: Text, parent: Net {
      is_joined(@holders, name, parent)
        or (name == customer and parent == whole and holds(@holders, customer, other_half))
    }

    if not (@holders.get(other_half) is some(names) and names.has(customer)) { return }
    prove every ip: addr.Addr {
      if spans(whole, ip) { has_ip_address_in(@holders, customer, ip) }
    }

    gained = whole
  }
}

// What one line of the register says.
pub data Entry { customer: Text, mail_address: smtp.Address, blocks: List<Net> }

pub spec fn Entry.gives(self, name: Text, ip: addr.Addr) -> Bool {
  name == @customer and any block in @blocks { spans(block, ip) }
}

pub fn parse_entry(line: Str) -> Entry {
  // The customer and the mail address are the first two fields, and each word of the third is a
  // block.
  claim if succeeds {
    fields = line.parts('|')
    fields.size == 3
      and result.customer == fields[0].trim()
      and smtp.Address.parse(fields[1].trim()) == result.mail_address
      and result.blocks.size == fields[2].word_list().size
      and every at, word in fields[2].word_list() { addr.parse_net(word) == result.blocks[at] }
  }

  claim if succeeds { has_visible_ends(result.customer) }
  claim if succeeds {
    every block in result.blocks { is_network(block) }
  }

  [name_field, address_field, blocks_field] = line.split('|').list()
    else fail BadLine { reason: "expected NAME | ADDRESS | BLOCKS" }

  name = parse_name(name_field)
  mail_address = smtp.Address.parse(address_field.trim())
    else fail BadLine { reason: "{address_field.trim()} isn't a mail address" }
  words = blocks_field.words().list()
  var blocks = List<Net>()
  for at, word in words {
    invariant blocks.size == at
      and every done in 0..at { addr.parse_net(words[done]) == blocks[done] }

    blocks.push(parse_prefix(word))
  }

  Entry { customer: name, mail_address, blocks }
}

// A customer may have several lines, which all have to give the same mail address.
pub fn Register.add_line(edit self, line: Str) {
  // A line is refused only if it's malformed, or gives its customer a second mail address.
  claim if parse_entry(line) returns entry {
    fails
      == ((old @mail_addresses).get(entry.customer) is some(earlier)
        and earlier.as_str() != entry.mail_address.as_str())
  } else {
    fails
  }

  // The line's blocks and its mail address are kept, and go to its customer alone.
  claim if succeeds and parse_entry(line) returns entry {
    (every name: Text, ip: addr.Addr {
      @has_ip_address(name, ip) == ((old self).has_ip_address(name, ip) or entry.gives(name, ip))
    })
      and every name: Text {
        @mail_addresses.get(name)
          == if name == entry.customer {
            some(entry.mail_address)
          } else {
            (old @mail_addresses).get(name)
          }
      }
  }

  // No line, good or bad, redirects a customer's mail.
  claim every name, earlier in old @mail_addresses { @mail_addresses.get(name) == earlier }

  Entry { customer, mail_address, blocks } = parse_entry(line)
  if @mail_addresses.get(customer) is some(earlier) and earlier.as_str() != mail_address.as_str() {
    fail BadLine { reason: "{customer} already has the address {earlier.as_str()}" }
  }

  @mail_addresses[customer] = mail_address
  spec mail_addresses = @mail_addresses
  for at, block in blocks {
    invariant identical(@mail_addresses, mail_addresses)
    invariant every name: Text, ip: addr.Addr {
      @has_ip_address(name, ip)
        == ((old self).has_ip_address(name, ip)
          or (name == customer and any done in 0..at { spans(blocks[done], ip) }))
    }

    @add_block(customer, block)
  }
}
