// A route, and the line of a dump that describes it:
//
//     192.0.2.0/24 | 64500 64496 64496 | 64500:100 64500:1:2
import addr
import ./community { Community, parse_u32 }

// One step of a path. A router that aggregates routes may merge their paths into a set, which is
// written {64496,64497}.
pub type Hop = asn(u32) | set(List<u32>)

// What's compared from one dump to the next.
pub data Route { prepends: Size, communities: Set<Community> }

// What's wrong with a line of input.
pub data BadLine { reason: LogLine }

// Returns how many times the origin repeats at the end of the path, after its first appearance.
// A path that's empty or ends in a set has no origin, and so no prepends.
pub fn prepend_count(path: [Hop]) -> Size {
  claim if path.last() is some(:asn(origin)) {
    result < path.size
      and (every at in path.size - 1 - result..path.size { path[at] == :asn(origin) })
      and (result == path.size - 1 or path[path.size - 2 - result] != :asn(origin))
  } else {
    result == 0
  }

  some(:asn(origin)) = path.last() else return 0
  other = path.find_last_where(hop => hop != :asn(origin)) else return path.size - 1
  path.size - other - 2
}

// The length is required, so that a prefix which has lost it isn't taken for a single address.
pub fn parse_prefix(text: Str) -> addr.Net {
  claim if succeeds { addr.is_network_start(result.first, result.prefix_length) }
  claim if succeeds { addr.parse_net(text) == result }

  if not text.has('/') {
    fail BadLine { reason: "{text} isn't a prefix, such as 192.0.2.0/24" }
  }

  addr.parse_net(text)
    else fail BadLine { reason: "{text} isn't a prefix, or has bits set past its length" }
}

fn parse_hop(word: Str) -> Hop? {
  inside = word.strip_prefix("\{") else return :asn(try parse_u32(word))
  var members = List<u32>()
  for member in (try inside.strip_suffix("}")).split(',') { members.push(try parse_u32(member)) }
  :set(members)
}

spec fn names(words: [[u8]], community: Community) -> Bool {
  any word in words { Community.read(word) == community }
}

pub fn parse_line(line: Str) -> (addr.Net, Route) {
  // The prefix is the first field, and the communities are exactly the words of the third.
  claim if succeeds {
    fields = line.parts('|')
    fields.size == 3
      and addr.parse_net(fields[0].trim()) == result.0
      and every community: Community {
        result.1.communities.has(community) == names(fields[2].word_list(), community)
      }
  }

  [prefix_field, path_field, communities_field] = line.split('|').list()
    else fail BadLine { reason: "expected PREFIX | PATH | COMMUNITIES" }

  prefix = parse_prefix(prefix_field.trim())

  var path = List<Hop>()
  for word in path_field.words() {
    path.push(parse_hop(word) else fail BadLine { reason: "{word} isn't an AS number or set" })
  }

  var communities = Set<Community>()
  for word in communities_field.words() {
    invariant every community: Community {
      (communities.has(community) or names(_rest.remaining(), community))
        == names(communities_field.word_list(), community)
    }

    communities.add(Community.read(word) else fail BadLine { reason: "{word} isn't a community" })
  }

  (prefix, Route { prepends: prepend_count(path), communities })
}

// A route keeps only its prepend count, so its path is made of an AS number that's reserved for
// examples (RFC 5398).
pub fn format_line(prefix: addr.Net, route: Route) -> Text {
  var line = "{prefix} |{" 64496".repeat(route.prepends + 1)} |"
  for community in route.communities.keys().sorted_by(community => community.sort_key()) {
    line.add(" {community}")
  }

  line
}
