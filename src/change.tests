// Takes "PATH | COMMUNITIES", or "" for a prefix that isn't in the dump.
fn route_of(text: Str) -> Route? {
  if text.is_empty() { none } else { route.parse_line("192.0.2.0/24 | {text}").1 }
}

// The provider's own blackhole community is 64500:0:666.
fn reported(baseline: Str, first: Str, second: Str) -> List<Change> {
  persistent_changes(route_of(baseline), route_of(first), route_of(second), [:large(64500, 0, 666)])
    .keys()
}

test "each community persists or not by itself" {
  expect reported("1 | 1:1 1:2 1:3", "1 | 1:3 2:1 2:2", "1 | 1:2 2:1 2:3")
    == [:added(:standard(2, 1)), :removed(:standard(1, 1))]
}

test "the order of communities isn't a change" {
  expect reported("1 | 1:1 1:2", "1 | 1:2 1:1", "1 | 1:2 1:1 1:2") == []
}

test "both dumps have to agree on the new prepend count" {
  expect reported("1 2 |", "1 2 2 2 |", "3 2 2 2 |") == [:prepends(0, 2)]
  expect reported("1 2 2 |", "1 2 |", "1 2 |") == [:prepends(1, 0)]
  expect reported("1 2 |", "1 2 2 |", "1 2 2 2 |") == []
}

test "a blackhole is new only if the baseline had none" {
  expect reported("1 |", "1 | 65535:666", "1 | 65535:666")
    == [:blackholed, :added(:standard(65535, 666))]
  expect reported("1 |", "1 | 65535:666", "1 | 64500:0:666") == [:blackholed]
  expect reported("1 | 64500:0:666", "1 | 64500:0:666 65535:666", "1 | 64500:0:666 65535:666")
    == [:added(:standard(65535, 666))]
  expect reported("1 |", "1 | 65535:666", "1 |") == []
}

test "a new prefix is reported only for its blackhole" {
  expect reported("", "1 1 | 1:1 65535:666", "1 1 | 1:1 65535:666") == [:blackholed]
  expect reported("", "1 1 | 1:1", "1 1 | 1:1") == []
}

test "a prefix that a later dump lacks isn't reported" {
  expect reported("1 1 | 1:1", "", each("", "1 | 65535:666")) == []
  expect reported("1 1 | 1:1", "1 | 65535:666", "") == []
}

fn next_of(baseline: Str, first: Str, second: Str, was_mailed: Bool) -> Route? {
  own = [Community.large(64500, 0, 666), :large(64500, 1, 666)]
  next_route(route_of(baseline), route_of(first), route_of(second), own, was_mailed)
}

test "the next route has just the reported changes" {
  expect next_of("1 | 1:1 1:2 1:3", "1 1 | 1:3 2:1 2:2", "1 1 | 1:2 2:1 2:3", was_mailed: true)
    == route_of("1 1 | 1:2 1:3 2:1")
  expect next_of("1 |", "1 1 | 1:1", "1 1 1 | 1:2", each(true, false)) == route_of("1 |")
}

test "a route whose changes weren't mailed stays as it was, present or absent" {
  baseline = each("", "1 | 1:1")
  expect next_of(baseline, "1 1 | 65535:666", "1 1 | 65535:666", was_mailed: false)
    == route_of(baseline)
}

test "a new prefix enters with the shared communities and the first dump's prepends" {
  expect next_of("", "1 1 | 1:1 1:2 65535:666", "1 | 1:2 1:3", each(true, false))
    == route_of("1 1 | 1:2")
}

test "a prefix that both dumps blackhole gets the first's marks, if it would have none" {
  (first, second) = ("1 | 1:1 65535:666 64500:0:666", "1 | 64500:1:666")
  expect next_of(each("", "1 |"), first, second, was_mailed: true)
    == route_of("1 | 65535:666 64500:0:666")
  expect next_of("1 | 64500:1:666", first, second, was_mailed: true) == route_of(second)
  expect next_of("1 | 64500:1:666", "1 | 65535:666", "1 | 64500:0:666", was_mailed: true)
    == route_of("1 | 65535:666")
}

test "a prefix in one later dump stays as it was, and one in neither is dropped" {
  (baseline, was_mailed) = (each("", "1 | 1:1"), each(true, false))
  expect next_of(baseline, "1 1 | 65535:666", "", was_mailed) == route_of(baseline)
  expect next_of(baseline, "", "1 1 | 65535:666", was_mailed) == route_of(baseline)
  expect next_of(baseline, "", "", was_mailed) is none
}
