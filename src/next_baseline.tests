import io
import system { FakeDisk }
import ./dump { Dump }
import ./input
import ./letter { compose_all }

with Fs, Disk, FileInfo, FileControl = FakeDisk.new()

// The names aren't in alphabetical order, nor in the order of their blocks' lengths.
fn three_customers() -> Register {
  var register = Register.new()
  register.add_line("Cy | c@c.example | 10.9.0.0/16")
  register.add_line("Ann Ltd | a@a.example | 10.0.0.0/8 ::/0")
  register.add_line("Bo | b@b.example | 10.9.0.0/16 10.10.0.0/16")
  register
}

fn dump_of(lines: Str) -> Dump {
  register = three_customers()
  var dump = Dump {}
  for line in lines.lines() { _ = dump.add_line(line, register) }
  dump
}

fn compare(take baseline: Baseline, first: Str, second: Str) -> Comparison {
  Comparison {
    baseline,
    first: dump_of(first),
    second: dump_of(second),
    own_blackholes: [:large(1, 0, 666)],
  }
}

// Returns the next baseline as the next run would read it, from the file `next`.
fn save_and_read(comparison: Comparison, mailed: Set<Text>) -> Baseline {
  register = three_customers()
  io.save_with("next", add => after_mails(register, comparison, mailed).write(register, add))
  input.read_baseline("next", register)
}

fn next_text(baseline: Str, later: Str, mailed: [Text]) -> Text {
  _ = save_and_read(compare(Baseline { unnamed: dump_of(baseline) }, later, later), Set.of(mailed))
  io.read_text("next")
}

test "prefixes and communities are written in numeric order, and nobody's are left out" {
  later = """
    2001:db8::/32 | 7 |
    10.10.0.0/16 | 7 8 8 8 | 1:2:3 10:1 9:1
    11.0.0.0/8 | 7 |
    ::ffff:10.0.0.0/104 | 7 |
    10.9.0.0/24 | 7 |
    10.9.0.0/16 | | 1:1
    """

  expect next_text("", later, []) == """
    # route-digest baseline
    10.9.0.0/16 | 64496 | 1:1
    10.9.0.0/24 | 64496 |
    10.10.0.0/16 | 64496 64496 64496 | 9:1 10:1 1:2:3
    ::ffff:10.0.0.0/104 | 64496 |
    2001:db8::/32 | 64496 |
    # end of baseline

    """
}

test "customers who differ each get a line if they have a route, in the register's order" {
  baseline = "10.9.0.0/16 | 7 |"
  later = "10.9.0.0/16 | 7 7 | 1:1\n10.9.0.1/32 | 7 | 65535:666"
  expect next_text(baseline, later, ["Bo", "Cy"]).lines()[1..] == [
    "10.9.0.0/16 | 64496 64496 | 1:1 | Cy",
    "10.9.0.0/16 | 64496 | | Ann Ltd",
    "10.9.0.0/16 | 64496 64496 | 1:1 | Bo",
    "10.9.0.1/32 | 64496 | 65535:666 | Cy",
    "10.9.0.1/32 | 64496 | 65535:666 | Bo",
    "# end of baseline",
  ]

  expect next_text(baseline, later, []).lines()[1..]
    == ["10.9.0.0/16 | 64496 |", "# end of baseline"]
  expect next_text(baseline, later, ["Ann Ltd", "Bo", "Cy"]).lines()[1..]
    == ["10.9.0.0/16 | 64496 64496 | 1:1", "10.9.0.1/32 | 64496 | 65535:666", "# end of baseline"]
}

test "with no routes left, there are just the first and last lines" {
  expect next_text("10.0.0.0/8 | 7 |", "", []) == "# route-digest baseline\n# end of baseline\n"
}

// With so few choices, two drawn dumps often agree.
table Tag   | text: Str {
  ordinary  | "1:1"
  blackhole | "65535:666"
  own_mark  | "1:0:666"
}

data DrawnRoute { is_prepended: Bool, tags: List<Tag> }

// The prefixes have three owners, two and one.
const drawn_prefixes: [Str] = ["10.9.0.0/16", "10.10.0.0/16", "2001:db8::/32"]
const names: List<Text> = ["Cy", "Ann Ltd", "Bo"]

data Day { first: [DrawnRoute?; 3], second: [DrawnRoute?; 3], is_mailed: [Bool; 3] }
type Days = List<Day> where it.size <= 6

fn dump_text(routes: [DrawnRoute?]) -> Text {
  var text = ""
  for at, drawn in routes {
    route = drawn else continue
    tags = route.tags.map(tag => tag.text).join(" ")
    text.add("{drawn_prefixes[at]} | {if route.is_prepended { "7 7" } else { "7" }} | {tags}\n")
  }

  text
}

fn Day.compared_with(self, baseline: Baseline) -> Comparison {
  compare(baseline, dump_text(@first), dump_text(@second))
}

fn Day.mailed(self) -> Set<Text> {
  Set.of([0, 1, 2].filter(at => @is_mailed[at]).map(at => names[at]))
}

// Returns each letter's customer and body.
fn letters_of(comparison: Comparison, only: [Text] = []) -> List<(Text, Text)> {
  compose_all(three_customers(), comparison, only).map(mail => (mail.customer, mail.body))
}

test "a second run mails just those whose mail wasn't sent, and what they were due" (days: Days) {
  var baseline = Baseline {}
  for day in days {
    comparison = day.compared_with(baseline)
    baseline = save_and_read(comparison, day.mailed())
    expect letters_of(day.compared_with(baseline))
      == letters_of(comparison).filter(((customer, _)) => not day.mailed().has(customer))
  }
}

test "what a customer is told doesn't depend on what became of the others' mails" (days: Days) {
  for name in names {
    var one = Baseline {}, other = Baseline {}
    for day in days {
      (here, there) = (day.compared_with(one), day.compared_with(other))
      expect letters_of(here, [name]) == letters_of(there, [name])

      others_reversed = names.filter(each => day.mailed().has(each) == (each == name))
      one = save_and_read(here, day.mailed())
      other = save_and_read(there, Set.of(others_reversed))
    }
  }
}
