// Reads an input file a line at a time. An entry is a line that isn't blank or a comment.
import io
import ./failure { BadInput }
import ./route { BadLine }

const byte_order_mark = "\u{feff}"

// An input file, as far as it has been read.
pub type Source {
  reader: io.Reader,
  line_number: Size = 0,
  unread_line: List<u8>? = none,
  pub readonly has_entry: Bool = false,
}

pub fn Source.open(path: Path) -> Source {
  reader = io.reader(path) catch e { fail BadInput { message: "{e}" } }
  Source { reader }
}

pub fn Source.name(self) -> Str { @reader.name }

// Blames the line that was read last.
pub fn Source.refusal(self, bad: BadLine) -> BadInput {
  BadInput { message: "{@reader.name}, line {@line_number}: {bad.reason}" }
}

pub fn Source.refusal_as_empty(self) -> BadInput {
  BadInput { message: "{@reader.name} is empty, or has only comments" }
}

// Returns the next line, or none at the end of the file. A line needs its newline, since what's
// left of one that was cut short can look whole, as 64500:1:2 does when it should be 64500:1:20.
pub fn Source.next_line(edit self) -> List<u8>? {
  if @unread_line is not none { return @unread_line.take() }

  @line_number += 1
  start = @reader.position()
  line = try (@reader.read_until('\n') catch e { fail BadInput { message: "{e}" } })
  if @reader.position() - start == line.size {
    fail @refusal(BadLine {
      reason: "the file ends partway through this line. If it's all there, add a newline",
    })
  }

  if start == 0 and line.strip_prefix(byte_order_mark) is some(rest) { return copy rest }
  line
}

// Has `next_line` return its last line again. The file may be a pipe, which can't be read twice.
pub fn Source.unread(edit self, take line: List<u8>) { @unread_line = line }

// Returns the next entry, or none at the end of the file. A file with no entry is refused, since
// that's what a failed export leaves.
pub fn Source.next_entry(edit self) -> Text? {
  claim if succeeds and result is none { old @has_entry }

  while @next_line() is some(line) {
    entry = entry_in(line) catch bad { fail @refusal(bad) }
    if entry is not none {
      @has_entry = true
      return entry
    }
  }

  if not @has_entry { fail @refusal_as_empty() }
  none
}

// Returns the line's text, untrimmed, or none if it's blank or a comment, which starts with #.
pub fn entry_in(take line: List<u8>) -> Text? {
  trimmed = line.trim()
  if trimmed.is_empty() { return none }
  if trimmed.starts_with("#") {
    refuse_text_after_carriage_return(trimmed)
    return none
  }

  line.into_text() else fail BadLine { reason: "the line isn't UTF-8" }
}

// An editor may show what follows a carriage return as a line of its own. `comment` is trimmed.
fn refuse_text_after_carriage_return(comment: [u8]) {
  if comment.has('\r') {
    fail BadLine {
      reason: "this comment has more text after a carriage return. End each line with LF or CR LF",
    }
  }
}
