// What each customer has been told. A baseline is a plain dump, or one that this program wrote:
//
//     # route-digest baseline
//     192.0.2.0/24 | 64496 64496 | 64500:100
//     # end of baseline

pub type Form = plain | written

pub const opening_line = "# route-digest baseline"
pub const closing_line = "# end of baseline"

pub fn is_opening(line: [u8]) -> Bool { line == opening_line.bytes }

pub fn is_closing(line: [u8]) -> Bool { line == closing_line.bytes }
