// How a run can go wrong.

pub const exit_not_all_sent: u8 = 1
pub const exit_bad_input: u8 = 2
pub const exit_output_lost: u8 = 3

// Why a run was refused. Nothing has been sent by then.
pub data BadInput { message: LogLine }
