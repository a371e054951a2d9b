// How a run can go wrong.

// Why a run was refused. Nothing has been sent by then.
pub data BadInput { message: LogLine }
