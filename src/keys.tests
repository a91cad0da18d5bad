// What a terminal sends for each key that the tests press. Tab is written as \t.
pub const enter = "\r"
pub const down = "\x1b[B"
pub const right = "\x1b[C"
pub const left = "\x1b[D"
pub const ctrl_c = "\x03"
pub const ctrl_n = "\x0e"
pub const ctrl_q = "\x11"

// It has to come last, since before a letter it means Alt.
pub const escape = "\x1b"
