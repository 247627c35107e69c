// What a terminal sends for the keys that have no letter.

pub const escape = "\x1b"
pub const backspace = "\x7f"
pub const clear_line = "\x15"
pub const down = "\x1b[B"
pub const right = "\x1b[C"
pub const end = "\x1b[F"
pub const page_down = "\x1b[6~"
