// What a terminal sends for the keys that aren't characters. Tests write Enter as \r and Tab as \t.
pub const up = "\x1b[A"
pub const down = "\x1b[B"
pub const right = "\x1b[C"
pub const left = "\x1b[D"
pub const home = "\x1b[H"
pub const end = "\x1b[F"
pub const page_up = "\x1b[5~"
pub const page_down = "\x1b[6~"
pub const backspace = "\x7f"
pub const delete = "\x1b[3~"
pub const escape = "\x1b"
