// What a terminal sends for the keys that aren't characters.

pub const up = "\x1b[A"
pub const down = "\x1b[B"
pub const right = "\x1b[C"
pub const left = "\x1b[D"
pub const home = "\x1b[H"
pub const shift_tab = "\x1b[Z"
pub const escape = "\x1b"
pub const backspace = "\x7f"
pub const clear = "\x15"  // Ctrl-U

pub fn pasted(text: Str) -> Text { "\x1b[200~{text}\x1b[201~" }
