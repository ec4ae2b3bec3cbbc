// What a terminal sends for each key, for the scripts here and the tests in src/.

pub const up = "\x1b[A"
pub const down = "\x1b[B"
pub const right = "\x1b[C"
pub const left = "\x1b[D"
pub const home = "\x1b[H"
pub const end = "\x1b[F"
pub const text_start = "\x1b[1;5H"
pub const text_end = "\x1b[1;5F"
pub const page_up = "\x1b[5~"
pub const page_down = "\x1b[6~"
pub const f2 = "\x1bOQ"
pub const f3 = "\x1bOR"
pub const shift_tab = "\x1b[Z"
pub const escape = "\x1b"
pub const backspace = "\x7f"
pub const delete = "\x1b[3~"

pub fn ctrl(letter: u8) -> Text { "{Char(letter - 'a' + 1)}" }

pub fn pasted(text: Str) -> Text { "\x1b[200~{text}\x1b[201~" }
