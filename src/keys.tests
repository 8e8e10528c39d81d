// What a terminal sends for the keys that aren't letters, and for the mouse.
pub const up = "\x1b[A"
pub const down = "\x1b[B"
pub const right = "\x1b[C"
pub const left = "\x1b[D"
pub const escape = "\x1b"
pub const back_tab = "\x1b[Z"
pub const interrupt = "\x03"  // Ctrl-C
pub const clear = "\x15"      // Ctrl-U, which empties a prompt

// Columns and rows count from 1.
pub fn click(column: Int, row: Int) -> Text { "\x1b[<0;{column};{row}M\x1b[<0;{column};{row}m" }

pub fn wheel_down(column: Int, row: Int) -> Text { "\x1b[<65;{column};{row}M" }

// What the tests that type at random choose from.
pub const some_keys = [
  up,
  down,
  right,
  escape,
  "\t",
  "\r",
  clear,
  "u",
  "U",
  "x",
  "-",
  "y",
  "n",
  "d",
  "m",
  "w",
  "?",
  "w{clear}2\r",
  "w{clear}A:1,B:3\r",
  "v{clear}5V\r",
  "s{clear}TX+\r",
  "o{clear}TX+\r",
  "i{clear}RX+\r",
  "l\r",
  "p{clear}1\r",
  "=\r",
  "m\r",
  "m{down}\r",
  "#1\r",
  "#9\r",
  "r1\r",
  "R1\r",
  "dy",
  "Dy",
  "cZ\r2\r",
  "nsS\r2\r",
  "ke",
]
