// A countdown that can be read from across a room.

table glyph(char: Char) -> [Str; 3] {
  '0'  => ["┏━┓", "┃ ┃", "┗━┛"]
  '1'  => ["╺┓ ", " ┃ ", "╺┻╸"]
  '2'  => ["┏━┓", "┏━┛", "┗━╸"]
  '3'  => ["┏━┓", " ━┫", "┗━┛"]
  '4'  => ["╻ ╻", "┗━┫", "  ╹"]
  '5'  => ["┏━╸", "┗━┓", "┗━┛"]
  '6'  => ["┏━┓", "┣━┓", "┗━┛"]
  '7'  => ["┏━┓", "  ┃", "  ╹"]
  '8'  => ["┏━┓", "┣━┫", "┗━┛"]
  '9'  => ["┏━┓", "┗━┫", "┗━┛"]
  ':'  => [" ╻ ", "   ", " ╹ "]
  '+'  => [" ╻ ", "╺╋╸", " ╹ "]
  else => ["   ", "╺━╸", "   "]
}

// Returns three rows, with three columns for each character.
pub fn rows(countdown: Str) -> List<Text> {
  [0, 1, 2].map(row => countdown.char_list().map(char => glyph(char)[row]).join(""))
}

expect rows("4:07") == ["╻ ╻ ╻ ┏━┓┏━┓", "┗━┫   ┃ ┃  ┃", "  ╹ ╹ ┗━┛  ╹"]
