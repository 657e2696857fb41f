// Reads a block's file.
import ./drawing { Drawing, Line, Mistake }

pub type Block { pub readonly drawing: Drawing }

pub fn read(text: Str) -> Block {
  var rows = List<Line>()
  for index, whole_line in text.trim_prefix("\u{feff}").lines() {
    line = Line { number: index + 1, text: whole_line.trim() }
    if not line.text.is_empty() and not line.text.starts_with("#") { rows.push(line) }
  }

  if rows.is_empty() {
    fail Mistake { line: 1, message: "there's no grid of letters" }
  }

  Block { drawing: drawing.read(rows) }
}
