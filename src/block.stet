// Reads a block's file: a grid of letters, and settings that each take a line.
import codec
import ./drawing { Drawing, Line, Mistake }
import ./ruler { Length, Ruler, Units }

pub data Fabric { name: Text, letters: List<Char>, color: (u8, u8, u8)? = none }

// `fabrics` run from darkest to lightest, and have each letter of the drawing once.
pub type Block {
  pub readonly name: Text,
  pub readonly drawing: Drawing,
  pub readonly ruler: Ruler,
  pub readonly copies: Int,
  pub readonly fabrics: List<Fabric>,
}

// Returns a position in `fabrics`, so a lower number is a darker fabric.
pub fn Block.fabric_of(self, patch: Size) -> Size {
  letter = @drawing.patches[patch].letter
  @fabrics.find_where(fabric => fabric.letters.has(letter)) else panic("a letter has no fabric")
}

type Key = name | units | square | allowance | blocks

// A grid would skip these as spaces, and run its rows together. CR LF has to come before CR.
const line_breaks: List<Text> = ["\r\n", "\r", "\x0b", "\x0c", "\u{85}", "\u{2028}", "\u{2029}"]

pub fn read(contents: Str) -> Block {
  var text = Text(contents)
  for line_break in line_breaks { text = text.replace(line_break, "\n") }

  var rows = List<Line>(), fabric_lines = List<Line>(), settings = Map<Key, Line>()
  for index, whole_line in text.trim_prefix("\u{feff}").lines() {
    line = Line { number: index + 1, text: whole_line.trim() }
    if line.is_blank() or line.text.starts_with("#") { continue }
    (word, some(rest)) = line.text.cut(':') else {
      rows.push(line)
      continue
    }

    value = Line { ..line, text: rest.trim() }
    if word.trim() == "fabric" {
      fabric_lines.push(value)
      continue
    }

    key = Key.from_name(word.trim())
      else fail line.mistake("the settings are name, units, square, allowance, blocks and fabric")
    if settings.has(key) { fail line.mistake("{key.name} is set twice") }
    settings[key] = value
  }

  if rows.is_empty() {
    fail Mistake { line: 1, message: "there's no grid of letters" }
  }

  drawn = drawing.read(rows)
  Block {
    name: settings.get(:name)?.text else "Quilt block",
    ruler: read_ruler(settings, max(drawn.columns, drawn.rows), rows[0]),
    copies: if settings.get(:blocks) is some(line) { read_copies(line, drawn) } else { 1 },
    fabrics: read_fabrics(fabric_lines, drawn),
    drawing: drawn,
  }
}

fn read_ruler(settings: Map<Key, Line>, longest_side: Size, first_row: Line) -> Ruler {
  var units = Units.inches
  if settings.get(:units) is some(line) {
    units = Units.all.first_where(choice => choice.symbol == line.text)
      else fail line.mistake("the units are in or cm")
  }

  var found = Ruler { units, square: units.usual_square, allowance: units.usual_allowance }
  if settings.get(:square) is some(line) { found.square = read_length(line, units) }
  if settings.get(:allowance) is some(line) { found.allowance = read_length(line, units) }
  if not found.can_measure(longest_side) { fail first_row.mistake("it's too large to measure") }
  found
}

fn read_length(line: Line, units: Units) -> Length {
  ruler.read_length(line.text.trim_suffix(units.symbol)) else fail line.mistake(
    "expected a length in {units.name} such as 2, 0.75 or 1 1/2, above 0 and exact to four places"
  )
}

fn read_copies(line: Line, drawn: Drawing) -> Int {
  copies = line.text.to_int() else fail line.mistake("expected a whole number of blocks")
  if copies < 1 { fail line.mistake("a quilt has at least one block") }
  if copies.checked_mul(drawn.patches.size) is none { fail line.mistake("too many to count") }
  copies
}

// A letter that no line lists is a fabric of its own. Those come last, in alphabetical order.
fn read_fabrics(lines: [Line], drawn: Drawing) -> List<Fabric> {
  var unlisted = Set.of(drawn.patches.map(patch => patch.letter)), fabrics = List<Fabric>()
  for line in lines {
    fabric = read_fabric(line)
    if fabrics.any(other => other.name == fabric.name) {
      fail line.mistake("this fabric is listed twice, so put all of its letters on one line")
    }

    for letter in fabric.letters {
      if not unlisted.has(letter) {
        fail line.mistake("each letter has to be in the grid, and have just one fabric")
      }

      _ = unlisted.swap_remove(letter)
    }

    fabrics.push(fabric)
  }

  for letter in unlisted.keys().sorted() {
    fabric = Fabric { name: "fabric {letter}", letters: [letter] }
    if fabrics.find_where(other => other.name == fabric.name) is some(listed) {
      fail lines[listed].mistake("{fabric.name} is already the name for the letter {letter}")
    }

    fabrics.push(fabric)
  }

  fabrics
}

// Reads "A C = navy", which may end in a color for the screen, such as #1f3a5f.
fn read_fabric(line: Line) -> Fabric {
  (before, after) = line.text.cut('=')
  var fabric = Fabric {
    name: (after else "").trim(),
    letters: before.char_list().filter(char => not char.is_space()),
  }

  if fabric.name.cut_last('#') is (name, some(hex)) and read_color(hex) is some(color) {
    fabric = Fabric { ..fabric, name: name.trim(), color }
  }

  if fabric.name.is_empty() or fabric.letters.is_empty() {
    fail line.mistake("expected letters and a name, as in fabric: A C = navy")
  }

  fabric
}

fn read_color(hex: Str) -> (u8, u8, u8)? {
  [red, green, blue] = try codec.from_hex(hex) else return none
  (red, green, blue)
}
