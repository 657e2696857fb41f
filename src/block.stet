// Reads a block's file: a grid of letters, and settings that each take a line.
part block_quilt

import codec
import ./drawing { Drawing, Line, Mistake }
import ./geometry { Turns }
import ./quilt { Band, Count, Quilt, max_patches }
import ./ruler { Length, Ruler, Units }

// An = in a name is a slip, which would make a new fabric of one that's there already.
pub type FabricName = Text where not it.contains("=")

pub data Fabric { name: FabricName, letters: List<Char>, color: (u8, u8, u8)? = none }

// How the program presses the seams in the block that the quilter hasn't pressed herself.
pub type Press = darker | outward

// `fabrics` run from darkest to lightest, and have each letter of the drawing once. After those
// come any that are only for the quilt's strips, which have no letters.
pub type Block {
  pub readonly name: Text,
  pub readonly drawing: Drawing,
  pub readonly ruler: Ruler,
  pub readonly copies: Int,
  pub readonly fabrics: List<Fabric>,
  pub readonly press: Press,
  pub readonly quilt: Quilt?,
}

// Returns a position in `fabrics`, so a lower number is a darker fabric.
pub fn Block.fabric_of(self, patch: Size) -> Size {
  letter = @drawing.patches[patch].letter
  @fabrics.find_where(fabric => fabric.letters.has(letter)) else panic("a letter has no fabric")
}

// A mistake lists the settings in this order.
table Key      | can_repeat: Bool | needs_quilt: Bool {
  name         | false            | false
  units        | false            | false
  square       | false            | false
  allowance    | false            | false
  blocks       | false            | false
  press        | false            | false
  quilt        | false            | false
  turn         | false            | true
  sashing      | false            | true
  cornerstones | false            | true
  border       | true             | true
  fabric       | true             | false
}

// A line's text here is what follows its colon.
type Settings { lines: Map<Key, List<Line>> = Map() }

fn Settings.all(self, key: Key) -> [Line] {
  if @lines.get(key) is some(found) { found[..] } else { [] }
}

fn Settings.get(self, key: Key) -> Line? { @all(key).first() }

// A grid would skip these as spaces, and run its rows together. CR LF has to come before CR.
const line_breaks: List<Text> = ["\r\n", "\r", "\x0b", "\x0c", "\u{85}", "\u{2028}", "\u{2029}"]

pub fn read(contents: Str) -> Block {
  var text = Text(contents)
  for line_break in line_breaks { text = text.replace(line_break, "\n") }

  (rows, settings) = sort_lines(text.trim_prefix("\u{feff}"))
  if rows.is_empty() {
    fail Mistake { line: 1, message: "there's no grid of letters" }
  }

  drawn = drawing.read(rows)
  measure = read_ruler(settings, max(drawn.columns, drawn.rows), rows[0])
  stated_copies = settings.get(:blocks).map(line => read_copies(line, drawn))
  var fabrics = read_fabrics(settings.all(:fabric), drawn)
  press = if settings.get(:press) is some(line) { read_press(line) } else { Press.darker }
  set_out = read_quilt(settings, drawn, measure, edit fabrics)
  Block {
    name: settings.get(:name)?.text else "Quilt block",
    drawing: drawn,
    ruler: measure,
    copies: set_out?.block_count() else stated_copies else 1,
    fabrics,
    press,
    quilt: set_out,
  }
}

// Returns the grid's rows and the settings.
fn sort_lines(text: Str) -> (List<Line>, Settings) {
  var rows = List<Line>(), settings = Settings {}
  for index, whole_line in text.lines() {
    line = Line { number: index + 1, text: whole_line.trim() }
    if line.is_blank() or line.text.starts_with("#") { continue }
    (word, some(rest)) = line.text.cut(':') else {
      rows.push(line)
      continue
    }

    key = Key.from_name(word.trim()) else fail line.mistake("the settings are {key_names()}")
    if settings.lines.has(key) and not key.can_repeat {
      fail line.mistake("{key.name} is set twice")
    }

    settings.lines.get_or_insert(key, []).push(Line { ..line, text: rest.trim() })
  }

  (rows, settings)
}

fn key_names() -> Text {
  names = Key.all.map(key => key.name)
  "{names[..names.size - 1].join(", ")} and {names[names.size - 1]}"
}

fn read_ruler(settings: Settings, longest_side: Size, first_row: Line) -> Ruler {
  var units = Units.inches
  if settings.get(:units) is some(line) {
    units = Units.all.first_where(choice => choice.symbol == line.text)
      else fail line.mistake("the units are in or cm")
  }

  var found = Ruler { units, square: units.usual_square, allowance: units.usual_allowance }
  if settings.get(:square) is some(line) { found.square = read_length(line, units) }
  if settings.get(:allowance) is some(line) { found.allowance = read_length(line, units) }
  if not found.can_measure(longest_side) { fail first_row.mistake("it's too large to measure") }
  found
}

fn read_length(line: Line, units: Units) -> Length {
  ruler.read_length(line.text.trim_suffix(units.symbol)) else fail line.mistake(
    "expected a length in {units.name} such as 2, 0.75 or 1 1/2, above 0 and exact to four places"
  )
}

fn read_copies(line: Line, drawn: Drawing) -> Int {
  copies = line.text.to_int() else fail line.mistake("expected a whole number of blocks")
  if copies < 1 { fail line.mistake("a quilt has at least one block") }
  if copies.checked_mul(drawn.patches.size) is none { fail line.mistake("too many to count") }
  copies
}

fn read_press(line: Line) -> Press {
  Press.from_name(line.text) else fail line.mistake("press is darker or outward")
}

// A letter that no line lists is a fabric of its own. Those come last, in alphabetical order.
fn read_fabrics(lines: [Line], drawn: Drawing) -> List<Fabric> {
  var unlisted = Set.of(drawn.patches.map(patch => patch.letter)), fabrics = List<Fabric>()
  for line in lines {
    fabric = read_fabric(line)
    if fabrics.any(other => other.name == fabric.name) {
      fail line.mistake("this fabric is listed twice, so put all of its letters on one line")
    }

    for letter in fabric.letters {
      if not unlisted.has(letter) {
        fail line.mistake("each letter has to be in the grid, and have just one fabric")
      }

      _ = unlisted.swap_remove(letter)
    }

    fabrics.push(fabric)
  }

  for letter in unlisted.keys().sorted() {
    fabric = Fabric { name: "fabric {letter}", letters: [letter] }
    if fabrics.find_where(other => other.name == fabric.name) is some(listed) {
      fail lines[listed].mistake("{fabric.name} is already the name for the letter {letter}")
    }

    fabrics.push(fabric)
  }

  fabrics
}

// Reads "A C = navy".
fn read_fabric(line: Line) -> Fabric {
  (before, after) = line.text.cut('=')
  letters = before.char_list().filter(char => not char.is_space())
  fabric = Fabric { ..read_name(line, after else ""), letters }
  if fabric.name.is_empty() or fabric.letters.is_empty() {
    fail line.mistake("expected letters and a name, as in fabric: A C = navy")
  }

  fabric
}

// Reads a fabric's name, which may end in a color for the screen, such as #1f3a5f.
fn read_name(line: Line, text: Str) -> Fabric {
  (before, hex) = text.trim().cut_last('#')
  color = read_color(hex else "")
  name = FabricName.of(if color is none { text.trim() } else { before.trim() })
    else fail line.mistake("a fabric's name can't have = in it")
  Fabric { name, letters: [], color }
}

fn read_color(hex: Str) -> (u8, u8, u8)? {
  [red, green, blue] = try codec.from_hex(hex) else return none
  (red, green, blue)
}
