// Reads the settings that lay out the quilt.
part of block

// The quilt as far as it's been read, and the block that it's measured by.
type QuiltDraft { set_out: Quilt, drawn: read Drawing, ruler: Ruler }

// A strip's fabric is added to `fabrics` if it's new.
fn read_quilt(
  settings: Settings,
  drawn: Drawing,
  measure: Ruler,
  edit fabrics: List<Fabric>,
) -> Quilt? {
  size_line = settings.get(:quilt) else {
    refuse_quilt_settings(settings)
    return none
  }

  var draft = QuiltDraft.new(size_line, settings.get(:blocks), drawn, measure)
  if settings.get(:turn) is some(line) { draft.add_turns(line) }
  if settings.get(:sashing) is some(line) { draft.add_sashing(line, edit fabrics) }
  if settings.get(:cornerstones) is some(line) { draft.add_cornerstones(line, edit fabrics) }
  draft.add_borders(settings.all(:border), edit fabrics)
  draft.set_out
}

// Fails at the first line that needs a quilt, if there is one.
fn refuse_quilt_settings(settings: Settings) {
  keys = Key.all.filter(key => key.needs_quilt)
  if keys.filter_map(key => settings.get(key)?.number).min() is some(line) {
    fail Mistake { line, message: "this needs a quilt, so add a line such as quilt: 3 x 4" }
  }
}

// Starts with the blocks alone.
fn QuiltDraft.new(
  size_line: Line,
  blocks_line: Line?,
  drawn: Drawing,
  measure: Ruler,
) -> QuiltDraft {
  set_out = read_size(size_line.text) else fail size_line.mistake(
    "expected the blocks across and down, from 1 to 30 each, as in quilt: 3 x 4"
  )

  count = set_out.block_count()
  if drawn.patches.size > max_patches / count {
    fail size_line.mistake("a quilt's blocks can have {max_patches.with_commas()} patches at most")
  }

  if blocks_line is some(line) and read_copies(line, drawn) != count {
    fail line.mistake("the quilt has {count.with_noun("block", "blocks")}")
  }

  draft = QuiltDraft { set_out, drawn, ruler: measure }
  draft.check_size(size_line)
  draft
}

// The blocks, the sashing and the borders each make the top larger. It's measured after each, so
// that the mistake names the line that made it too large.
fn QuiltDraft.check_size(self, blamed: Line) {
  if not @set_out.can_measure(@ruler, @drawn.bounds()) {
    fail blamed.mistake("the quilt is too large to measure")
  }
}

fn QuiltDraft.add_turns(edit self, line: Line) {
  // allow(slow-guard): The pattern's rows are checked just once, as the file is read.
  @set_out.pattern = read_pattern(line, @drawn)
}

fn QuiltDraft.add_sashing(edit self, line: Line, edit fabrics: List<Fabric>) {
  @set_out.sashing = read_band(line, @ruler.units, edit fabrics)
  @check_size(line)
}

fn QuiltDraft.add_cornerstones(edit self, line: Line, edit fabrics: List<Fabric>) {
  if line.text.contains("=") {
    fail line.mistake("cornerstones takes only a fabric, as in cornerstones: navy")
  }

  if @set_out.sashing is none { fail line.mistake("cornerstones need sashing") }
  @set_out.cornerstones = strip_fabric(line, line.text, edit fabrics)
}

// If the borders are too large together, the widest is the likeliest to be the slip.
fn QuiltDraft.add_borders(edit self, lines: [Line], edit fabrics: List<Fabric>) {
  for line in lines {
    @set_out.borders.push(read_band(line, @ruler.units, edit fabrics))
  }

  if @set_out.borders.find_max_by(border => border.width) is some(widest) {
    @check_size(lines[widest])
  }
}

// Reads "3 x 4".
fn read_size(text: Str) -> Quilt? {
  (across, down) = text.lower_ascii().replace("×", "x").cut('x')
  Quilt {
    across: try Count.of(try across.trim().to_int()),
    down: try Count.of(try (try down).trim().to_int()),
  }
}

// Reads "0 1 / 3 2".
fn read_pattern(line: Line, drawn: Drawing) -> List<List<Turns>> {
  var pattern = List<List<Turns>>()
  for text in line.text.split('/') {
    row = text.words().filter_map(word => Turns.of(try word.to_int()))
    if row.is_empty() or row.size != text.words().count() {
      fail line.mistake("expected quarter turns from 0 to 3, as in turn: 0 1 / 3 2")
    }

    if pattern.first() is some(first) and first.size != row.size {
      fail line.mistake("the rows of turns have to be equally long")
    }

    if drawn.columns != drawn.rows and row.any(turns => turns % 2 == 1) {
      fail line.mistake("only a square block can be turned by 1 or 3")
    }

    pattern.push(row)
  }

  pattern
}

// Reads "1 1/2 = cream".
fn read_band(line: Line, units: Units, edit fabrics: List<Fabric>) -> Band {
  (width, some(name)) =
    line.text.cut('=') else fail line.mistake("expected a width and a fabric, such as 2 = navy")
  Band {
    width: read_length(Line { ..line, text: width.trim() }, units),
    fabric: strip_fabric(line, name, edit fabrics),
  }
}

// Returns the position of the fabric that's named, and adds it if it's new.
fn strip_fabric(line: Line, name: Str, edit fabrics: List<Fabric>) -> Size {
  fabric = read_name(line, name)
  if fabric.name.is_empty() { fail line.mistake("expected the name of a fabric") }
  known = fabrics.find_where(other => other.name == fabric.name) else {
    fabrics.push(fabric)
    return fabrics.size - 1
  }

  fabrics[known].color = fabrics[known].color else fabric.color
  known
}
