// A model of the quilter, who cuts, turns, sews and presses cloth just as the words of the steps
// say. She looks at the plan only to see where a named piece lies, and to compare what she's made.
import ./block { Block }
import ./layout { Layout, PieceId }
import ./plan { Plan }
import ./ruler
import ./samples { piece_named }

// The step that sewed a seam, and whether it's pressed toward the part that has a given square.
data Fold { step: Int, is_toward: Bool }

// One grid square of cloth. It has a fold for each unit that it's in, from the largest inward.
data Square { x: Int, y: Int, fabric: Text, folds: List<Fold> = [] }

// The squares are in reading order, and are measured from the piece's own top left.
type Cloth { squares: List<Square> }

fn Cloth.of(squares: [Square]) -> Cloth {
  left = squares.map(square => square.x).min() else panic("there's no cloth")
  top = squares.map(square => square.y).min() else panic("there's no cloth")
  Cloth { squares: moved(squares, -left, -top).sorted_by(square => (square.y, square.x)) }
}

fn moved(squares: [Square], right: Int, down: Int) -> List<Square> {
  squares.map(square => Square { ..square, x: square.x + right, y: square.y + down })
}

fn Cloth.cut(fabric: Str, width: Int, height: Int) -> Cloth {
  Cloth.of(List.filled_by(width * height, at => Square { x: at % width, y: at / width, fabric }))
}

fn Cloth.size(self) -> (Int, Int) {
  var size = (0, 0)
  for square in @squares {
    size = (max(size.0, square.x + 1), max(size.1, square.y + 1))
  }

  size
}

// What was on the left goes to the top, and what was at the top goes to the right.
fn Cloth.turned_clockwise(self, quarters: Int) -> Cloth {
  var squares = @squares
  for _ in 0..quarters {
    squares = squares.map(was => Square { ..was, x: -was.y, y: was.x })
  }

  Cloth.of(squares)
}

// Puts the cloth in its place in a larger unit, on one side of the new seam.
fn Cloth.sewn_at(self, place: (Int, Int), fold: Fold) -> List<Square> {
  var squares = moved(@squares, place.0, place.1)
  for edit square in squares { square.folds.insert(0, fold) }
  squares
}

// All that can be seen of it, which leaves out the steps' numbers.
fn Cloth.look(self) -> List<(Int, Int, Text, List<Bool>)> {
  @squares.map(each => (each.x, each.y, each.fabric, each.folds.map(fold => fold.is_toward)))
}

fn top_left(layout: Layout, id: PieceId) -> (Int, Int) {
  (layout.pieces[id].bounds.left, layout.pieces[id].bounds.top)
}

fn fabric_name(block: Block, letter: Char) -> Text {
  block.fabrics.first_where(fabric => fabric.letters.has(letter))?.name else panic("no {letter}")
}

fn as_planned(plan: Plan, id: PieceId) -> Cloth {
  layout = plan.layout
  match layout.pieces[id].kind {
    :patch(index) => {
      patch = layout.block.drawing.patches[index]
      Cloth.cut(fabric_name(layout.block, patch.letter), patch.rect.width(), patch.rect.height())
    }
    :sewn(seam) => Cloth.of([seam.first, seam.second].flat_map(part => {
      is_toward = (part == seam.first) == (plan.pressing().toward[id] == :first)
      as_planned(plan, part).sewn_at(top_left(layout, part), Fold { step: 0, is_toward })
    }))
  }
}

// Reads a size from raw edge to raw edge, and returns the grid squares inside its allowances.
fn finished_squares(block: Block, size: Str) -> (Int, Int) {
  sides = size.trim_suffix(" {block.ruler.units.symbol}").split_text(" × ").map(side => {
    cut = ruler.read_length(side) else panic("{side} isn't a length")
    finished = cut - block.ruler.allowance - block.ruler.allowance
    expect finished.units % block.ruler.square.units == 0
    finished.units / block.ruler.square.units
  })

  (sides[0], sides[1])
}

// A cut or a step, with its lines trimmed.
pub data Paragraph { lines: List<Text> }

pub fn Paragraph.has(self, start: Str) -> Bool { @after(start) is not none }

// Returns the rest of the line that begins so, without its period.
fn Paragraph.after(self, start: Str) -> Text? {
  line = try @lines.first_where(each => each.starts_with(start))
  line.trim_prefix(start).trim_suffix(".")
}

// Returns the names in its closing "For A, B."
pub fn Paragraph.places(self) -> List<Text> {
  start = @lines.find_where(line => line.starts_with("For")) else panic("it's for nothing")
  names = @lines[start..].join(" ")
  names.trim_prefix("For ").trim_suffix(".").split_text(", ").map(name => Text(name))
}

pub fn paragraphs(sheet: [Text]) -> List<Paragraph> {
  var found = List<Paragraph>()
  for line in sheet {
    if line.starts_with("  Cut ") or line.contains(". Make ") {
      found.push(Paragraph { lines: [] })
    }

    if found.is_empty() or not line.starts_with(" ") { continue }
    found[found.size - 1].lines.push(line.trim())
  }

  found
}

// `step` is none for cut patches. `places` names the pieces that the pile is said to be for.
type Pile { step: Int?, cloth: Cloth, count: Int, places: List<Text> }

type Table { layout: read Layout, piles: List<Pile> = [] }

fn number(text: Str) -> Int {
  text.trim_suffix(".").to_int() else panic("{text} isn't a number")
}

// Returns the cloth turned to look like the other, if it can be.
fn Cloth.matched_to(self, other: Cloth) -> Cloth? {
  for quarters in 0..4 {
    turned = @turned_clockwise(quarters)
    if turned.look() == other.look() { return turned }
  }

  none
}

table quarters_clockwise(words: Str) -> Int? {
  ""                                  => 0
  "turned a quarter clockwise"        => 1
  "turned half around"                => 2
  "turned a quarter counterclockwise" => 3
  else                                => none
}

fn Table.patch(self, supply: Str) -> Cloth {
  (fabric, some(size)) = supply.cut_text(", ") else panic("{supply} has no size")
  (width, height) = finished_squares(@layout.block, size)
  Cloth.cut(fabric, width, height)
}

fn Table.use_up(edit self, pile: Size, count: Int) {
  expect @piles[pile].count >= count
  @piles[pile].count -= count
}

fn Table.pick_up(edit self, supply: Str, count: Int) -> Cloth {
  if supply.strip_prefix("from step ") is some(rest) {
    (step, turn) = rest.cut_text(", ")
    pile = @piles.find_where(each => each.step == number(step)) else panic("no step {step} yet")
    @use_up(pile, count)
    quarters = quarters_clockwise(turn else "") else panic("can't follow {supply}")
    return @piles[pile].cloth.turned_clockwise(quarters)
  }

  patch = @patch(supply)
  pile = @piles.find_where(each => each.cloth.matched_to(patch) is not none)
  @use_up(pile else panic("{supply} wasn't cut"), count)
  patch
}

fn Table.sew_step(edit self, words: Paragraph, step: Int, count: Int) -> Cloth {
  var parts = Map<Text, Cloth>()
  for line in words.lines[1..].filter(each => not each.starts_with("! ")) {
    if line.cut_text(": ") is (label, some(supply)) { parts[label] = @pick_up(supply, count) }
  }

  direction = words.after("Sew one straight seam, and press it ")
  toward = direction.map(word => Text(part_toward(word))) else words.after("Press it toward ")
  expect parts.size == 2 and parts.count((label, _) => label == toward) == 1

  var squares = List<Square>()
  for label, part in parts {
    place = match label {
      "Left" | "Top" => (0, 0)
      "Right" => (parts["Left"].size().0, 0)
      "Bottom" => (0, parts["Top"].size().1)
      else => top_left(@layout, piece_named(@layout, label))
    }

    // Two straight edges are pinned end to end, which matters if a part isn't a rectangle.
    (right, down) = part.edge_offset(label)
    fold = Fold { step, is_toward: label == toward }
    squares += part.sewn_at((place.0 - right, place.1 - down), fold)
  }

  Cloth.of(squares)
}

table part_toward(direction: Str) -> Str {
  "left"  => "Left"
  "right" => "Right"
  "up"    => "Top"
  "down"  => "Bottom"
  else    => ""
}

// How far along its side a part's straight edge begins.
fn Cloth.edge_offset(self, label: Str) -> (Int, Int) {
  (width, height) = @size()
  for square in @squares {
    match label {
      "Left" if square.x == width - 1 => return (0, square.y)
      "Right" if square.x == 0 => return (0, square.y)
      "Top" if square.y == height - 1 => return (square.x, 0)
      "Bottom" if square.y == 0 => return (square.x, 0)
      else => {}
    }
  }

  (0, 0)
}

// Compares what a step made with its measurements and its diagram.
fn check_step(block: Block, words: Paragraph, made: Cloth) {
  size = words.after("It should measure ") else panic("it has no size")
  expect finished_squares(block, size) == made.size()

  diagram = words.lines[1..].split_where(line => line.contains(": "))[0]
  var shown = List<(Int, Int, Text)>()
  for y, row in diagram.filter(row => not row.contains("─")) {
    for x, mark in row.char_list().filter(mark => mark is not ' ' | '│') {
      if mark != '·' { shown.push((x, y, fabric_name(block, mark))) }
    }
  }

  expect shown == made.squares.map(square => (square.x, square.y, square.fabric))

  // A straight seam's line runs between the two parts.
  line_x = diagram[0].words().list().find("│")
  line_y = diagram.find_where(row => row.contains("─"))
  sides = Set.of(made.squares.map(square => {
    is_before = (line_x is some(x) and square.x < x) or (line_y is some(y) and square.y < y)
    is_before == square.folds[0].is_toward
  }))

  expect (sides.size == 1) == words.has("Sew one straight seam")
}

fn Table.follow(edit self, words: Paragraph) {
  (head, some(rest)) = words.lines[0].cut_text(": ") else panic("can't follow {words.lines[0]}")
  places = words.places()
  pile = match head.words().list() {
    ["Cut", count] => Pile { step: none, cloth: @patch(rest), count: number(count), places }
    [step, "Make", count] => {
      cloth = @sew_step(words, number(step), number(count))
      check_step(@layout.block, words, cloth)
      Pile { step: number(step), cloth, count: number(count), places }
    }
    else => panic("can't follow {head}")
  }

  expect pile.count == pile.places.size * @layout.block.copies
  @piles.push(pile)
}

// Follows the sheet, and expects it to make each piece of the plan for the whole quilt, with
// nothing left over. Returns one block.
pub fn sew(plan: Plan, sheet: [Text]) -> SewnBlock {
  layout = plan.layout
  var table = Table { layout }, block = SewnBlock {}
  for words in paragraphs(sheet) { table.follow(words) }

  for id in 0..layout.pieces.size {
    name = layout.name_of(id)
    pile = table.piles.find_where(each => each.places.has(name)) else panic("nothing is for {name}")
    made = table.piles[pile].cloth.matched_to(as_planned(plan, id))
      else panic("{name} didn't come out as planned")
    if not layout.loose.has(id) { continue }

    table.use_up(pile, layout.block.copies)
    (left, top) = top_left(layout, id)
    for square in moved(made.squares, left, top) {
      block.squares[(square.x, square.y)] = (id, square.folds)
    }
  }

  expect table.piles.all(pile => pile.count == 0)
  block
}

// For each grid square, the loose piece that it's in and its folds.
pub type SewnBlock { squares: Map<(Int, Int), (PieceId, List<Fold>)> = Map() }

// A seam where it runs between two squares. `unit` tells it from the other seams of its step.
type Stitch { unit: (PieceId, List<Fold>), fold: Fold }

// Its fold is that of the first square.
fn SewnBlock.stitch(self, a: (Int, Int), b: (Int, Int)) -> Stitch? {
  ((piece, ours), (other_piece, theirs)) = (@squares[a], @squares[b])
  if piece != other_piece { return none }
  for depth, fold in ours {
    if fold != theirs[depth] { return Stitch { unit: (piece, ours[..depth]), fold } }
  }

  none
}

// Where two seams lie the same way, and the steps that sewed them.
pub data Clash { x: Int, y: Int, steps: List<Int> }

// Feels each point where four patches come together, in reading order.
pub fn SewnBlock.clashes(self) -> List<Clash> {
  var found = List<Clash>()
  for (x, y) in @squares.keys().sorted_by(((x, y)) => (y, x)) {
    [a, b, c, d] = [(x - 1, y - 1), (x, y - 1), (x - 1, y), (x, y)]
    if x == 0 or y == 0 or Set.of([a, b, c, d].map(at => @squares[at])).size < 4 { continue }
    for line in [(@stitch(a, b), @stitch(c, d)), (@stitch(a, c), @stitch(b, d))] {
      (some(one), some(other)) = line else continue
      if one.unit != other.unit and one.fold.is_toward == other.fold.is_toward {
        found.push(Clash { x, y, steps: Set.of([one.fold.step, other.fold.step]).keys().sorted() })
      }
    }
  }

  found
}
