// A model of the quilter, who cuts, turns, sews and presses cloth just as the words of the steps
// say. She looks at the plan only to see where a named piece lies, and to compare what she's made.
import ./block { Block }
import ./design { Design }
import ./layout { Layout, PieceId }
import ./plan { Plan }
import ./ruler
import ./samples { piece_named }

// The step that sewed a seam, and whether it's pressed toward the part that has a given square.
data Fold { step: Int, is_toward: Bool }

// One grid square of cloth. It has a fold for each unit that it's in, from the largest inward.
data Square { x: Int, y: Int, fabric: Text, folds: List<Fold> = [] }

// The squares are in reading order, and are measured from the piece's own top left.
type Cloth { squares: List<Square> }

fn Cloth.of(squares: [Square]) -> Cloth {
  left = squares.map(square => square.x).min() else panic("there's no cloth")
  top = squares.map(square => square.y).min() else panic("there's no cloth")
  Cloth { squares: moved(squares, -left, -top).sorted_by(square => (square.y, square.x)) }
}

fn moved(squares: [Square], right: Int, down: Int) -> List<Square> {
  squares.map(square => Square { ..square, x: square.x + right, y: square.y + down })
}

fn Cloth.cut(fabric: Str, width: Int, height: Int) -> Cloth {
  Cloth.of(List.filled_by(width * height, at => Square { x: at % width, y: at / width, fabric }))
}

fn Cloth.size(self) -> (Int, Int) {
  var size = (0, 0)
  for square in @squares {
    size = (max(size.0, square.x + 1), max(size.1, square.y + 1))
  }

  size
}

// What was on the left goes to the top, and what was at the top goes to the right.
fn Cloth.turned_clockwise(self, quarters: Int) -> Cloth {
  var squares = @squares
  for _ in 0..quarters {
    squares = squares.map(was => Square { ..was, x: -was.y, y: was.x })
  }

  Cloth.of(squares)
}

// Puts the cloth in its place in a larger unit, on one side of the new seam.
fn Cloth.sewn_at(self, place: (Int, Int), fold: Fold) -> List<Square> {
  var squares = moved(@squares, place.0, place.1)
  for edit square in squares { square.folds.insert(0, fold) }
  squares
}

// All that can be seen of it, which leaves out the steps' numbers.
fn Cloth.look(self) -> List<(Int, Int, Text, List<Bool>)> {
  @squares.map(each => (each.x, each.y, each.fabric, each.folds.map(fold => fold.is_toward)))
}

fn top_left(layout: Layout, id: PieceId) -> (Int, Int) {
  (layout.pieces[id].bounds.left, layout.pieces[id].bounds.top)
}

fn fabric_name(block: Block, letter: Char) -> Text {
  block.fabrics.first_where(fabric => fabric.letters.has(letter))?.name else panic("no {letter}")
}

fn as_planned(plan: Plan, id: PieceId, way: Size = 0) -> Cloth {
  layout = plan.layout
  match layout.pieces[id].kind {
    :patch(index) => {
      patch = layout.block.drawing.patches[index]
      Cloth.cut(fabric_name(layout.block, patch.letter), patch.rect.width(), patch.rect.height())
    }
    :sewn(seam) => Cloth.of([seam.first, seam.second].flat_map(part => {
      is_toward = (part == seam.first) == (plan.top.ways[way].toward[id] == :first)
      as_planned(plan, part, way).sewn_at(top_left(layout, part), Fold { step: 0, is_toward })
    }))
  }
}

// Reads a size from raw edge to raw edge, and returns the grid squares inside its allowances.
fn finished_squares(block: Block, size: Str) -> (Int, Int) {
  sides = size.trim_suffix(" {block.ruler.units.symbol}").split_text(" × ").map(side => {
    cut = ruler.read_length(side) else panic("{side} isn't a length")
    finished = cut - block.ruler.allowance - block.ruler.allowance
    expect finished.units % block.ruler.square.units == 0
    finished.units / block.ruler.square.units
  })

  (sides[0], sides[1])
}

// A cut or a step, with its lines trimmed.
pub data Paragraph { lines: List<Text> }

pub fn Paragraph.has(self, start: Str) -> Bool { @after(start) is not none }

// Returns the rest of the line that begins so, without its period.
fn Paragraph.after(self, start: Str) -> Text? {
  line = try @lines.first_where(each => each.starts_with(start))
  line.trim_prefix(start).trim_suffix(".")
}

// Returns the names in its closing "For A, B."
pub fn Paragraph.places(self) -> List<Text> {
  start = @lines.find_where(line => line.starts_with("For")) else panic("it's for nothing")
  names = @lines[start..].join(" ")
  names.trim_prefix("For ").trim_suffix(".").split_text(", ").map(name => Text(name))
}

pub fn paragraphs(sheet: [Text]) -> List<Paragraph> {
  var found = List<Paragraph>()
  for line in sheet {
    if line.starts_with("  Cut ") or line.contains(". Make ") {
      found.push(Paragraph { lines: [] })
    }

    if found.is_empty() or not line.starts_with(" ") { continue }
    found[found.size - 1].lines.push(line.trim())
  }

  found
}

// `step` is none for cut patches. `places` names the pieces that the pile is said to be for.
type Pile { step: Int?, cloth: Cloth, count: Int, places: List<Text> }

// A step of the top: each part, and whether the seam after it is pressed back toward it.
type Run { parts: List<Cloth>, goes_back: List<Bool> }

type Table { layout: read Layout, piles: List<Pile> = [], runs: List<Run> = [] }

fn number(text: Str) -> Int {
  text.trim_suffix(".").to_int() else panic("{text} isn't a number")
}

// Returns the cloth turned to look like the other, if it can be.
fn Cloth.matched_to(self, other: Cloth) -> Cloth? {
  for quarters in 0..4 {
    turned = @turned_clockwise(quarters)
    if turned.look() == other.look() { return turned }
  }

  none
}

table quarters_clockwise(words: Str) -> Int? {
  ""                                  => 0
  "turned a quarter clockwise"        => 1
  "turned half around"                => 2
  "turned a quarter counterclockwise" => 3
  else                                => none
}

fn Table.patch(self, supply: Str) -> Cloth {
  (fabric, some(size)) = supply.cut_text(", ") else panic("{supply} has no size")
  (width, height) = finished_squares(@layout.block, size)
  Cloth.cut(fabric, width, height)
}

fn Table.use_up(edit self, pile: Size, count: Int) {
  expect @piles[pile].count >= count
  @piles[pile].count -= count
}

fn Table.pick_up(edit self, supply: Str, count: Int) -> Cloth {
  if supply.strip_prefix("from step ") is some(rest) {
    (step, turn) = rest.cut_text(", ")
    pile = @piles.find_where(each => each.step == number(step)) else panic("no step {step} yet")
    @use_up(pile, count)
    quarters = quarters_clockwise(turn else "") else panic("can't follow {supply}")
    return @piles[pile].cloth.turned_clockwise(quarters)
  }

  patch = @patch(supply)
  pile = @piles.find_where(each => each.cloth.matched_to(patch) is not none)
  @use_up(pile else panic("{supply} wasn't cut"), count)
  patch
}

fn Table.sew_step(edit self, words: Paragraph, step: Int, count: Int) -> Cloth {
  var parts = Map<Text, Cloth>()
  for line in words.lines[1..].filter(each => not each.starts_with("! ")) {
    if line.cut_text(": ") is (label, some(supply)) { parts[label] = @pick_up(supply, count) }
  }

  direction = words.after("Sew one straight seam, and press it ")
  toward = direction.map(word => Text(part_toward(word))) else words.after("Press it toward ")
  expect parts.size == 2 and parts.count((label, _) => label == toward) == 1

  var squares = List<Square>()
  for label, part in parts {
    place = match label {
      "Left" | "Top" => (0, 0)
      "Right" => (parts["Left"].size().0, 0)
      "Bottom" => (0, parts["Top"].size().1)
      else => top_left(@layout, piece_named(@layout, label))
    }

    // Two straight edges are pinned end to end, which matters if a part isn't a rectangle.
    (right, down) = part.edge_offset(label)
    fold = Fold { step, is_toward: label == toward }
    squares += part.sewn_at((place.0 - right, place.1 - down), fold)
  }

  Cloth.of(squares)
}

table part_toward(direction: Str) -> Str {
  "left"  => "Left"
  "right" => "Right"
  "up"    => "Top"
  "down"  => "Bottom"
  else    => ""
}

// How far along its side a part's straight edge begins.
fn Cloth.edge_offset(self, label: Str) -> (Int, Int) {
  (width, height) = @size()
  for square in @squares {
    match label {
      "Left" if square.x == width - 1 => return (0, square.y)
      "Right" if square.x == 0 => return (0, square.y)
      "Top" if square.y == height - 1 => return (square.x, 0)
      "Bottom" if square.y == 0 => return (square.x, 0)
      else => {}
    }
  }

  (0, 0)
}

// Compares what a step made with its measurements and its diagram.
fn check_step(block: Block, words: Paragraph, made: Cloth) {
  size = words.after("It should measure ") else panic("it has no size")
  expect finished_squares(block, size) == made.size()

  diagram = words.lines[1..].split_where(line => line.contains(": "))[0]
  var shown = List<(Int, Int, Text)>()
  for y, row in diagram.filter(row => not row.contains("─")) {
    for x, mark in row.char_list().filter(mark => mark is not ' ' | '│') {
      if mark != '·' { shown.push((x, y, fabric_name(block, mark))) }
    }
  }

  expect shown == made.squares.map(square => (square.x, square.y, square.fabric))

  // A straight seam's line runs between the two parts.
  line_x = diagram[0].words().list().find("│")
  line_y = diagram.find_where(row => row.contains("─"))
  sides = Set.of(made.squares.map(square => {
    is_before = (line_x is some(x) and square.x < x) or (line_y is some(y) and square.y < y)
    is_before == square.folds[0].is_toward
  }))

  expect (sides.size == 1) == words.has("Sew one straight seam")
}

fn Table.make(edit self, words: Paragraph) -> Pile {
  (head, some(rest)) = words.lines[0].cut_text(": ") else panic("can't follow {words.lines[0]}")
  match head.words().list() {
    ["Cut", count] => Pile { step: none, cloth: @patch(rest), count: number(count), places: [] }
    [step, "Make", count] if words.has("From ") => {
      cloth = @sew_run(words, number(step), number(count))
      Pile { step: number(step), cloth, count: number(count), places: [] }
    }
    [step, "Make", count] => {
      cloth = @sew_step(words, number(step), number(count))
      check_step(@layout.block, words, cloth)
      Pile { step: number(step), cloth, count: number(count), places: [] }
    }
    else => panic("can't follow {head}")
  }
}

fn Table.follow(edit self, words: Paragraph) {
  pile = Pile { ..@make(words), places: words.places() }
  expect pile.count == pile.places.size * @layout.block.copies
  @piles.push(pile)
}

// Follows the sheet, and expects it to make each piece of the plan for the whole quilt, with
// nothing left over. Returns one block.
pub fn sew(plan: Plan, sheet: [Text]) -> SewnBlock {
  layout = plan.layout
  var table = Table { layout }, block = SewnBlock {}
  for words in paragraphs(sheet) { table.follow(words) }

  for id in 0..layout.pieces.size {
    name = layout.name_of(id)
    pile = table.piles.find_where(each => each.places.has(name)) else panic("nothing is for {name}")
    made = table.piles[pile].cloth.matched_to(as_planned(plan, id))
      else panic("{name} didn't come out as planned")
    if not layout.loose.has(id) { continue }

    table.use_up(pile, layout.block.copies)
    (left, top) = top_left(layout, id)
    for square in moved(made.squares, left, top) {
      block.squares[(square.x, square.y)] = (id, square.folds)
    }
  }

  expect table.piles.all(pile => pile.count == 0)
  block
}

// For each grid square, the loose piece that it's in and its folds.
pub type SewnBlock { squares: Map<(Int, Int), (PieceId, List<Fold>)> = Map() }

// A seam where it runs between two squares. `unit` tells it from the other seams of its step.
type Stitch { unit: (PieceId, List<Fold>), fold: Fold }

// Its fold is that of the first square.
fn SewnBlock.stitch(self, a: (Int, Int), b: (Int, Int)) -> Stitch? {
  ((piece, ours), (other_piece, theirs)) = (@squares[a], @squares[b])
  if piece != other_piece { return none }
  for depth, fold in ours {
    if fold != theirs[depth] { return Stitch { unit: (piece, ours[..depth]), fold } }
  }

  none
}

// Where two seams lie the same way, and the steps that sewed them.
pub data Clash { x: Int, y: Int, steps: List<Int> }

// Feels each point where four patches come together, in reading order.
pub fn SewnBlock.clashes(self) -> List<Clash> {
  var found = List<Clash>()
  for (x, y) in @squares.keys().sorted_by(((x, y)) => (y, x)) {
    [a, b, c, d] = [(x - 1, y - 1), (x, y - 1), (x - 1, y), (x, y)]
    if x == 0 or y == 0 or Set.of([a, b, c, d].map(at => @squares[at])).size < 4 { continue }
    for line in [(@stitch(a, b), @stitch(c, d)), (@stitch(a, c), @stitch(b, d))] {
      (some(one), some(other)) = line else continue
      if one.unit != other.unit and one.fold.is_toward == other.fold.is_toward {
        found.push(Clash { x, y, steps: Set.of([one.fold.step, other.fold.step]).keys().sorted() })
      }
    }
  }

  found
}

// Whether the seam between two parts with these labels is pressed toward the first.
fn goes_back(pressing: Str, first: Str, second: Str) -> Bool {
  start = match pressing {
    "left" | "up" => return true
    "right" | "down" => return false
    "toward the sashing" | "away from the cornerstones" => "Sashing"
    "toward the new border" => "Border"
    else => panic("can't press {pressing}")
  }

  expect first.starts_with(start) != second.starts_with(start)
  first.starts_with(start)
}

fn Run.is_like(self, other: Run) -> Bool {
  turned = Run {
    parts: @parts.reversed().map(part => part.turned_clockwise(2)),
    goes_back: @goes_back.reversed().map(each => not each),
  }

  [self, turned].any(run => {
    run.goes_back == other.goes_back
      and run.parts.map(part => part.look()) == other.parts.map(part => part.look())
  })
}

// Sews a line of parts together, each to one with an edge of the same length.
fn Table.sew_run(edit self, words: Paragraph, step: Int, count: Int) -> Cloth {
  is_across = words.has("From left to right:")
  expect is_across != words.has("From top to bottom:")
  var labels = List<Text>(), run = Run { parts: [], goes_back: [] }
  for line in words.lines[2..] {
    (label, some(supply)) = line.cut_text(": ") else continue
    labels.push(label)
    run.parts.push(@pick_up(supply, count))
  }

  pressing = words.after("Sew one straight seam, and press it ")
    else words.after("Sew {labels.size - 1} straight seams, and press them ")
    else panic("it has the wrong number of seams")
  var sewn = run.parts[0]
  for at in 1..labels.size {
    is_toward = goes_back(pressing, labels[at - 1], labels[at])
    run.goes_back.push(is_toward)
    ((width, height), next) = (sewn.size(), run.parts[at])
    expect if is_across { next.size().1 == height } else { next.size().0 == width }
    place = if is_across { (width, 0) } else { (0, height) }
    sewn = Cloth.of(
      sewn.sewn_at((0, 0), Fold { step, is_toward })
        + next.sewn_at(place, Fold { step, is_toward: not is_toward })
    )
  }

  size = words.after("It should measure ") else panic("it has no size")
  expect finished_squares(@layout.block, size) == sewn.size()
  if is_across {
    expect not @runs.any(earlier => earlier.is_like(run))
    @runs.push(run)
  }

  sewn
}

// Returns each block's batch and its quarter turns, in reading order. The map mustn't be split.
pub fn read_map(sheet: [Text]) -> List<(Int, Int)> {
  var places = List<(Int, Int)>()
  for line in sheet.filter(each => each.starts_with("  Row ")) {
    for label in line.words().list()[2..] {
      var batch = Text(label)
      arrow = batch.pop() else panic("it's empty")
      places.push((number(batch), ['↑', '→', '↓', '←'].find(arrow) else panic("no arrow")))
    }
  }

  places
}

// The pieces that a paragraph says it's for, in one batch of blocks.
fn Paragraph.places_in(self, batch: Int) -> List<Text> {
  start = @lines.find_where(line => line.starts_with("For ")) else return []
  var names = List<Text>()
  for sentence in @lines[start..].join(" ").split_text("For ") {
    if sentence.is_blank() or sentence[0].is_digit() or sentence.starts_with("row") { continue }
    (pieces, batches) = sentence.trim().trim_suffix(".").cut_text(" in batch")
    if batches is none
        or (batches is some(listed) and listed.replace(",", "").words().has("{batch}")) {
      names += pieces.split_text(", ").map(name => Text(name))
    }
  }

  names
}

// Finds the pile for each piece of a block in this batch, and returns the loose ones as they're
// drawn.
fn Table.find_pieces(
  self,
  plan: Plan,
  steps: [Paragraph],
  batch: Int,
  way: Size,
) -> List<(Size, Cloth)> {
  places = steps.map(words => words.places_in(batch))
  expect places.sum(names => names.size) == @layout.pieces.size
  var loose = List<(Size, Cloth)>()
  for id in 0..@layout.pieces.size {
    name = @layout.name_of(id)
    pile = places.find_where(names => names.has(name)) else panic("nothing is for {name}")
    made = @piles[pile].cloth.matched_to(as_planned(plan, id, way))
      else panic("{name} didn't come out as planned")
    (left, top) = top_left(@layout, id)
    if @layout.loose.has(id) {
      loose.push((pile, Cloth { squares: moved(made.squares, left, top) }))
    }
  }

  loose
}

// Follows a quilt's sheet, and expects it to make the top that's wanted with nothing left over. If
// the block is unfinished, she lays its pieces out by the map, with the strips around them.
pub fn sew_top(plan: Plan, sheet: [Text], wanted: Design) -> SewnBlock {
  (layout, map) = (plan.layout, read_map(sheet))
  map_start = sheet.find("MAP") else panic("there's no map")
  steps = paragraphs(sheet[..map_start]) + paragraphs(sheet[map_start..])
  var table = Table { layout }, top = SewnBlock {}
  for words in steps {
    pile = table.make(words)
    expect table.piles.all(earlier => earlier.cloth.matched_to(pile.cloth) is none)
    table.piles.push(pile)
  }

  is_sewn = steps.any(words => words.has("From "))
  expect is_sewn == (layout.loose.size == 1 and (map.size > 1 or not wanted.strips.is_empty()))
  for place, (batch, turns) in map {
    way = plan.top.way_of[map.find_where(each => each.0 == batch) else panic("it's there")]
    for (pile, piece) in table.find_pieces(plan, steps, batch, way) {
      if not is_sewn { table.use_up(pile, 1) }
      if layout.loose.size == 1 and layout.pieces.size > 1 {
        expect steps[pile].lines[0].ends_with(", batch {batch}")
      }

      id = top.squares.size
      for square in piece.squares {
        at = wanted.locate(place, turns, square.x, square.y)
        expect wanted.spots[at].fabric == square.fabric
        top.squares[at] = (id, square.folds)
      }
    }
  }

  if is_sewn {
    top = table.take_top(wanted, top)
  } else {
    for strip in wanted.strips {
      cloth = Cloth.cut(strip.fabric, strip.width, strip.height)
      pile = table.piles.find_where(each => each.cloth.matched_to(cloth) is not none)
      table.use_up(pile else panic("a strip wasn't cut"), 1)
      id = top.squares.size
      for square in moved(cloth.squares, strip.left, strip.top) {
        top.squares[(square.x, square.y)] = (id, [])
      }
    }
  }

  expect table.piles.all(pile => pile.count == 0) and top.squares.size == wanted.spots.size
  top
}

// Takes what the last step made, and expects it to have each block just as the map does.
fn Table.take_top(edit self, wanted: Design, by_map: SewnBlock) -> SewnBlock {
  @use_up(@piles.size - 1, 1)
  var top = SewnBlock {}
  for square in @piles[@piles.size - 1].cloth.squares {
    expect wanted.spots.get((square.x, square.y))?.fabric == square.fabric
    top.squares[(square.x, square.y)] = (0, square.folds)
    (_, in_block) = by_map.squares.get((square.x, square.y)) else continue
    expect square.folds.last_items(in_block.size) == in_block
  }

  top
}

// Whether the seam between two squares is pressed toward the first, or none if they aren't sewn.
pub fn SewnBlock.lies_toward(self, a: (Int, Int), b: (Int, Int)) -> Bool? {
  @stitch(a, b)?.fold.is_toward
}

pub fn SewnBlock.is_one_patch(self, a: (Int, Int), b: (Int, Int)) -> Bool {
  @squares[a] == @squares[b]
}
