// Writes the cutting list and the sewing steps for a whole quilt. A `batch` here is always a batch
// of pieces, and one of blocks is a `block_batch`.
part sheet_top

import ./assembly { Assembly, Job, Part, Purpose, Supply, TopStep }
import ./batches { Batches, Member }
import ./junctions { Junction }
import ./layout { Layout, PieceId }
import ./plan { Plan }
import ./quilt { Quilt }
import ./ruler { Measurements }
import ./top_map

const page_width = 76
const indent = "     "

// The batches that sew a clash's two seams, the patches around it, and words for its blocks.
type Clash { one: Size, other: Size, patches: [Size; 4], place: Text }

// All that's cut to one size from one fabric: a batch of patches, or strips, or both.
type Cut {
  fabric: Size,
  size: Measurements,
  batch: Size? = none,
  strips: Map<Purpose, Int> = Map(),
}

type Sheet {
  plan: read Plan,
  batches: Batches,
  // How many of the batches are patches, which come before the units.
  cut_count: Size,
  clashes: List<Clash>,
  // How many blocks are pressed each way.
  copies: List<Int>,
  lines: List<Text> = [],
}

pub fn lines(plan: Plan) -> List<Text> {
  batches = Batches.new(plan)
  cut_count =
    batches.of_pieces.count(batch => plan.layout.pieces[batch.members[0].id].kind is :patch(_))
  copies = copies_by_way(plan)
  var sheet = Sheet { plan, clashes: list_clashes(plan, batches), batches, cut_count, copies }
  block = plan.layout.block
  assembly =
    block.quilt.map(quilt => Assembly.new(block, quilt, sheet.batches.placed)) else Assembly.empty()
  sheet.add_heading()
  sheet.add_warnings()
  sheet.lines.extend(["", "CUT"])
  for cut in sheet.cuts(assembly) { sheet.add_cut(cut) }
  if cut_count < sheet.batches.of_pieces.size { sheet.lines.extend(["", "SEW"]) }
  clashing = Set.of(sheet.clashes.flat_map(clash => [clash.one, clash.other]))
  for batch in cut_count..sheet.batches.of_pieces.size {
    sheet.add_unit_step(batch, clashing.has(batch))
  }

  if block.quilt is some(quilt) { sheet.add_top(quilt, assembly) }
  sheet.lines
}

fn copies_by_way(plan: Plan) -> List<Int> {
  // With no `quilt` line the top is one block, which stands for all those that `blocks` asks for.
  if plan.layout.block.quilt is none { return [plan.layout.block.copies] }

  var copies = List.filled(plan.top.ways.size, 0)
  for way in plan.top.way_of { copies[way] += 1 }
  copies
}

fn list_clashes(plan: Plan, batches: Batches) -> List<Clash> {
  (layout, top) = (plan.layout, plan.top)
  var clashes = List<Clash>()
  for block, way in top.way_of {
    place = layout.block.quilt.map(quilt => inside_text(quilt, block)) else ""
    for clash in top.ways[way].clashes {
      clashes.push(Clash {
        one: batches.sources[way][clash.one.seam].piece_batch,
        other: batches.sources[way][clash.other.seam].piece_batch,
        patches: layout.patches_around(clash.point),
        place,
      })
    }
  }

  quilt = layout.block.quilt else return clashes
  for clash in top.clashes {
    clashes.push(Clash {
      one: batches.sources[top.way_of[clash.one.block]][clash.one.end.seam].piece_batch,
      other: batches.sources[top.way_of[clash.other.block]][clash.other.end.seam].piece_batch,
      patches: clash.patches_around(layout, quilt),
      place: between_text(quilt, clash),
    })
  }

  clashes
}

fn inside_text(quilt: Quilt, block: Size) -> Text {
  ", in row {quilt.row_of(block) + 1}, column {quilt.column_of(block) + 1}"
}

fn between_text(quilt: Quilt, junction: Junction) -> Text {
  (row, column) = (quilt.row_of(junction.one.block) + 1, quilt.column_of(junction.one.block) + 1)
  match junction.axis {
    :x => ", between columns {column} and {column + 1} of row {row}"
    :y => ", between rows {row} and {row + 1} of column {column}"
  }
}

fn Sheet.add_heading(edit self) {
  block = @plan.layout.block
  size = block.ruler.finished_size(block.drawing.bounds())
  allowance = block.ruler.length_text(block.ruler.allowance)
  title = "{block.name}: {block.copies.with_noun("block", "blocks")}"
  if block.quilt is some(quilt) {
    finished = block.ruler.size_text(quilt.finished_size(size))
    @lines.push("{title}, {quilt.across} across and {quilt.down} down, finishing at {finished}")
    @lines.push("Each block finishes at {block.ruler.size_text(size)}.")
  } else {
    @lines.push("{title}, finishing at {block.ruler.size_text(size)}")
  }

  @lines.push("Sizes below are width × height, with the {allowance} allowance on every side.")
}

fn Sheet.add_warnings(edit self) {
  layout = @plan.layout
  var warnings = List<Text>()
  if layout.loose.size > 1 {
    warnings.push("  ! Not finished: the steps leave each block in {layout.loose.size} pieces.")
    if layout.block.quilt is not none {
      warnings.push("  ! Everything is cut, but the sewing stops short of the rows.")
    }
  }

  for batch in @cut_count..@batches.of_pieces.size {
    if layout.seam(@batches.example(batch).id).edge is none {
      warnings.push("  ! Step {@unit_step_number(batch)} isn't a straight seam.")
    }
  }

  for clash in @clashes {
    (one, other) = (
      @unit_step_number(min(clash.one, clash.other)),
      @unit_step_number(max(clash.one, clash.other)),
    )
    steps = if one == other { "step {one}" } else { "steps {one} and {other}" }
    names = clash.patches.map(patch => layout.block.drawing.patches[patch].name).join(" ")
    warnings.push(
      "  ✗ Seams from {steps} are pressed the same way where {names} meet{clash.place}."
    )
  }

  if warnings.is_empty() { return }
  @lines.extend(["", "WATCH OUT"])
  @lines.append(warnings)
}

// Each batch of units is sewn in one step, and those are numbered from 1. Patches are only cut.
fn Sheet.unit_step_number(self, batch: Size) -> Int { batch - @cut_count + 1 }

fn Sheet.total(self, batch: Size) -> Int {
  @batches.of_pieces[batch].members.sum(member => @copies[member.way])
}

fn Sheet.size_of(self, id: PieceId) -> Text {
  ruler = @plan.layout.block.ruler
  ruler.size_text(ruler.cut_size(@plan.layout.pieces[id].bounds))
}

// Says what to pick up for a piece: a cut patch, or what an earlier step made.
fn Sheet.supply(self, way: Size, id: PieceId) -> Text {
  (block, piece, source) = (@plan.layout.block, @plan.layout.pieces[id], @batches.sources[way][id])
  match piece.kind {
    :patch(patch) => @cut_text(block.fabric_of(patch), block.ruler.finished_size(piece.bounds))
    :sewn(_) => from_step(@unit_step_number(source.piece_batch), source.turns)
  }
}

fn Sheet.cut_text(self, fabric: Size, finished: Measurements) -> Text {
  block = @plan.layout.block
  "{block.fabrics[fabric].name}, {block.ruler.size_text(block.ruler.with_allowance(finished))}"
}

fn from_step(step_number: Int, turns: Size) -> Text { "from step {step_number}{turn_text(turns)}" }

table turn_text(turns: Size) -> Str {
  1    => ", turned a quarter clockwise"
  2    => ", turned half around"
  3    => ", turned a quarter counterclockwise"
  else => ""
}

// A size is the same either way round.
fn cut_key(fabric: Size, size: Measurements) -> (Size, Int, Int) {
  (fabric, min(size.width, size.height).units, max(size.width, size.height).units)
}

fn Sheet.cuts(self, assembly: Assembly) -> List<Cut> {
  layout = @plan.layout
  var cuts = Map<(Size, Int, Int), Cut>()
  for batch in 0..@cut_count {
    id = @batches.example(batch).id
    fabric = layout.block.fabric_of(layout.patches(id)[0])
    size = layout.block.ruler.finished_size(layout.pieces[id].bounds)
    cuts[cut_key(fabric, size)] = Cut { fabric, size, batch }
  }

  for step in assembly.steps {
    for Part { supply, size } in step.parts {
      :strip(fabric, purpose) = supply else continue
      edit cut = cuts.get_or_insert(cut_key(fabric, size), Cut { fabric, size })
      cut.strips.get_or_insert(purpose, 0) += step.count
    }
  }

  cuts.values().sorted_by(cut => cut.fabric)
}

fn Sheet.add_cut(edit self, cut: Cut) {
  count = (cut.batch.map(batch => @total(batch)) else 0) + cut.strips.values().sum()
  @lines.push("  Cut {count}: {@cut_text(cut.fabric, cut.size)}")
  if cut.batch is some(batch) { @add_places(batch) }
  for purpose, strips in cut.strips { @lines.push("{indent}For {strips_text(purpose, strips)}.") }
}

fn Sheet.add_title(edit self, step_number: Int, count: Int, noun: Str) {
  @lines.extend(["", "{"{step_number}.".pad_start(4)} Make {count}: {noun}"])
}

fn Sheet.add_unit_step(edit self, batch: Size, has_clash: Bool) {
  layout = @plan.layout
  Member { way, id } = @batches.example(batch)
  seam = layout.seam(id)
  var noun = layout.noun(id)
  if layout.block.quilt is not none and layout.loose == [id] {
    block_batch = @batches.block_batch_of(way) else panic("a block has no batch")
    noun.add(", batch {block_batch + 1}")
  }

  @add_title(@unit_step_number(batch), @total(batch), noun)
  for row in diagram(layout, id) { @lines.push("{indent}    {row}") }
  for part in [seam.first, seam.second] {
    @lines.push("{indent}{position(layout, id, part)}: {@supply(way, part)}")
  }

  if @plan.direction(id, way) is some(direction) {
    @lines.push("{indent}Sew one straight seam, and press it {direction.word}.")
  } else {
    @lines.push("{indent}! Not straight: the two don't share one complete edge.")
    if not seam.corners.is_empty() {
      allowance = layout.block.ruler.length_text(layout.block.ruler.allowance)
      @lines.push("{indent}! Stop or pivot {allowance} from the raw edge at each inside corner.")
    }

    @lines.push("{indent}Press it toward {layout.name_of(@plan.pressed_toward(id, way))}.")
  }

  if has_clash {
    @lines.push("{indent}✗ It meets a seam that's pressed the same way.")
  }

  @lines.push("{indent}It should measure {@size_of(id)}.")
  @add_places(batch)
}

fn position(layout: Layout, unit: PieceId, part: PieceId) -> Text {
  edge = layout.seam(unit).edge else return layout.name_of(part)
  is_leading = layout.pieces[part].bounds.start(edge.axis) < edge.at
  match edge.axis {
    :x => if is_leading { "Left" } else { "Right" }
    :y => if is_leading { "Top" } else { "Bottom" }
  }
}

// Lists where in each block a batch goes, and in which batches of blocks unless they're all alike.
fn Sheet.add_places(edit self, batch: Size) {
  var pieces_by_way = Map<Size, List<PieceId>>(), users = Map<List<PieceId>, List<Text>>()
  for member in @batches.of_pieces[batch].members {
    pieces_by_way.get_or_insert(member.way, []).push(member.id)
  }

  for way, pieces in pieces_by_way {
    if @batches.block_batch_of(way) is some(block_batch) {
      users.get_or_insert(pieces, []).push("{block_batch + 1}")
    }
  }

  for pieces, numbers in users {
    var places = pieces.map(id => @plan.layout.name_of(id)).join(", ")
    if numbers.size < @batches.of_blocks.size {
      places.add(" in {if numbers.size == 1 { "batch" } else { "batches" }} {numbers.join(", ")}")
    }

    @add_wrapped("For {places}.")
  }
}

fn Sheet.add_wrapped(edit self, sentence: Str) {
  var line = Text(indent[1..])
  for word in sentence.words() {
    if line.char_count() + 1 + word.char_count() > page_width {
      @lines.push(replace(edit line, "{indent}   "))
    }

    line.add(" {word}")
  }

  @lines.push(line)
}

// Draws a unit in the block's letters, with a line along its seam if that's straight.
fn diagram(layout: Layout, id: PieceId) -> List<Text> {
  (drawing, bounds, edge) = (layout.block.drawing, layout.pieces[id].bounds, layout.seam(id).edge)
  var rows = List<Text>()
  for y in bounds.top..bounds.bottom {
    if edge is some(line) and line.axis is :y and line.at == y {
      rows.push("─".repeat(bounds.width() * 2 - 1))
    }

    var marks = List<Text>()
    for x in bounds.left..bounds.right {
      if edge is some(line) and line.axis is :x and line.at == x { marks.push("│") }
      patch = drawing.patch_on(x, y)
      marks.push(if layout.holds(id, patch) { "{drawing.patches[patch].letter}" } else { "·" })
    }

    rows.push(marks.join(" "))
  }

  rows
}
