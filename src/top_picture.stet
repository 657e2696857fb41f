// Draws the whole top in its colors, with each block's batch and each clash.
import extra/tui { Frame, Style }
import ./batches { PlacedBlock }
import ./geometry { Axis, Rect }
import ./picture { fabric_style, mark_style }
import ./plan { Plan }
import ./quilt { Band, Quilt }
import ./top_map

// A strip is drawn to scale between one cell and this many.
const widest_strip = 1000

type Stretch = block(Size) | sashing | border(Size)

// What lies along one axis of the picture, with the cell at which each stretch starts. `square` is
// the cells for one grid square.
type Track {
  square: Int,
  stretches: List<(Int, Stretch)> = [],
  block_starts: List<Int> = [],
  size: Int = 0,
}

fn Track.new(plan: Plan, quilt: Quilt, axis: Axis, square: Int) -> Track {
  var track = Track { square }
  for number, band in reverse quilt.borders { track.add_strip(plan, band, :border(number)) }
  for at in 0..if axis is :x { quilt.across } else { quilt.down } {
    if at > 0 and quilt.sashing is some(band) { track.add_strip(plan, band, :sashing) }
    track.block_starts.push(track.size)
    track.add(plan.layout.block.drawing.bounds().end(axis) * square, :block(at))
  }

  for number, band in quilt.borders { track.add_strip(plan, band, :border(number)) }
  track
}

fn Track.add(edit self, cells: Int, stretch: Stretch) {
  @stretches.push((@size, stretch))
  @size += cells
}

fn Track.add_strip(edit self, plan: Plan, band: Band, stretch: Stretch) {
  squares = F64(band.width.units) / F64(plan.layout.block.ruler.square.units)
  @add((squares * F64(@square)).round().to_int_clamped(1, widest_strip), stretch)
}

// Returns the stretch that has this cell, and how far into it that is.
fn Track.at(self, cell: Int) -> (Stretch, Int) {
  (start, stretch) = @stretches[@stretches.partition_point(each => each.0 <= cell) - 1]
  (stretch, cell - start)
}

// `blocks` has the batch of block that goes in each place.
pub type TopPicture {
  plan: read Plan,
  quilt: read Quilt,
  blocks: [PlacedBlock],
  across: Track,
  down: Track,
}

// The top is as large as will fit, but a square always has room for a block's label.
pub fn TopPicture.new(
  plan: Plan,
  quilt: Quilt,
  blocks: [PlacedBlock],
  room: (Int, Int),
) -> TopPicture {
  // A terminal's cell is about twice as tall as it's wide.
  var rows = (blocks.map(block => top_map.label(block).char_count()).max() else 1).ceil_div(2)
  while Track.new(plan, quilt, :x, (rows + 1) * 2).size <= room.0
      and Track.new(plan, quilt, :y, rows + 1).size <= room.1 {
    rows += 1
  }

  (across, down) = (Track.new(plan, quilt, :x, rows * 2), Track.new(plan, quilt, :y, rows))
  TopPicture { plan, quilt, blocks, across, down }
}

pub fn TopPicture.size(self) -> (Int, Int) { (@across.size, @down.size) }

// `scroll` is the cell to show at the top left. A picture that fits is centered.
pub fn TopPicture.draw(self, edit frame: Frame, scroll: (Int, Int)) {
  left = max((frame.columns - @across.size) / 2, 0) - scroll.0
  top = max((frame.rows - @down.size) / 2, 0) - scroll.1
  for row in max(top, 0)..min(top + @down.size, frame.rows) {
    for column in max(left, 0)..min(left + @across.size, frame.columns) {
      (text, fabric) = @cell(column - left, row - top)
      frame.put(column, row, text, fabric_style(@plan.layout.block, fabric))
    }
  }

  for block, placed in @blocks {
    (column, row) = @cell_of(block, 0, 0)
    style = fabric_style(@plan.layout.block, @cell(column, row).1)
    label = top_map.label(placed)
    frame.put(left + column, top + row, label, Style { ..style, bold: true, underline: true })
  }

  for (column, row) in @clash_cells() { frame.put(left + column, top + row, "✗", mark_style) }
}

// Returns a cell's text and its fabric. A patch has its letter in the middle.
fn TopPicture.cell(self, column: Int, row: Int) -> (Text, Size) {
  ((along, x), (down, y)) = (@across.at(column), @down.at(row))
  (:block(block_column), :block(block_row)) =
    (along, down) else return (" ", @strip_fabric(along, down))

  (drawing, turns) =
    (@plan.layout.block.drawing, @quilt.turns_of(block_row * @quilt.across + block_column))
  patch = drawing.turned_patch(turns, x / @across.square, y / @down.square)
  rect = drawing.patches[patch].rect.within(drawing.bounds(), turns)
  is_middle = x == (rect.left + rect.right) * @across.square / 2
    and y == (rect.top + rect.bottom) * @down.square / 2
  text = if is_middle { "{drawing.patches[patch].letter}" } else { " " }
  (text, @plan.layout.block.fabric_of(patch))
}

fn TopPicture.strip_fabric(self, along: Stretch, down: Stretch) -> Size {
  borders = [along, down].filter_map(each => if each is :border(number) { number } else { none })
  if borders.max() is some(outer) { return @quilt.borders[outer].fabric }
  if along == down and @quilt.cornerstones is some(fabric) { return fabric }
  @quilt.sashing?.fabric else panic("only sashing lies between blocks")
}

// Returns the cell just past a point of a block, as that lies in the top.
fn TopPicture.cell_of(self, block: Size, x: Int, y: Int) -> (Int, Int) {
  (
    @across.block_starts[@quilt.column_of(block)] + x * @across.square,
    @down.block_starts[@quilt.row_of(block)] + y * @down.square,
  )
}

fn TopPicture.clash_cells(self) -> List<(Int, Int)> {
  top = @plan.top
  var cells = top.clashes.map(clash => match clash.axis {
    :x => @cell_of(clash.other.block, 0, clash.along)
    :y => @cell_of(clash.other.block, clash.along, 0)
  })

  for block, way in top.way_of {
    for clash in top.ways[way].clashes {
      (x, y) = (clash.point.x, clash.point.y)
      around = Rect { left: x - 1, top: y - 1, right: x + 1, bottom: y + 1 }
      turned = around.within(@plan.layout.block.drawing.bounds(), @quilt.turns_of(block))
      cells.push(@cell_of(block, turned.left + 1, turned.top + 1))
    }
  }

  cells
}
