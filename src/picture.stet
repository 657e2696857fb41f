// Draws the block: a colored field for each patch, with the seams on the grid lines between them.
import extra/tui { Color, Frame, Style }
import ./block { Block }
import ./geometry { Axis, Point, Rect }
import ./layout { Layout, PieceId }
import ./plan { Plan, direction_of }

// The pieces that stand out. If there are two, the seam between them is highlighted.
pub data Focus { piece: PieceId, partner: PieceId? = none }

// Where strokes cross, the one that's later in this table is drawn. Each has a shape of its own, so
// that the picture works without color. A glyph is chosen by its arms: 1 up, 2 down, 4 left, 8
// right.
table Stroke | glyphs: Str        | style: Style {
  raw_edge   | " ┊┊┊┈···┈···┈···" | Style { dim: true }
  straight   | " │││─┘┐┤─└┌├─┴┬┼" | Style {}
  awkward    | " ║║║═╝╗╣═╚╔╠═╩╦╬" | Style { color: :red }
  focused    | " ┃┃┃━┛┓┫━┗┏┣━┻┳╋" | Style { color: :yellow, bold: true }
}

// How the grid maps to the frame: the cells for each square, and the cell of its top left corner.
type Scale { across: Int, down: Int, left: Int, top: Int }

fn Scale.shows(self, frame: Frame, rect: Rect) -> Bool {
  @left + rect.left * @across < frame.columns
    and @left + rect.right * @across >= 0
    and @top + rect.top * @down < frame.rows
    and @top + rect.bottom * @down >= 0
}

pub fn draw(edit frame: Frame, plan: Plan, focus: Focus) {
  layout = plan.layout
  scale = choose_scale(frame, plan, focus)
  drawing = layout.block.drawing
  for row in max(scale.top, 0)..min(scale.top + drawing.rows * scale.down + 1, frame.rows) {
    last_column = scale.left + drawing.columns * scale.across
    for column in max(scale.left, 0)..min(last_column + 1, frame.columns) {
      draw_cell(edit frame, layout, focus, scale, column, row)
    }
  }

  for patch in 0..drawing.patches.size {
    if not scale.shows(frame, drawing.patches[patch].rect) { continue }
    draw_name(edit frame, layout, focus, scale, patch)
    draw_arrows(edit frame, plan, scale, patch)
  }

  for piece in layout.pieces {
    :sewn(seam) = piece.kind else continue
    for corner in seam.corners { draw_mark(edit frame, scale, corner, "!") }
  }

  for clash in plan.pressing().clashes { draw_mark(edit frame, scale, clash.point, "✗") }
}

// The block is as large as will fit. If it can't fit with room for each name, the part around the
// focus is shown.
fn choose_scale(frame: Frame, plan: Plan, focus: Focus) -> Scale {
  drawing = plan.layout.block.drawing

  // A terminal's cell is about twice as tall as it's wide.
  var down = max(min((frame.rows - 1) / drawing.rows, (frame.columns - 1) / drawing.columns / 2), 1)
  if drawing.patches.any(patch => patch.rect.height() == 1) { down = max(down, 2) }
  var across = down * 2
  for patch in drawing.patches {
    across = max(across, (patch.name.size + 1).ceil_div(patch.rect.width()))
  }

  center = center_of(plan, focus)
  Scale {
    across,
    down,
    left: origin(frame.columns, drawing.columns * across + 1, center.0 * across / 2),
    top: origin(frame.rows, drawing.rows * down + 1, center.1 * down / 2),
  }
}

// Returns a point on the highlighted seam, or else the middle of the focused piece, in half
// squares.
fn center_of(plan: Plan, focus: Focus) -> (Int, Int) {
  if focus.partner is some(partner) and seam_center(plan, focus.piece, partner) is some(center) {
    return center
  }

  bounds = plan.layout.pieces[focus.partner else focus.piece].bounds
  (bounds.left + bounds.right, bounds.top + bounds.bottom)
}

// A ! on the seam comes first, and best of all is one of its own inside corners. Failing that, a
// straight seam is shown from its middle.
fn seam_center(plan: Plan, piece: PieceId, partner: PieceId) -> (Int, Int)? {
  layout = plan.layout
  if piece == partner { return none }
  points = points_between(layout, piece, partner)
  own = if layout.pieces[piece].parent is some(id) { layout.seam(id).corners } else { [] }
  marked = with_corner_marks(plan, points)
  mark = own.first_where(corner => marked.has(corner)) else marked.keys().first()
  if mark is none and layout.shared_edge(piece, partner) is some(edge) {
    (across, along) = (edge.at * 2, edge.from + edge.to)
    return if edge.axis is :x { (across, along) } else { (along, across) }
  }

  point = try (mark else own.first() else points.keys().first())
  (point.x * 2, point.y * 2)
}

// Returns the ends of each stretch where a patch of one piece touches a patch of the other.
fn points_between(layout: Layout, piece: PieceId, partner: PieceId) -> Set<Point> {
  (drawing, area) = (layout.block.drawing, layout.pieces[partner].bounds)
  var points = Set<Point>()
  for patch in layout.patches(piece) {
    own = drawing.patches[patch].rect
    if Axis.all.any(axis => own.end(axis) < area.start(axis) or area.end(axis) < own.start(axis)) {
      continue
    }

    for neighbor in drawing.neighbors(patch) {
      if not layout.holds(partner, neighbor) { continue }
      other = drawing.patches[neighbor].rect
      points.add(Point { x: max(own.left, other.left), y: max(own.top, other.top) })
      points.add(Point { x: min(own.right, other.right), y: min(own.bottom, other.bottom) })
    }
  }

  points
}

// Returns those of the points that show a !. Where seams clash too, the ✗ takes its place.
fn with_corner_marks(plan: Plan, points: Set<Point>) -> Set<Point> {
  var marked = Set<Point>()
  for piece in plan.layout.pieces {
    :sewn(seam) = piece.kind else continue
    for corner in seam.corners {
      if points.has(corner) { marked.add(corner) }
    }
  }

  for clash in plan.pressing().clashes { _ = marked.swap_remove(clash.point) }
  marked
}

fn origin(room: Int, size: Int, center: Int) -> Int {
  if size <= room { (room - size) / 2 } else { (room / 2 - center).clamp(room - size, 0) }
}

fn draw_cell(edit frame: Frame, layout: Layout, focus: Focus, scale: Scale, column: Int, row: Int) {
  drawing = layout.block.drawing

  // These differ only on a grid line, where they're the squares on either side of it.
  (left, right) =
    ((column - scale.left - 1).floor_div(scale.across), (column - scale.left) / scale.across)
  (above, below) = ((row - scale.top - 1).floor_div(scale.down), (row - scale.top) / scale.down)
  (top_left, top_right) = (drawing.patch_at(left, above), drawing.patch_at(right, above))
  (bottom_left, bottom_right) = (drawing.patch_at(left, below), drawing.patch_at(right, below))
  arms = [
    stroke_between(layout, focus, top_left, top_right),
    stroke_between(layout, focus, bottom_left, bottom_right),
    stroke_between(layout, focus, top_left, bottom_left),
    stroke_between(layout, focus, top_right, bottom_right),
  ]

  strongest = arms.filter_map(arm => arm).sorted_by(arm => Int(arm)).last() else {
    patch = top_left else panic("a cell with no stroke is inside a patch")
    return frame.put(column, row, " ", patch_style(layout.block, patch))
  }

  var mask = 0, style = strongest.style
  for at, arm in arms {
    if arm == strongest { mask += 1 << at }
  }

  is_in_focus =
    [top_left, top_right, bottom_left, bottom_right].any(patch => focus.has(layout, patch))
  if is_in_focus and strongest is :raw_edge | :straight {
    style = Style { color: :cyan, bold: true }
  }

  frame.put(column, row, "{strongest.glyphs.char_list()[mask]}", style)
}

fn Focus.has(self, layout: Layout, patch: Size?) -> Bool {
  found = patch else return false
  layout.holds(@piece, found) or (@partner is some(partner) and layout.holds(partner, found))
}

// A patch is none outside the block.
fn stroke_between(layout: Layout, focus: Focus, one: Size?, other: Size?) -> Stroke? {
  if one == other { return none }
  (some(a), some(b)) = (one, other) else return :raw_edge
  is_between = layout.holds(focus.piece, a) != layout.holds(focus.piece, b)
  if is_between and focus.has(layout, a) and focus.has(layout, b) { return :focused }
  id = layout.seam_between(a, b) else return :raw_edge
  if layout.seam(id).edge is none { :awkward } else { :straight }
}

fn draw_name(edit frame: Frame, layout: Layout, focus: Focus, scale: Scale, index: Size) {
  patch = layout.block.drawing.patches[index]
  column =
    scale.left + ((patch.rect.left + patch.rect.right) * scale.across + 1 - patch.name.size) / 2
  row = scale.top + (patch.rect.top + patch.rect.bottom) * scale.down / 2
  is_in_focus = focus.has(layout, index)
  style = Style { ..patch_style(layout.block, index), bold: is_in_focus, underline: is_in_focus }
  frame.put(column, row, patch.name, style)
}

// Shows the pressing halfway along each seam that's on the patch's right or bottom side.
fn draw_arrows(edit frame: Frame, plan: Plan, scale: Scale, patch: Size) {
  drawing = plan.layout.block.drawing
  own = drawing.patches[patch].rect
  for neighbor in Set.of(drawing.neighbors(patch)) {
    other = drawing.patches[neighbor].rect
    axis = Axis.all.first_where(each => own.end(each) == other.start(each)) else continue
    id = plan.layout.seam_between(patch, neighbor) else continue
    direction = direction_of(axis, plan.layout.holds(plan.pressed_toward(id), patch))
    frame.put(
      scale.left + (max(own.left, other.left) + min(own.right, other.right)) * scale.across / 2,
      scale.top + (max(own.top, other.top) + min(own.bottom, other.bottom)) * scale.down / 2,
      direction.arrow,
      Style { bold: true },
    )
  }
}

pub const mark_style = Style { color: :red, bold: true, reverse: true }

fn draw_mark(edit frame: Frame, scale: Scale, point: Point, mark: Str) {
  frame.put(scale.left + point.x * scale.across, scale.top + point.y * scale.down, mark, mark_style)
}

// From darkest to lightest, for fabrics that weren't given a color.
const palette: List<(u8, u8, u8)> = [
  (39, 64, 107),
  (140, 47, 57),
  (62, 122, 94),
  (150, 111, 170),
  (217, 142, 74),
  (134, 187, 216),
  (233, 205, 120),
  (241, 232, 208),
]

fn patch_style(block: Block, patch: Size) -> Style { fabric_style(block, block.fabric_of(patch)) }

pub fn fabric_style(block: Block, fabric: Size) -> Style {
  spacing = max((palette.size - 1) / max(block.fabrics.size - 1, 1), 1)
  (red, green, blue) = block.fabrics[fabric].color else palette[fabric * spacing % palette.size]
  is_dark = 3 * Int(red) + 6 * Int(green) + Int(blue) < 1400
  ink: Color = if is_dark { :rgb(255, 255, 255) } else { :rgb(0, 0, 0) }
  Style { color: ink, background: :rgb(red, green, blue) }
}
