// An outline laid on its block: where each unit lies, and what kind of seam joins it.
import ./block { Block }
import ./geometry { Point, Rect }
import ./outline { Outline, Place, Side, Unit }
import ./straight { Edge }

// A position in `Layout.pieces`.
pub type PieceId = Size

pub data Seam {
  first: PieceId,
  second: PieceId,
  // The complete edge that the two share. A seam is straight just when it has one.
  edge: Edge?,
  // The inside corners that the seam turns, or leaves at its ends.
  corners: List<Point> = [],
  // The side that the quilter has chosen to press it to.
  chosen: Side?,
}

pub fn Seam.part(self, side: Side) -> PieceId {
  if side is :first { @first } else { @second }
}

pub type Kind = patch(Size) | sewn(Seam)

// A patch or a unit. It has the patches from `start` up to `end`, in the outline's order.
pub data Piece { kind: Kind, parent: PieceId?, depth: Size, bounds: Rect, start: Size, end: Size }

pub type Layout {
  pub readonly block: Frozen<Block>,
  // In the order of the outline's rows, so a unit comes just before its parts.
  pub readonly pieces: List<Piece> = [],
  pub readonly loose: List<PieceId> = [],
  patch_order: List<Size> = [],
  rects: List<Rect> = [],
  piece_by_patch: List<PieceId>,
}

pub fn Layout.new(take block: Frozen<Block>, outline: Outline) -> Layout {
  require outline.patch_count == block.drawing.patches.size

  var layout = Layout { block, piece_by_patch: List.filled(outline.patch_count, 0) }
  for unit in outline.loose {
    id = layout.add(unit, none, 0)
    layout.loose.push(id)
  }

  for y in 1..layout.block.drawing.rows {
    for x in 1..layout.block.drawing.columns { layout.note_corners(Point { x, y }) }
  }

  layout
}

fn Layout.add(edit self, unit: Unit, parent: PieceId?, depth: Size) -> PieceId {
  (id, start) = (@pieces.size, @rects.size)

  // A unit holds its place as its first patch until its parts have been added.
  patch = unit.first_patch()
  rect = @block.drawing.patches[patch].rect
  @pieces.push(Piece { kind: :patch(patch), parent, depth, bounds: rect, start, end: start + 1 })
  match unit {
    :patch(_) => {
      @patch_order.push(patch)
      @rects.push(rect)
      @piece_by_patch[patch] = id
    }
    :sewn(first_unit, second_unit, chosen) => {
      first = @add(first_unit, id, depth + 1)
      second = @add(second_unit, id, depth + 1)
      @pieces[id].kind = :sewn(Seam { first, second, edge: @shared_edge(first, second), chosen })
      @pieces[id].bounds = @pieces[first].bounds.union(@pieces[second].bounds)
      @pieces[id].end = @rects.size
    }
  }

  id
}

// A piece has an inside corner where it covers three of the four squares around a point.
fn Layout.note_corners(edit self, point: Point) {
  around = @patches_around(point)
  for at in 0..4 {
    id = @seam_between(around[at], around[(at + 1) % 4]) else continue
    seam = @seam(id)
    parts = [id, seam.first, seam.second]
    is_corner = parts.any(part => around.count(patch => @holds(part, patch)) == 3)
    if is_corner and edit @pieces[id].kind is :sewn(found) { found.corners.push_unique(point) }
  }
}

// Returns the patches at a point inside the block, clockwise from its top left.
pub fn Layout.patches_around(self, point: Point) -> [Size; 4] {
  (x, y) = (point.x, point.y)
  drawing = @block.drawing
  [
    drawing.patch_on(x - 1, y - 1),
    drawing.patch_on(x, y - 1),
    drawing.patch_on(x, y),
    drawing.patch_on(x - 1, y),
  ]
}

pub fn Layout.seam(self, id: PieceId) -> read Seam {
  :sewn(seam) = @pieces[id].kind else panic("a patch has no seam")
  seam
}

pub fn Layout.patches(self, id: PieceId) -> [Size] {
  @patch_order[@pieces[id].start..@pieces[id].end]
}

pub fn Layout.rects_of(self, id: PieceId) -> [Rect] { @rects[@pieces[id].start..@pieces[id].end] }

pub fn Layout.piece_of(self, patch: Size) -> PieceId { @piece_by_patch[patch] }

pub fn Layout.holds(self, id: PieceId, patch: Size) -> Bool {
  @pieces[id].start <= @pieces[@piece_by_patch[patch]].start < @pieces[id].end
}

// Which side of a unit's seam one of its patches is on.
pub fn Layout.side_of(self, id: PieceId, patch: Size) -> Side {
  if @holds(@seam(id).first, patch) { :first } else { :second }
}

// Returns the unit whose seam brings two different patches together, if they're in one unit yet.
pub fn Layout.seam_between(self, a: Size, b: Size) -> PieceId? {
  if a == b { return none }
  var id = @piece_by_patch[a]
  while not @holds(id, b) { id = try @pieces[id].parent }
  id
}

pub fn Layout.shared_edge(self, a: PieceId, b: PieceId) -> Edge? {
  straight.shared_edge(@rects_of(a), @rects_of(b))
}

// Meeting at a corner doesn't count.
pub fn Layout.are_touching(self, a: PieceId, b: PieceId) -> Bool {
  @patches(a).any(patch => @block.drawing.neighbors(patch).any(other => @holds(b, other)))
}

pub fn Layout.place_of(self, piece: PieceId) -> Place {
  var id = piece, path = List<Side>()
  while @pieces[id].parent is some(parent) {
    path.push(if @seam(parent).first == id { :first } else { :second })
    id = parent
  }

  Place { loose: @loose.partition_point(other => other < id), path: path.reversed() }
}

// A short name for a piece, made of its patches' names.
pub fn Layout.name_of(self, id: PieceId) -> Text {
  patches = @patches(id)
  all = @block.drawing.patches
  if patches.size <= 3 { return patches.map(patch => all[patch].name).join("+") }
  "{all[patches[0]].name}…{all[patches[patches.size - 1]].name}"
}

// What a quilter would call the piece.
pub fn Layout.noun(self, id: PieceId) -> Text {
  rects = @rects_of(id)
  bounds = @pieces[id].bounds
  is_strip = rects.all(rect => rect.height() == bounds.height())
    or rects.all(rect => rect.width() == bounds.width())
  match rects.size {
    1 => "patch"
    count if count == @rects.size => "block"
    2 => "pair"
    count if is_strip => "strip of {count}"
    count => "unit of {count}"
  }
}
