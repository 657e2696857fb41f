// An outline laid on its block: where each unit lies, and what kind of seam joins it.
part proofs/layout

import ./block { Block }
import ./drawing { Patch }
import ./geometry { Point, Rect }
import ./outline { Outline, Place, Side, Unit, patches_in, times_used, total_uses }
import ./straight { Edge }

// A position in `Layout.pieces`.
pub type PieceId = Size

pub data Seam {
  first: PieceId,
  second: PieceId,
  // The complete edge that the two share. A seam is straight just when it has one.
  edge: Edge?,
  // The inside corners that the seam turns, or leaves at its ends.
  corners: List<Point> = [],
  // The side that the quilter has chosen to press it to.
  chosen: Side?,
}

pub fn Seam.part(self, side: Side) -> PieceId {
  if side is :first { @first } else { @second }
}

pub type Kind = patch(Size) | sewn(Seam)

// A patch or a unit. It has the patches from `start` up to `end`, in the outline's order.
pub data Piece { kind: Kind, parent: PieceId?, depth: Size, bounds: Rect, start: Size, end: Size }

pub type Layout {
  pub readonly block: Frozen<Block>,
  // In the order of the outline's rows, so a unit comes just before its parts.
  pub readonly pieces: List<Piece>,
  pub readonly loose: List<PieceId>,
  // The outline's unit that each piece stands for.
  pub readonly units: ProofOnly<List<Unit>>,
  patch_order: List<Size>,
  rects: List<Rect>,
  piece_by_patch: List<PieceId>,
}
  // Each piece is true to the outline and the drawing.
  claim @units.size == @pieces.size
  claim every id, piece in @pieces { stands_for(piece, @units[id], @units) }
  claim every id, piece in @pieces { is_as_drawn(piece, @units[id], @block.drawing.patches) }
  // The ranges, links and index that make lookups quick agree with that.
  claim every id, piece in @pieces { spans(piece, @patch_order, patches_in(@units[id])) }
  claim every id, piece in @pieces {
    spans(piece, @rects, rects_in(@units[id], @block.drawing.patches))
  }
  claim every id in 0..@pieces.size { has_its_parts(@pieces, id) }
  claim every id in 0..@pieces.size {
    is_in_its_parent(@pieces, id) or (@pieces[id].parent is none and @loose.has(id))
  }
  claim @piece_by_patch.size == @block.drawing.patches.size
  claim every patch in 0..@piece_by_patch.size { @patch_order.has(patch) }
  claim is_index(@piece_by_patch, @pieces, @units, @patch_order)

// The piece has the unit's patch, or else its two parts and the side that the quilter chose.
spec fn stands_for(piece: Piece, unit: Unit, units: [Unit]) -> Bool {
  match unit {
    :patch(patch) => piece.kind is :patch(own) and own == patch
    :sewn(first, second, chosen) => piece.kind is :sewn(seam)
      and seam.first < units.size
      and units[seam.first] == first
      and seam.second < units.size
      and units[seam.second] == second
      and seam.chosen == chosen
  }
}

pub spec fn rects_in(unit: Unit, drawn: [Patch]) -> [Rect] {
  match unit {
    :patch(patch) => if patch < drawn.size { [drawn[patch].rect] } else { [] }
    :sewn(first, second, _) => rects_in(first, drawn) + rects_in(second, drawn)
  }
}

// The piece is the size that its patches are drawn, and its seam is called straight just when the
// patches of its two parts share a complete edge.
spec fn is_as_drawn(piece: Piece, unit: Unit, drawn: [Patch]) -> Bool {
  geometry.is_bounds(piece.bounds, rects_in(unit, drawn))
    and if piece.kind is :sewn(seam) and unit is :sewn(first, second, _) {
      straight.is_shared_edge(rects_in(first, drawn), rects_in(second, drawn), seam.edge)
    }
}

pub spec fn Layout.is_of(self, outline: Outline) -> Bool {
  @loose.size == outline.loose.size
    and every at, id in @loose { id < @units.size and @units[id] == outline.loose[at] }
}

// Whether the outline has this patch in the piece.
pub spec fn Layout.has(self, id: Int, patch: Size) -> Bool {
  0 <= id < @units.size and patches_in(@units[id]).has(patch)
}

// Whether the unit has the patch `a` on this side of its seam, and `b` on the other.
pub spec fn Layout.joins(self, id: Int, side: Side, a: Size, b: Size) -> Bool {
  0 <= id < @pieces.size and @pieces[id].kind is :sewn(seam) and match side {
    :first => @has(seam.first, a) and @has(seam.second, b)
    :second => @has(seam.second, a) and @has(seam.first, b)
  }
}

// A layout that's being built, and so doesn't meet its claims yet.
type Draft {
  pieces: List<Piece> = [],
  units: ProofOnly<List<Unit>> = proof_only([]),
  patch_order: List<Size> = [],
  rects: List<Rect> = [],
  piece_by_patch: List<PieceId>,
}

pub fn Layout.new(take block: Frozen<Block>, outline: Outline) -> Layout {
  require outline.patch_count == block.drawing.patches.size
  claim identical(result.block, block) and result.is_of(outline)

  var draft = Draft { piece_by_patch: List.filled(outline.patch_count, 0) }, loose = List<PieceId>()
  for done, unit in outline.loose {
    invariant draft.is_in_step() and loose.size == done
    invariant every patch: Size {
      draft.patch_order.count_of(patch) == total_uses(outline.loose[..done], patch)
    }

    // Between loose units, no piece is still waiting for its parts.
    invariant every id in 0..draft.pieces.size { draft.is_finished(id, block.drawing.patches) }

    loose.push(draft.add(block.drawing.patches, unit, none, 0))
  }

  Draft { pieces, units, patch_order, rects, piece_by_patch } = take draft
  var layout = Layout { block, pieces, loose, units, patch_order, rects, piece_by_patch }
  for y in 1..layout.block.drawing.rows {
    for x in 1..layout.block.drawing.columns { layout.note_corners(Point { x, y }) }
  }

  layout
}

fn Draft.add(edit self, drawn: [Patch], unit: Unit, parent: PieceId?, depth: Size) -> PieceId {
  proved require @is_in_step()
  proved require every each: Size { @patch_order.count_of(each) + times_used(unit, each) <= 1 }
  claim @patch_order == old @patch_order + patches_in(unit)
  claim @is_in_step() and @extends(old self)
  claim result == old @pieces.size and result < @pieces.size and @units[result] == unit
  claim @pieces[result].start == old @rects.size and @pieces[result].end == @rects.size
  claim every added in result..@pieces.size { @is_finished(added, drawn) }
  claim @pieces[result].parent == parent
  claim every added in result + 1..@pieces.size { is_in_its_parent(@pieces, added) }

  (id, start) = (@pieces.size, @rects.size)

  // A unit holds its place as its first patch until its parts have been added.
  patch = unit.first_patch()
  rect = drawn[patch].rect
  @pieces.push(Piece { kind: :patch(patch), parent, depth, bounds: rect, start, end: start + 1 })
  @units = proof_only(@units + [unit])
  match unit {
    :patch(_) => {
      @patch_order.push(patch)
      @rects.push(rect)
      @piece_by_patch[patch] = id
    }
    :sewn(first_unit, second_unit, chosen) => {
      first = @add(drawn, first_unit, id, depth + 1)
      middle = @rects.size
      second = @add(drawn, second_unit, id, depth + 1)
      prove every added in first..@pieces.size { @is_finished(added, drawn) }
      prove @is_finished(first, drawn) and @is_finished(second, drawn)
      proof geometry.union_is_bounds(
        @pieces[first].bounds,
        rects_in(first_unit, drawn),
        @pieces[second].bounds,
        rects_in(second_unit, drawn),
      )
      edge = straight.shared_edge(@rects[start..middle], @rects[middle..])
      @pieces[id].kind = :sewn(Seam { first, second, edge, chosen })
      @pieces[id].bounds = @pieces[first].bounds.union(@pieces[second].bounds)
      @pieces[id].end = @rects.size
      prove @is_finished(id, drawn)
    }
  }

  id
}

// A piece has an inside corner where it covers three of the four squares around a point.
fn Layout.note_corners(edit self, point: Point) {
  around = @patches_around(point)
  for at in 0..4 {
    id = @seam_between(around[at], around[(at + 1) % 4]) else continue
    seam = @seam(id)
    parts = [id, seam.first, seam.second]
    is_corner = parts.any(part => around.count(patch => @holds(part, patch)) == 3)
    if is_corner and edit @pieces[id].kind is :sewn(found) { found.corners.push_unique(point) }
  }
}

// Returns the patches at a point inside the block, clockwise from its top left.
pub fn Layout.patches_around(self, point: Point) -> [Size; 4] {
  (x, y) = (point.x, point.y)
  drawing = @block.drawing
  [
    drawing.patch_on(x - 1, y - 1),
    drawing.patch_on(x, y - 1),
    drawing.patch_on(x, y),
    drawing.patch_on(x - 1, y),
  ]
}

pub fn Layout.seam(self, id: PieceId) -> read Seam {
  :sewn(seam) = @pieces[id].kind else panic("a patch has no seam")
  seam
}

pub fn Layout.patches(self, id: PieceId) -> [Size] {
  claim result == patches_in(@units[id])

  @patch_order[@pieces[id].start..@pieces[id].end]
}

pub fn Layout.rects_of(self, id: PieceId) -> [Rect] { @rects[@pieces[id].start..@pieces[id].end] }

pub fn Layout.piece_of(self, patch: Size) -> PieceId { @piece_by_patch[patch] }

pub fn Layout.holds(self, id: PieceId, patch: Size) -> Bool {
  claim result == @has(id, patch)

  proof has_by_position(self, id, patch)
  @pieces[id].start <= @pieces[@piece_by_patch[patch]].start < @pieces[id].end
}

// Which side of a unit's seam one of its patches is on.
pub fn Layout.side_of(self, id: PieceId, patch: Size) -> Side {
  if @holds(@seam(id).first, patch) { :first } else { :second }
}

// Returns the unit whose seam brings two different patches together, if they're in one unit yet.
pub fn Layout.seam_between(self, a: Size, b: Size) -> PieceId? {
  claim if result is some(found) { @joins(found, :first, a, b) or @joins(found, :second, a, b) }
  claim every unit: Size, side: Side {
    if @joins(unit, side, a, b) { result == unit }
  }

  prove every unit: Size, side: Side {
    if @joins(unit, side, a, b) {
      a != b and a < @piece_by_patch.size and @first_with(@piece_by_patch[a], b) == unit
    }
  } by {
    climbs_to_seam(self, unit, side, a, b)
  }

  if a == b { return none }
  var id = @piece_by_patch[a]
  while not @holds(id, b) {
    invariant @has(id, a) and @first_with(id, b) == @first_with(@piece_by_patch[a], b)
    invariant if @has(id, b) { @joins(id, :first, a, b) or @joins(id, :second, a, b) }

    id = try @pieces[id].parent
  }

  id
}

pub fn Layout.shared_edge(self, a: PieceId, b: PieceId) -> Edge? {
  claim straight.is_shared_edge(
    rects_in(@units[a], @block.drawing.patches),
    rects_in(@units[b], @block.drawing.patches),
    result,
  )

  straight.shared_edge(@rects_of(a), @rects_of(b))
}

// Meeting at a corner doesn't count.
pub fn Layout.are_touching(self, a: PieceId, b: PieceId) -> Bool {
  @patches(a).any(patch => @block.drawing.neighbors(patch).any(other => @holds(b, other)))
}

pub fn Layout.place_of(self, piece: PieceId) -> Place {
  var id = piece, path = List<Side>()
  while @pieces[id].parent is some(parent) {
    path.push(if @seam(parent).first == id { :first } else { :second })
    id = parent
  }

  Place { loose: @loose.partition_point(other => other < id), path: path.reversed() }
}

// A short name for a piece, made of its patches' names.
pub fn Layout.name_of(self, id: PieceId) -> Text {
  patches = @patches(id)
  all = @block.drawing.patches
  if patches.size <= 3 { return patches.map(patch => all[patch].name).join("+") }
  "{all[patches[0]].name}…{all[patches[patches.size - 1]].name}"
}

// What a quilter would call the piece.
pub fn Layout.noun(self, id: PieceId) -> Text {
  rects = @rects_of(id)
  bounds = @pieces[id].bounds
  is_strip = rects.all(rect => rect.height() == bounds.height())
    or rects.all(rect => rect.width() == bounds.width())
  match rects.size {
    1 => "patch"
    count if count == @rects.size => "block"
    2 => "pair"
    count if is_strip => "strip of {count}"
    count => "unit of {count}"
  }
}
