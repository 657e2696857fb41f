// How a layout's tables agree, both finished and in a draft, and why its lookups are right.
part of layout

spec fn spans<T: Exact>(piece: Piece, all: [T], own: [T]) -> Bool {
  piece.start < piece.end <= all.size and identical(all[piece.start..piece.end], own)
}

// A unit's parts come after it, point back to it, and share out its patches.
spec fn has_its_parts(pieces: [Piece], id: Int) -> Bool {
  if pieces.get(id) is some(piece) and piece.kind is :sewn(seam) {
    id < seam.first < seam.second < pieces.size
      and pieces[seam.first].parent == id
      and pieces[seam.second].parent == id
      and pieces[seam.first].start == piece.start
      and pieces[seam.first].end == pieces[seam.second].start
      and pieces[seam.second].end == piece.end
  }
}

spec fn is_in_its_parent(pieces: [Piece], id: Int) -> Bool {
  pieces.get(id) is some(piece)
    and piece.parent is some(parent)
    and parent < id
    and pieces[parent].kind is :sewn(seam)
    and (seam.first == id or seam.second == id)
}

// `index` leads from each patch in `order` to the only piece that it is.
spec fn is_index(index: [PieceId], pieces: [Piece], units: [Unit], order: [Size]) -> Bool {
  (every at, patch in order {
    patch < index.size
      and index[patch] < pieces.size
      and pieces[index[patch]].start == at
      and index[patch] < units.size
      and units[index[patch]] == :patch(patch)
  })
    and every id, unit in units {
      if unit is :patch(patch) {
        order.has(patch) and patch < index.size and index[patch] == id
      }
    }
}

spec fn Draft.is_in_step(self) -> Bool {
  @units.size == @pieces.size
    and @rects.size == @patch_order.size
    and is_index(@piece_by_patch, @pieces, @units, @patch_order)
}

spec fn Draft.is_finished(self, id: Int, drawn: [Patch]) -> Bool {
  0 <= id < @pieces.size
    and id < @units.size
    and has_its_parts(@pieces, id)
    and stands_for(@pieces[id], @units[id], @units)
    and is_as_drawn(@pieces[id], @units[id], drawn)
    and spans(@pieces[id], @patch_order, patches_in(@units[id]))
    and spans(@pieces[id], @rects, rects_in(@units[id], drawn))
}

spec fn Draft.extends(self, earlier: Draft) -> Bool {
  earlier.pieces.is_prefix_of(@pieces)
    and earlier.units.is_prefix_of(@units)
    and earlier.patch_order.is_prefix_of(@patch_order)
    and earlier.rects.is_prefix_of(@rects)
    and earlier.piece_by_patch.size == @piece_by_patch.size
}

proof fn has_by_position(layout: Layout, id: Size, patch: Size) {
  claim layout.has(id, patch)
    == (id < layout.pieces.size
      and patch < layout.piece_by_patch.size
      and layout.pieces[id].start
        <= layout.pieces[layout.piece_by_patch[patch]].start
        < layout.pieces[id].end)
}

// Goes out from a piece through the units that hold it, and returns the first that has the patch.
spec fn Layout.first_with(self, id: Size, patch: Size) -> Size? {
  decreases id

  if @has(id, patch) { return id }
  if id < @pieces.size and @pieces[id].parent is some(parent) and parent < id {
    @first_with(parent, patch)
  } else {
    none
  }
}

// A unit has the patches of its two parts, and no patch is in both.
proof fn Layout.parts_share_out(self, id: Size, patch: Size) {
  claim if id < @pieces.size and @pieces[id].kind is :sewn(seam) {
    @has(id, patch) == (@has(seam.first, patch) or @has(seam.second, patch))
      and not (@has(seam.first, patch) and @has(seam.second, patch))
  }

  if id < @pieces.size and @pieces[id].kind is :sewn(seam) {
    has_by_position(self, seam.first, patch)
  }
}

// The way out from `a` goes through each piece that has `a` but not `b`.
proof fn climbs_through(layout: Layout, id: Size, a: Size, b: Size) {
  require layout.has(id, a) and not layout.has(id, b)
  decreases layout.pieces.size - id
  claim a < layout.piece_by_patch.size
    and layout.first_with(layout.piece_by_patch[a], b) == layout.first_with(id, b)

  if layout.pieces[id].kind is :sewn(seam) {
    climbs_through(layout, if layout.has(seam.first, a) { seam.first } else { seam.second }, a, b)
  }
}

proof fn climbs_to_seam(layout: Layout, id: Size, side: Side, a: Size, b: Size) {
  require layout.joins(id, side, a, b)
  claim a != b
    and a < layout.piece_by_patch.size
    and layout.first_with(layout.piece_by_patch[a], b) == id

  layout.parts_share_out(id, b)
  if layout.pieces[id].kind is :sewn(seam) { climbs_through(layout, seam.part(side), a, b) }
}

proof fn has_its_rect(unit: Unit, drawn: [Patch], patch: Size) {
  require patches_in(unit).has(patch) and patch < drawn.size
  claim rects_in(unit, drawn).has(drawn[patch].rect)
}

// If the seam is straight, its edge runs between these patches, and the bounds of the part that has
// `a` show which of them comes first.
pub spec fn Layout.edge_parts(self, id: Size, side: Side, a: Size, b: Size) -> Bool {
  drawn = @block.drawing.patches
  if id < @pieces.size and @pieces[id].kind is :sewn(seam) and seam.edge is some(edge) {
    (before, after) = if @pieces[seam.part(side)].bounds.start(edge.axis) < edge.at {
      (a, b)
    } else {
      (b, a)
    }

    a < drawn.size
      and b < drawn.size
      and drawn[before].rect.end(edge.axis) <= edge.at <= drawn[after].rect.start(edge.axis)
  }
}

pub proof fn Layout.straight_seam_parts(self, id: Size, side: Side, a: Size, b: Size) {
  require @joins(id, side, a, b)
  claim @edge_parts(id, side, a, b)

  drawn = @block.drawing.patches
  if @pieces[id].kind is :sewn(seam) and seam.edge is some(edge) {
    (own, other) = (seam.part(side), seam.part(side.other()))
    has_by_position(self, own, a)
    has_by_position(self, other, b)
    has_its_rect(@units[own], drawn, a)
    has_its_rect(@units[other], drawn, b)
    straight.edge_lies_between(
      rects_in(@units[seam.first], drawn),
      rects_in(@units[seam.second], drawn),
      edge,
    )
  }
}
