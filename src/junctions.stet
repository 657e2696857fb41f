// Finds where the seams of one block meet those of the next.
//
// No other seams of the top can clash. A strip has no seams of its own to meet a block's, and the
// seams that join blocks into rows are pressed opposite by rule.
import ./geometry { Axis }
import ./layout { Layout, PieceId }
import ./pressing { SeamEnd, seam_end }
import ./quilt { Quilt }

// A seam in one of the quilt's blocks. It leads to the left, or upward, once the block is turned.
pub data BlockEnd { block: Size, end: SeamEnd }

// Two seams that run into each other, `along` squares from the start of the edge between their
// blocks. `other` is in the next block on this axis.
pub data Junction { axis: Axis, along: Size, one: BlockEnd, other: BlockEnd }

pub fn Junction.has(self, seam: PieceId) -> Bool {
  @one.end.seam == seam or @other.end.seam == seam
}

// Which edge of a block: its left or top, or its right or bottom.
type End = near | far

// Two blocks touch, and each has a seam that comes to their shared edge at the same point.
pub spec fn is_junction(layout: Layout, quilt: Quilt, junction: Junction) -> Bool {
  Junction { axis, along, one, other } = junction
  drawing = layout.block.drawing
  (depth, length) = if axis is :x {
    (drawing.columns, drawing.rows)
  } else {
    (drawing.rows, drawing.columns)
  }

  quilt.sashing is none
    and one.block < quilt.across * quilt.down
    and quilt.is_next(one.block, axis, other.block)
    and 0 < along < length
    and one.parts_squares(layout, quilt, axis, depth - 1, along)
    and other.parts_squares(layout, quilt, axis, 0, along)
}

// The seam runs between the squares before and after `along`, in this column or row of its block.
spec fn BlockEnd.parts_squares(
  self,
  layout: Layout,
  quilt: Quilt,
  axis: Axis,
  at: Int,
  along: Int,
) -> Bool {
  (drawing, turns) = (layout.block.drawing, quilt.turns_of(@block))
  (before, after) = match axis {
    :x => (drawing.turned_owner(turns, at, along - 1), drawing.turned_owner(turns, at, along))
    :y => (drawing.turned_owner(turns, along - 1, at), drawing.turned_owner(turns, along, at))
  }

  @end.joins(layout, before, after)
}

pub fn find(layout: Layout, quilt: Quilt) -> List<Junction> {
  claim every junction: Junction { result.has(junction) == is_junction(layout, quilt, junction) }

  var found = List<Junction>()
  if quilt.sashing is not none { return found }
  for block in 0..quilt.block_count() {
    invariant every junction: Junction {
      found.has(junction) == (is_junction(layout, quilt, junction) and junction.one.block < block)
    }

    found.append(along_edge(layout, quilt, block, :x))
    found.append(along_edge(layout, quilt, block, :y))
  }

  found
}

// Returns those on the block's right edge, or its bottom one.
fn along_edge(layout: Layout, quilt: Quilt, block: Size, axis: Axis) -> List<Junction> {
  proved require quilt.sashing is none and block < quilt.across * quilt.down
  claim every junction: Junction {
    result.has(junction)
      == (is_junction(layout, quilt, junction)
        and junction.one.block == block
        and junction.axis == axis)
  }

  var found = List<Junction>()
  next = quilt.next_block(block, axis) else return found
  for along in 1..layout.block.drawing.bounds().end(axis.other()) {
    invariant every junction: Junction {
      found.has(junction)
        == (is_junction(layout, quilt, junction)
          and junction.one.block == block
          and junction.axis == axis
          and junction.along < along)
    }

    (one_before, one_after) = edge_patches(layout, quilt, block, axis, :far, along)
    (other_before, other_after) = edge_patches(layout, quilt, next, axis, :near, along)
    one = seam_end(layout, one_before, one_after) else continue
    other = seam_end(layout, other_before, other_after) else continue
    found.push(Junction {
      axis,
      along,
      one: BlockEnd { block, end: one },
      other: BlockEnd { block: next, end: other },
    })
  }

  found
}

// Returns the patches before and after a point on the edge of a block, as it lies in the quilt.
fn edge_patches(
  layout: Layout,
  quilt: Quilt,
  block: Size,
  axis: Axis,
  end: End,
  along: Size,
) -> (Size, Size) {
  (drawing, turns) = (layout.block.drawing, quilt.turns_of(block))
  at = if end is :near { 0 } else { drawing.bounds().end(axis) - 1 }
  match axis {
    :x => (drawing.turned_patch(turns, at, along - 1), drawing.turned_patch(turns, at, along))
    :y => (drawing.turned_patch(turns, along - 1, at), drawing.turned_patch(turns, along, at))
  }
}

// Returns the four patches there, clockwise from the top left.
pub fn Junction.patches_around(self, layout: Layout, quilt: Quilt) -> [Size; 4] {
  (a, b) = edge_patches(layout, quilt, @one.block, @axis, :far, @along)
  (c, d) = edge_patches(layout, quilt, @other.block, @axis, :near, @along)
  if @axis is :x { [a, c, d, b] } else { [a, b, d, c] }
}
