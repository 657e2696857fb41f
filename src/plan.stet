// An outline together with all that follows from it. It's worked out afresh after each change.
import ./block { Block }
import ./geometry { Axis, Rect }
import ./layout { Layout, PieceId }
import ./nesting
import ./outline { Outline, Side }
import ./pressing { Meeting, Pressing }
import ./top { Top }

pub type Plan {
  pub readonly outline: Outline,
  pub readonly layout: Layout,
  pub readonly top: Top,
  // The loose pieces that can't be put together without an inside corner.
  pub readonly stuck: Set<PieceId>,
}
  claim @layout.is_of(@outline)
  claim @top.presses_blocks(@layout) and @top.marks_junctions(@layout)
  claim @top.presses_outward(@layout)

pub fn Plan.new(take block: Frozen<Block>, take outline: Outline) -> Plan {
  claim identical(result.layout.block, block) and result.outline == outline

  layout = Layout.new(block, outline)
  Plan { top: Top.new(layout), stuck: nesting.stuck_pieces(layout), layout, outline }
}

// The top left block's pressing, which is the one that the outline shows.
pub fn Plan.pressing(self) -> read Pressing { @top.ways[0] }

pub fn Plan.awkward_count(self) -> Size {
  @layout.pieces.count(piece => piece.kind is :sewn(seam) and seam.edge is none)
}

// The part of a unit that its seam is pressed toward.
pub fn Plan.pressed_toward(self, id: PieceId, way: Size = 0) -> PieceId {
  claim @layout.pieces[id].kind is :sewn(seam)
    and result == if @top.ways[way].toward[id] == :first { seam.first } else { seam.second }

  @layout.seam(id).part(@top.ways[way].side(id))
}

pub table Direction | word: Str | arrow: Str {
  left              | "left"    | "←"
  right             | "right"   | "→"
  up                | "up"      | "↑"
  down              | "down"    | "↓"
}

// Whether all of `to` lies this way from all of `from`.
spec fn Direction.leads(self, from: Rect, to: Rect) -> Bool {
  match self {
    :left => to.right <= from.left
    :right => to.left >= from.right
    :up => to.bottom <= from.top
    :down => to.top >= from.bottom
  }
}

// Which way a straight seam is pressed, as the block is drawn.
pub fn Plan.direction(self, id: PieceId, way: Size = 0) -> Direction? {
  claim @layout.pieces[id].kind is :sewn(seam) and (result is none) == (seam.edge is none)

  // It leads to each patch that the seam is pressed toward, from each on the other side.
  claim if result is some(direction) and @top.ways[way].toward[id] is some(side) {
    every toward, to in @layout.block.drawing.patches {
      every away, from in @layout.block.drawing.patches {
        if @layout.joins(id, side, toward, away) { direction.leads(from.rect, to.rect) }
      }
    }
  }

  prove every side: Side, toward: Size, away: Size {
    if @layout.joins(id, side, toward, away) { @layout.edge_parts(id, side, toward, away) }
  } by {
    @layout.straight_seam_parts(id, side, toward, away)
  }

  edge = try @layout.seam(id).edge
  direction_of(
    edge.axis,
    @layout.pieces[@pressed_toward(id, way)].bounds.start(edge.axis) < edge.at,
  )
}

pub table direction_of(axis: Axis, is_leading: Bool) -> Direction {
  :x | true  => :left
  :x | false => :right
  :y | true  => :up
  :y | false => :down
}

// The quilter is never told to press two meeting seams the same way, unless they're marked.
pub proof fn same_direction_is_marked(plan: Plan, way: Size, meeting: Meeting) {
  require pressing.is_meeting(plan.layout, meeting)
  claim if plan.direction(meeting.one.seam, way) returns some(one)
      and plan.direction(meeting.other.seam, way) returns some(other) {
    (one == other) == plan.top.ways[way].clashes.has(meeting)
  }
}
