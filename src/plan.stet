// An outline together with all that follows from it. It's worked out afresh after each change.
import ./block { Block }
import ./geometry { Axis }
import ./layout { Layout, PieceId }
import ./nesting
import ./outline { Outline }
import ./pressing { Pressing }

pub type Plan {
  pub readonly outline: Outline,
  pub readonly layout: Layout,
  pub readonly pressing: Pressing,
  // The loose pieces that can't be put together without an inside corner.
  pub readonly stuck: Set<PieceId>,
}
  claim @layout.is_of(@outline)
  claim @pressing.marks_clashes(@layout) and @pressing.keeps_choices(@layout)

pub fn Plan.new(take block: Frozen<Block>, take outline: Outline) -> Plan {
  claim identical(result.layout.block, block) and result.outline == outline

  layout = Layout.new(block, outline)
  Plan { pressing: Pressing.new(layout), stuck: nesting.stuck_pieces(layout), layout, outline }
}

pub fn Plan.awkward_count(self) -> Size {
  @layout.pieces.count(piece => piece.kind is :sewn(seam) and seam.edge is none)
}

// The part of a unit that its seam is pressed toward.
pub fn Plan.pressed_toward(self, id: PieceId) -> PieceId {
  @layout.seam(id).part(@pressing.side(id))
}

pub table Direction | word: Str | arrow: Str {
  left              | "left"    | "←"
  right             | "right"   | "→"
  up                | "up"      | "↑"
  down              | "down"    | "↓"
}

// Which way a straight seam is pressed, as the block is drawn.
pub fn Plan.direction(self, id: PieceId) -> Direction? {
  edge = try @layout.seam(id).edge
  direction_of(edge.axis, @layout.pieces[@pressed_toward(id)].bounds.start(edge.axis) < edge.at)
}

pub table direction_of(axis: Axis, is_leading: Bool) -> Direction {
  :x | true  => :left
  :x | false => :right
  :y | true  => :up
  :y | false => :down
}
