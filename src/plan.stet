// An outline together with all that follows from it. It's worked out afresh after each change.
import ./block { Block }
import ./layout { Layout }
import ./outline { Outline }

pub type Plan { pub readonly outline: Outline, pub readonly layout: Layout }

pub fn Plan.new(take block: Frozen<Block>, take outline: Outline) -> Plan {
  Plan { layout: Layout.new(block, outline), outline }
}

pub fn Plan.awkward_count(self) -> Size {
  @layout.pieces.count(piece => piece.kind is :sewn(seam) and seam.edge is none)
}
