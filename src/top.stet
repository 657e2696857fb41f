// The pressing of each block in the quilt top, and where seams clash. With no quilt set, the top is
// just the one block.
import ./junctions { BlockEnd, Junction }
import ./layout { Layout, PieceId }
import ./pressing { Pressing }
import ./top_pressing

pub type Top {
  // The different ways that blocks are pressed, as the block is drawn. The first is the top left's.
  pub readonly ways: List<Pressing>,
  // For each block, a position in `ways`.
  pub readonly way_of: List<Size>,
  pub readonly junctions: List<Junction>,
  // The junctions whose seams are pressed the same way. `ways` has the clashes inside the blocks.
  pub readonly clashes: List<Junction>,
}

pub fn Top.new(layout: Layout) -> Top {
  own = Pressing.new(layout)
  quilt = layout.block.quilt
    else return Top { ways: [own], way_of: [0], junctions: [], clashes: [] }
  found = junctions.find(layout, quilt)
  proposal = top_pressing.propose(layout, own, quilt.block_count(), found)
  (ways, way_of) = (proposal.ways.map(toward => own.redone(layout, toward)), proposal.way_of)
  clashes = found.filter(each => leads(ways, way_of, each.one) == leads(ways, way_of, each.other))
  Top { ways, way_of, junctions: found, clashes }
}

fn leads(ways: [Pressing], way_of: [Size], at: BlockEnd) -> Bool {
  at.end.leads(ways[way_of[at.block]].toward)
}

pub fn Top.clash_total(self) -> Int { @way_of.sum(way => @ways[way].clashes.size) + @clashes.size }

// How many of the top's clashes this seam is in, in any block.
pub fn Top.clash_count(self, seam: PieceId) -> Int {
  @way_of.sum(way => @ways[way].clash_count(seam)) + @clashes.count(clash => clash.has(seam))
}
