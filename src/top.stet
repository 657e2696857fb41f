// The pressing of each block in the quilt top, and where seams clash. With no quilt set, the top is
// just the one block.
import ./junctions { BlockEnd, Junction }
import ./layout { Layout, PieceId }
import ./pressing { Meeting, Pressing }
import ./top_pressing

pub type Top {
  // The different ways that blocks are pressed, as the block is drawn. The first is the top left's.
  pub readonly ways: List<Pressing>,
  // For each block, a position in `ways`.
  pub readonly way_of: List<Size>,
  pub readonly junctions: List<Junction>,
  // The junctions whose seams are pressed the same way. `ways` has the clashes inside the blocks.
  pub readonly clashes: List<Junction>,
}

// Each block of the quilt has a pressing, which keeps the quilter's choices and marks its clashes.
pub spec fn Top.presses_blocks(self, layout: Layout) -> Bool {
  @way_of.size == (if layout.block.quilt is some(quilt) { quilt.across * quilt.down } else { 1 })
    and (every way in @way_of { way < @ways.size })
    and every way in @ways { way.marks_clashes(layout) and way.keeps_choices(layout) }
}

// Every meeting between blocks is marked just when its seams are pressed the same way.
pub spec fn Top.marks_junctions(self, layout: Layout) -> Bool {
  every junction: Junction {
    @clashes.has(junction)
      == (layout.block.quilt is some(quilt)
        and junctions.is_junction(layout, quilt, junction)
        and @goes_to_leading(junction.one) == @goes_to_leading(junction.other))
  }
}

spec fn Top.goes_to_leading(self, at: BlockEnd) -> Bool {
  @way_of.get(at.block) is some(way)
    and @ways.get(way) is some(pressed)
    and at.end.goes_to_leading(pressed.toward)
}

// With `press: outward`, a seam that meets no other anywhere in the top goes outward in every
// block.
pub spec fn Top.presses_outward(self, layout: Layout) -> Bool {
  if layout.block.press is :outward {
    every way in @ways {
      every id in 0..layout.pieces.size {
        if meets_no_other(layout, id) { pressing.goes_outward(layout, way.toward, id) }
      }
    }
  }
}

spec fn meets_no_other(layout: Layout, seam: Int) -> Bool {
  (every meeting: Meeting {
    if pressing.is_meeting(layout, meeting) {
      meeting.one.seam != seam and meeting.other.seam != seam
    }
  })
    and every junction: Junction {
      if layout.block.quilt is some(quilt) and junctions.is_junction(layout, quilt, junction) {
        junction.one.end.seam != seam and junction.other.end.seam != seam
      }
    }
}

pub fn Top.new(layout: Layout) -> Top {
  claim result.presses_blocks(layout) and result.marks_junctions(layout)
  claim result.presses_outward(layout)

  own = Pressing.new(layout)
  (blocks, found) = match layout.block.quilt {
    some(quilt) => (quilt.block_count(), junctions.find(layout, quilt))
    none => (1, List<Junction>())
  }

  proposal = top_pressing.propose(layout, own, blocks, found)
  (ways, way_of) = (press_ways(layout, own, proposal.ways), proposal.way_of)
  prove every id in 0..layout.pieces.size {
    if meets_no_other(layout, id) { not top_pressing.meets_another(own.meetings, found, id) }
  }

  clashes = found.filter(each => leads(ways, way_of, each.one) == leads(ways, way_of, each.other))
  Top { ways, way_of, junctions: found, clashes }
}

fn press_ways(layout: Layout, own: Pressing, proposed: [List<Bool>]) -> List<Pressing> {
  proved require own.marks_clashes(layout) and own.keeps_choices(layout)
  claim result.size == proposed.size
  claim every way in result { way.marks_clashes(layout) and way.keeps_choices(layout) }
  claim every at, way in result {
    every id, piece in layout.pieces {
      if piece.kind is :sewn(_) and way.toward[id] != own.toward[id] {
        proposed[at].get(id) == true
      }
    }
  }

  proposed.map(is_over => own.turned_over(layout, is_over))
}

fn leads(ways: [Pressing], way_of: [Size], at: BlockEnd) -> Bool {
  at.end.leads(ways[way_of[at.block]].toward)
}

pub fn Top.clash_total(self) -> Int { @way_of.sum(way => @ways[way].clashes.size) + @clashes.size }

// How many of the top's clashes this seam is in, in any block.
pub fn Top.clash_count(self, seam: PieceId) -> Int {
  @way_of.sum(way => @ways[way].clash_count(seam)) + @clashes.count(clash => clash.has(seam))
}
