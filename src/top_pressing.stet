// Chooses how each block of a quilt is pressed, so that seams lie opposite between blocks too.
//
// Each seam of each block is a switch, which turns it over from the block's own pressing. Wishes
// are granted in order, each unless those before it rule it out: the quilter's choices, then seams
// that lie opposite, then blocks that are pressed alike, and last the block's own pressing.
import ./junctions { Junction }
import ./layout { Layout, PieceId }
import ./outline { Side }
import ./pressing { Pressing, SeamEnd }
import ./ties { Tie, Ties }

// Each way has the side that each piece's seam is pressed to. `way_of` has a way for each block.
pub data Proposal { ways: List<List<Side?>>, way_of: List<Size> }

// The switch that's always off.
const as_own = 0

fn switch(layout: Layout, block: Size, seam: PieceId) -> Size {
  1 + block * layout.pieces.size + seam
}

pub fn propose(layout: Layout, own: Pressing, blocks: Size, junctions: [Junction]) -> Proposal {
  seams = List
    .filled_by(layout.pieces.size, id => PieceId(id))
    .filter(id => layout.pieces[id].kind is :sewn(_))
  var ties = Ties.new(switch(layout, blocks, 0))
  for block in 0..blocks {
    for id in seams {
      if layout.seam(id).chosen is not none { _ = ties.add(keep_own(layout, block, id)) }
    }
  }

  // Those that already lie opposite go first, so no clash is made in mending another.
  for tie in meeting_ties(layout, own, blocks, junctions).sorted_by(each => each.differ) {
    _ = ties.add(tie)
  }

  var examples = List<Size>(), way_of = List<Size>()
  for block in 0..blocks {
    way = first_alike(edit ties, layout, seams, examples, block) else examples.size
    if way == examples.size { examples.push(block) }
    way_of.push(way)
  }

  var ways = List<List<Side?>>()
  for block in examples {
    var toward = own.toward
    for id in seams {
      if not ties.add(keep_own(layout, block, id)) { toward[id] = own.side(id).other() }
    }

    ways.push(toward)
  }

  Proposal { ways, way_of }
}

fn keep_own(layout: Layout, block: Size, seam: PieceId) -> Tie {
  Tie { one: as_own, other: switch(layout, block, seam), differ: false }
}

// Where two seams meet and the block's own pressing has them clash, just one has to be turned over.
fn meeting_ties(layout: Layout, own: Pressing, blocks: Size, junctions: [Junction]) -> List<Tie> {
  var found = List<Tie>()
  for block in 0..blocks {
    for meeting in own.meetings {
      found.push(lie_opposite(layout, own, block, meeting.one, block, meeting.other))
    }
  }

  for Junction { one, other, .. } in junctions {
    found.push(lie_opposite(layout, own, one.block, one.end, other.block, other.end))
  }

  found
}

fn lie_opposite(
  layout: Layout,
  own: Pressing,
  block: Size,
  end: SeamEnd,
  other_block: Size,
  other_end: SeamEnd,
) -> Tie {
  Tie {
    one: switch(layout, block, end.seam),
    other: switch(layout, other_block, other_end.seam),
    differ: end.leads(own.toward) == other_end.leads(own.toward),
  }
}

// Ties the block to the first of these that it can be pressed just like, and returns its position.
fn first_alike(
  edit ties: Ties,
  layout: Layout,
  seams: [PieceId],
  examples: [Size],
  block: Size,
) -> Size? {
  for way, example in examples {
    is_alike = ties.add_all(seams.size, at => Tie {
      one: switch(layout, example, seams[at]),
      other: switch(layout, block, seams[at]),
      differ: false,
    })

    if is_alike { return way }
  }

  none
}
