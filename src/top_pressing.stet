// Chooses how each block of the top is pressed, so that seams lie opposite between blocks too.
//
// It starts from the block's own pressing, and turns some seams over in some blocks. Only a seam
// that meets another is ever turned. Each stage keeps to what the ones before it have settled:
// 1. The quilter's own choices stay as they are.
// 2. src/clash_search.stet makes seams lie opposite, and trades or moves the clashes that are left.
//    With `press: outward`, it also turns as few seams inward as it can.
// 3. Each block is pressed like an earlier one, if it still can be.
// 4. Any seam that's still open keeps the block's own pressing.
import ./clash_search { Chains }
import ./junctions { BlockEnd, Junction }
import ./layout { Layout, PieceId }
import ./pressing { Meeting, Pressing }
import ./turnovers { BlockSeam, SeamPair, Turnovers }

// Each way says whether each piece's seam is turned over. `way_of` has a way for each block.
pub data Proposal { ways: List<List<Bool>>, way_of: List<Size> }

pub fn propose(layout: Layout, own: Pressing, blocks: Size, junctions: [Junction]) -> Proposal {
  claim result.way_of.size == blocks and every way in result.way_of { way < result.ways.size }
  claim every way in result.ways {
    every id, is_over in way {
      if is_over { meets_another(own.meetings, junctions, id) }
    }
  }

  seams = seams_that_meet(own.meetings, junctions)
  choices = quilters_choices(layout, blocks, seams)
  var settled = Chains.new(layout, seam_pairs(own, blocks, junctions)).search(choices)

  // `examples` has the first block that's pressed each way.
  var examples = List<Size>(), way_of = List<Size>()
  for block in 0..blocks {
    way = press_like_earlier(edit settled, examples, block) else examples.size
    if way == examples.size { examples.push(block) }
    way_of.push(way)
  }

  var ways = List<List<Bool>>()
  for block in examples {
    var is_over = List.filled(layout.pieces.size, false)
    for seam in seams {
      is_over[seam] = not settled.keep_own(BlockSeam { block, seam })
    }

    ways.push(is_over)
  }

  Proposal { ways, way_of }
}

pub spec fn meets_another(meetings: [Meeting], junctions: [Junction], seam: Int) -> Bool {
  (any meeting in meetings { meeting.one.seam == seam or meeting.other.seam == seam })
    or any junction in junctions {
      junction.one.end.seam == seam or junction.other.end.seam == seam
    }
}

// Returns them in the outline's order.
fn seams_that_meet(meetings: [Meeting], junctions: [Junction]) -> List<PieceId> {
  claim every seam in result { meets_another(meetings, junctions, seam) }

  var seams = Set<PieceId>()
  for Meeting { one, other, .. } in meetings { seams.extend([one.seam, other.seam]) }
  for Junction { one, other, .. } in junctions { seams.extend([one.end.seam, other.end.seam]) }
  seams.keys().sorted()
}

// The block's own pressing has each of her choices already.
fn quilters_choices(layout: Layout, blocks: Size, seams: [PieceId]) -> Turnovers {
  var choices = Turnovers.new(blocks, layout.pieces.size, seams)
  chosen = seams.filter(seam => layout.seam(seam).chosen is not none)
  for block in 0..blocks {
    for seam in chosen { _ = choices.keep_own(BlockSeam { block, seam }) }
  }

  choices
}

// Lists each meeting inside each block, and then each junction between two.
fn seam_pairs(own: Pressing, blocks: Size, junctions: [Junction]) -> List<SeamPair> {
  var pairs = List<SeamPair>()
  pairs.reserve(blocks * own.meetings.size + junctions.size)
  for block in 0..blocks {
    for Meeting { one, other, .. } in own.meetings {
      pairs.push(seam_pair(own, BlockEnd { block, end: one }, BlockEnd { block, end: other }))
    }
  }

  for Junction { one, other, .. } in junctions { pairs.push(seam_pair(own, one, other)) }
  pairs
}

fn seam_pair(own: Pressing, one: BlockEnd, other: BlockEnd) -> SeamPair {
  SeamPair {
    one: BlockSeam { block: one.block, seam: one.end.seam },
    other: BlockSeam { block: other.block, seam: other.end.seam },
    clashes_as_own: one.end.leads(own.toward) == other.end.leads(own.toward),
  }
}

// Presses the block like the first of these that it can be, and returns that one's position.
fn press_like_earlier(edit settled: Turnovers, examples: [Size], block: Size) -> Size? {
  claim if result is some(way) { way < examples.size }

  for way, example in examples {
    if settled.press_alike(example, block) { return way }
  }

  none
}
