// What has been settled about which seams are turned over from the block's own pressing, in each
// block of the top.
//
// A wish is granted unless the earlier ones rule it out, and the result says which. Most wishes
// only tie seams to each other, and leave it open which of them are turned over.
import ./layout { PieceId }
import ./ties { Tie, Ties }

// One of the block's seams, in one of the top's blocks.
pub data BlockSeam { block: Size, seam: PieceId }

// Two seams that run into each other, inside a block or between two.
pub data SeamPair { one: BlockSeam, other: BlockSeam, clashes_as_own: Bool }

// `ties` has a switch for each piece in each block, which is on if its seam is turned over. Only
// `seams`, which are those that meet another in some block, ever are.
pub type Turnovers { block_count: Size, piece_count: Size, seams: List<PieceId>, ties: Ties }

// A further switch, which is always off.
const as_own = 0

fn switch(piece_count: Size, at: BlockSeam) -> Size { 1 + at.block * piece_count + at.seam }

pub fn Turnovers.new(block_count: Size, piece_count: Size, seams: [PieceId]) -> Turnovers {
  Turnovers { block_count, piece_count, seams, ties: Ties.new(1 + block_count * piece_count) }
}

pub fn Turnovers.keep_own(edit self, at: BlockSeam) -> Bool {
  @ties.add(Tie { one: as_own, other: switch(@piece_count, at), differ: false })
}

// If the block's own pressing has the two clash, just one of them has to be turned over.
pub fn Turnovers.lie_opposite(edit self, pair: SeamPair) -> Bool {
  (one, other) = (switch(@piece_count, pair.one), switch(@piece_count, pair.other))
  @ties.add(Tie { one, other, differ: pair.clashes_as_own })
}

pub fn Turnovers.press_alike(edit self, block: Size, other_block: Size) -> Bool {
  @ties.add_all(@seams.size, at => Tie {
    one: switch(@piece_count, BlockSeam { block, seam: @seams[at] }),
    other: switch(@piece_count, BlockSeam { block: other_block, seam: @seams[at] }),
    differ: false,
  })
}

// A chain of seams lies opposite with either of its halves turned over. This settles on the smaller
// half, and leaves it open if they're equal.
pub fn Turnovers.turn_fewest(edit self) {
  // For each chain's root, the seams that are set like it, less those that aren't.
  var margins = Map<Size, Int>()
  for block in 0..@block_count {
    for seam in @seams {
      (root, differs) = @ties.root(switch(@piece_count, BlockSeam { block, seam }))
      margins.get_or_insert(root, 0) += if differs { -1 } else { 1 }
    }
  }

  for root, margin in margins {
    if margin != 0 {
      _ = @ties.add(Tie { one: as_own, other: root, differ: margin < 0 })
    }
  }
}

// Returns whether each seam is turned over, by block and then by piece. That means nothing for one
// that's still open.
pub fn Turnovers.turned_seams(self) -> List<List<Bool>> {
  is_on = @ties.differences_from(as_own)
  List.filled_by(@block_count, block => {
    List.filled_by(@piece_count, seam => is_on[switch(@piece_count, BlockSeam { block, seam })])
  })
}
