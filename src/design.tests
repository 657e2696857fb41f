// A plain model of the top that the settings lay out, square by square.
import ./block { Block }
import ./samples { AnyQuilt }

// A seam beside a strip is pressed toward the side with the higher `rank`. A block's is 0.
pub data Strip { left: Int, top: Int, width: Int, height: Int, fabric: Text, rank: Int }

pub type Owner = patch(block: Size, patch: Size) | strip(Size)

pub data Spot { fabric: Text, owner: Owner }

// `corners` has the top left square of each block.
pub data Design {
  block_size: (Int, Int),
  size: (Int, Int),
  corners: List<(Int, Int)> = [],
  strips: List<Strip> = [],
  spots: Map<(Int, Int), Spot> = Map(),
}

// Where a square of the drawing goes, in a block that's given some quarter turns clockwise.
pub fn Design.locate(self, block: Size, turns: Int, x: Int, y: Int) -> (Int, Int) {
  var at = (x, y), size = @block_size
  for _ in 0..turns { (at, size) = ((size.1 - 1 - at.1, at.0), (size.1, size.0)) }
  (@corners[block].0 + at.0, @corners[block].1 + at.1)
}

pub fn Design.of(sample: AnyQuilt, block: Block) -> Design {
  (width, height) = (block.drawing.columns, block.drawing.rows)
  borders = sample.borders.filter_map(band => band)
  (gap, edge) =
    (sample.sashing.map(band => band.squares()) else 0, borders.sum(band => band.squares()))
  var size = (sample.across * (width + gap) - gap, sample.down * (height + gap) - gap)
  var design = Design { block_size: (width, height), size: (size.0 + edge * 2, size.1 + edge * 2) }
  for row in 0..sample.down {
    for column in 0..sample.across {
      (left, top) = (edge + column * (width + gap), edge + row * (height + gap))
      design.corners.push((left, top))
      turns = sample.pattern()[row % sample.pattern().size]
      design.add_block(block, turns[column % turns.size])

      fabric = sample.sashing.map(band => band.name()) else continue
      if column > 0 {
        design.add(Strip { left: left - gap, top, width: gap, height, fabric, rank: 1 })
      }

      if row == 0 { continue }
      long = Strip { left, top: top - gap, width, height: gap, fabric, rank: 3 }
      if sample.cornerstones is some(corner) {
        design.add(long)
        square = Strip { ..long, left: left - gap, width: gap, fabric: corner.name(), rank: 2 }
        if column > 0 { design.add(square) }
      } else if column == 0 {
        design.add(Strip { ..long, width: size.0 })
      }
    }
  }

  var inset = edge
  for number, band in borders {
    (thick, fabric, rank) = (band.squares(), band.name(), 4 + number * 2)
    for left in [inset - thick, inset + size.0] {
      design.add(Strip { left, top: inset, width: thick, height: size.1, fabric, rank })
    }

    (left, length) = (inset - thick, size.0 + thick * 2)
    for top in [inset - thick, inset + size.1] {
      design.add(Strip { left, top, width: length, height: thick, fabric, rank: rank + 1 })
    }

    (inset, size) = (inset - thick, (length, size.1 + thick * 2))
  }

  expect design.spots.size == design.size.0 * design.size.1
  design
}

fn Design.add_block(edit self, block: Block, turns: Int) {
  number = @corners.size - 1
  for y in 0..block.drawing.rows {
    for x in 0..block.drawing.columns {
      patch = block.drawing.patch_on(x, y)
      fabric = block.fabrics[block.fabric_of(patch)].name
      @spots[@locate(number, turns, x, y)] = Spot { fabric, owner: :patch(number, patch) }
    }
  }
}

fn Design.add(edit self, strip: Strip) {
  for y in strip.top..strip.top + strip.height {
    for x in strip.left..strip.left + strip.width {
      @spots[(x, y)] = Spot { fabric: strip.fabric, owner: :strip(@strips.size) }
    }
  }

  @strips.push(strip)
}

pub fn Design.rank(self, at: (Int, Int)) -> Int {
  if @spots[at].owner is :strip(strip) { @strips[strip].rank } else { 0 }
}

// Returns the block and the patch on each of the four squares around a point inside the blocks.
pub fn Design.around(self, x: Int, y: Int) -> List<(Size, Size)> {
  [(x - 1, y - 1), (x, y - 1), (x, y), (x - 1, y)].map(at => {
    :patch(block, patch) = @spots[at].owner else panic("there's a strip at {x}, {y}")
    (block, patch)
  })
}
