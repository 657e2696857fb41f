// How the blocks are set out in the quilt top, and the strips that go between and around them.
import ./geometry { Axis, Rect, Turns }
import ./ruler { Length, Measurements, Ruler }

pub const max_patches = 65_536

// How many blocks there are across, or down.
pub type Count = Int where 1 <= it <= 30

// Sashing or a border. `fabric` is a position in the block's fabrics.
pub data Band { width: Length, fabric: Size }

// A block is known by its position in reading order. The borders run from the innermost out.
pub data Quilt {
  across: Count,
  down: Count,
  pattern: List<List<Turns>> = [[0]],
  sashing: Band? = none,
  cornerstones: Size? = none,
  borders: List<Band> = [],
} where pattern.size > 0 and pattern.all(row => row.size > 0)

pub fn Quilt.block_count(self) -> Size { @across * @down }

pub fn Quilt.row_of(self, block: Size) -> Size { block / @across }

pub fn Quilt.column_of(self, block: Size) -> Size { block % @across }

pub spec fn Quilt.is_next(self, block: Int, axis: Axis, other: Int) -> Bool {
  match axis {
    :x => block % @across < @across - 1 and other == block + 1
    :y => block / @across < @down - 1 and other == block + @across
  }
}

// Returns the block to the right of this one, or the one below it.
pub fn Quilt.next_block(self, block: Size, axis: Axis) -> Size? {
  claim every other: Size { (result == other) == @is_next(block, axis, other) }

  match axis {
    :x => if @column_of(block) + 1 < @across { block + 1 } else { none }
    :y => if @row_of(block) + 1 < @down { block + @across } else { none }
  }
}

pub fn Quilt.turns_of(self, block: Size) -> Turns {
  row = @pattern[@row_of(block) % @pattern.size]
  row[@column_of(block) % row.size]
}

// The finished width between two blocks.
pub fn Quilt.gap(self) -> Length { @sashing?.width else 0 }

pub fn Quilt.finished_size(self, block: Measurements) -> Measurements {
  borders = @borders.sum(border => border.width) * 2
  Measurements {
    width: block.width * @across + @gap() * (@across - 1) + borders,
    height: block.height * @down + @gap() * (@down - 1) + borders,
  }
}

// Returns whether the top's size from raw edge to raw edge is a number that a Length can hold.
pub fn Quilt.can_measure(self, ruler: Ruler, block: Rect) -> Bool {
  edge = @borders.sum(border => i128(border.width.units)) + ruler.allowance.units
  [(@across, block.width()), (@down, block.height())].all(((count, squares)) => {
    blocks = i128(ruler.square.units) * squares * count
    blocks + i128(@gap().units) * (count - 1) + edge * 2 <= Int.max_value()
  })
}
