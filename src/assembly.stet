// Works out the steps that come after the blocks: sewing the rows, joining them, and adding
// borders.
import ./batches { PlacedBlock }
import ./block { Block }
import ./geometry { Axis, Turns }
import ./quilt { Band, Quilt }
import ./ruler { Length, Measurements }

// The borders are numbered from 0, innermost first.
pub type Purpose = sashing | cornerstone | border(Size)

// A block that's one patch is `plain`, since it's the same however it's turned.
pub type Supply =
  | block(PlacedBlock)
  | plain
  | strip(fabric: Size, Purpose)
  | made(top_step: Size, turns: Turns)

// Sizes here are finished ones, as the part lies in its step.
pub data Part { supply: Supply, size: Measurements }

// Rows with no sashing are pressed right and left by turns, so that their seams lie opposite. So do
// those of a sashed row and a row of cornerstones, since both go toward the sashing.
pub table Job | axis: Axis | title: Str               | pressing: Str {
  right_row   | :x         | "row of blocks"          | "right"
  left_row    | :x         | "row of blocks"          | "left"
  sashed_row  | :x         | "row of blocks"          | "toward the sashing"
  sashing_row | :x         | "sashing row"            | "away from the cornerstones"
  rows        | :y         | "all the rows"           | "down"
  sashed_rows | :y         | "all the rows"           | "toward the sashing"
  sides       | :x         | "side borders"           | "toward the new border"
  ends        | :y         | "top and bottom borders" | "toward the new border"
}

// The job that makes the same thing turned half around, from its parts in the opposite order.
table turned_job(job: Job) -> Job? {
  :right_row  => :left_row
  :left_row   => :right_row
  :sashed_row => :sashed_row
  else        => none
}

// The parts run from left to right, or from top to bottom.
pub data TopStep { job: Job, parts: List<Part>, size: Measurements, count: Int = 1 }

// `rows` has what goes in each row of blocks.
pub type Assembly { pub readonly steps: List<TopStep> = [], pub readonly rows: List<Supply> = [] }
  claim every step in @steps { fit_together(step.job.axis, step.parts, step.size) }

// Each seam joins two edges of one length, and the parts add up to the size.
spec fn fit_together(axis: Axis, parts: [Part], size: Measurements) -> Bool {
  match axis {
    :x => parts.sum(part => part.size.width) == size.width and have_height(parts, size.height)
    :y => parts.sum(part => part.size.height) == size.height and have_width(parts, size.width)
  }
}

spec fn have_width(parts: [Part], width: Length) -> Bool {
  every part in parts { part.size.width == width }
}

spec fn have_height(parts: [Part], height: Length) -> Bool {
  every part in parts { part.size.height == height }
}

pub fn Assembly.empty() -> Assembly { Assembly {} }

// `places` has the batch of block that goes in each place.
pub fn Assembly.new(block: Block, quilt: Quilt, places: [PlacedBlock]) -> Assembly {
  size = block.ruler.finished_size(block.drawing.bounds())
  supplies = places.map(placed => {
    if block.drawing.patches.size == 1 { Supply.plain } else { Supply.block(placed) }
  })

  var assembly = Assembly {}
  _ = assembly.sew_top(quilt, size, supplies)
  assembly
}

fn Assembly.sew_top(edit self, quilt: Quilt, block: Measurements, supplies: [Supply]) -> Part {
  // The steps make the size that the heading gives.
  claim result.size == quilt.finished_size(block)

  var top = @sew_rows(quilt, block, supplies)
  spec center = top.size
  for number, border in quilt.borders {
    invariant top.size.width == center.width + quilt.borders[..number].sum(each => each.width) * 2
    invariant top.size.height == center.height + quilt.borders[..number].sum(each => each.width) * 2

    supply = Supply.strip(border.fabric, :border(number))
    side = Part { supply, size: Measurements { ..top.size, width: border.width } }
    top = @sew(:sides, [side, top, side])
    end = Part { supply, size: Measurements { ..top.size, height: border.width } }
    top = @sew(:ends, [end, top, end])
  }

  top
}

spec fn span(count: Int, each: Length, gap: Length) -> Int {
  each.units * count + gap.units * (count - 1)
}

fn Assembly.sew_rows(edit self, quilt: Quilt, block: Measurements, supplies: [Supply]) -> Part {
  claim result.size.width.units == span(quilt.across, block.width, quilt.gap())
  claim result.size.height.units == span(quilt.down, block.height, quilt.gap())

  var rows = List<Part>()
  for row in 0..quilt.down {
    invariant every part in rows {
      part.size.width.units == span(quilt.across, block.width, quilt.gap())
    }

    invariant rows.is_empty() == (row == 0)
    invariant if row > 0 {
      rows.sum(part => part.size.height).units == span(row, block.height, quilt.gap())
    }

    if row > 0 and quilt.sashing is some(band) {
      rows.push(@sashing_row(quilt, band, block, rows[0].size))
    }

    blocks = List.filled_by(quilt.across, column => {
      Part { supply: supplies[row * quilt.across + column], size: block }
    })

    sewn = @block_row(quilt, row, blocks)
    @rows.push(sewn.supply)
    rows.push(sewn)
  }

  @sew(if quilt.sashing is none { :rows } else { :sashed_rows }, rows)
}

fn Assembly.block_row(edit self, quilt: Quilt, row: Size, blocks: [Part]) -> Part {
  proved require blocks.size > 0 and every part in blocks { part.size == blocks[0].size }
  claim result.size.width.units == span(blocks.size, blocks[0].size.width, quilt.gap())
  claim result.size.height == blocks[0].size.height

  band = quilt.sashing else return @sew(if row % 2 == 0 { :right_row } else { :left_row }, blocks)
  size = Measurements { width: band.width, height: blocks[0].size.height }
  @sew(:sashed_row, with_between(blocks, Part { supply: :strip(band.fabric, :sashing), size }))
}

fn Assembly.sashing_row(
  edit self,
  quilt: Quilt,
  band: Band,
  block: Measurements,
  row: Measurements,
) -> Part {
  proved require row.width.units == span(quilt.across, block.width, band.width)
  claim result.size.width == row.width and result.size.height == band.width

  supply = Supply.strip(band.fabric, :sashing)
  fabric = quilt.cornerstones
    else return Part { supply, size: Measurements { ..row, height: band.width } }
  strip = Part { supply, size: Measurements { ..block, height: band.width } }
  square = Part {
    supply: :strip(fabric, :cornerstone),
    size: Measurements { width: band.width, height: band.width },
  }

  @sew(:sashing_row, with_between(List.filled(quilt.across, strip), square))
}

fn with_between(parts: [Part], between: Part) -> List<Part> {
  proved require parts.size > 0 and every part in parts { part.size == parts[0].size }
  claim result.size > 0 and every part in result { part.size == parts[0].size or part == between }
  claim result.sum(part => part.size.width).units
    == span(parts.size, parts[0].size.width, between.size.width)

  var all: List<Part> = [parts[0]]
  for at in 1..parts.size {
    all.push(between)
    all.push(parts[at])
  }

  all
}

// Returns the parts as one. That takes no step if there's only one, and no new step if an earlier
// one makes the same thing.
fn Assembly.sew(edit self, job: Job, parts: [Part]) -> Part {
  proved require parts.size > 0 and match job.axis {
    :x => have_height(parts, parts[0].size.height)
    :y => have_width(parts, parts[0].size.width)
  }

  claim fit_together(job.axis, parts, result.size)

  if parts is [only] { return only }
  size = match job.axis {
    :x => Measurements { ..parts[0].size, width: parts.sum(part => part.size.width) }
    :y => Measurements { ..parts[0].size, height: parts.sum(part => part.size.height) }
  }

  if @find_step(job, parts) is some((step, turns)) {
    @steps[step].count += 1
    return Part { supply: :made(step, turns), size }
  }

  @steps.push(TopStep { job, parts, size })
  Part { supply: :made(@steps.size - 1, 0), size }
}

fn Assembly.find_step(self, job: Job, parts: [Part]) -> (Size, Turns)? {
  if @steps.find_where(step => step.job == job and step.parts == parts) is some(same) {
    return (same, 0)
  }

  other = try turned_job(job)
  turned = parts.reversed().map(part => match part.supply {
    :block(placed) => Part {
      ..part,
      supply: :block(PlacedBlock { ..placed, turns: (placed.turns + 2) % 4 }),
    }
    else => part
  })

  (try @steps.find_where(step => step.job == other and step.parts == turned), 2)
}
