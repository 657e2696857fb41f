// Works out the steps that come after the blocks: sewing the rows, joining them, and adding
// borders.
import ./batches { Source }
import ./block { Block }
import ./geometry { Axis, Turns }
import ./quilt { Band, Quilt }
import ./ruler { Measurements }

// The borders are numbered from 0, innermost first.
pub type Purpose = sashing | cornerstone | border(Size)

// A block that's one patch is `plain`, since it's the same however it's turned.
pub type Supply =
  | block(Source)
  | plain
  | strip(fabric: Size, Purpose)
  | made(step: Size, turns: Turns)

// Sizes here are finished ones, as the part lies in its step.
pub data Part { supply: Supply, size: Measurements }

// Rows with no sashing are pressed right and left by turns, so that their seams lie opposite. So do
// those of a sashed row and a row of cornerstones, since both go toward the sashing.
pub table Job | axis: Axis | title: Str               | pressing: Str {
  right_row   | :x         | "row of blocks"          | "right"
  left_row    | :x         | "row of blocks"          | "left"
  sashed_row  | :x         | "row of blocks"          | "toward the sashing"
  sashing_row | :x         | "sashing row"            | "away from the cornerstones"
  rows        | :y         | "all the rows"           | "down"
  sashed_rows | :y         | "all the rows"           | "toward the sashing"
  sides       | :x         | "side borders"           | "toward the new border"
  ends        | :y         | "top and bottom borders" | "toward the new border"
}

// The job that makes the same thing turned half around, from its parts in the opposite order.
table turned_job(job: Job) -> Job? {
  :right_row  => :left_row
  :left_row   => :right_row
  :sashed_row => :sashed_row
  else        => none
}

// The parts run from left to right, or from top to bottom.
pub data Step { job: Job, parts: List<Part>, size: Measurements, count: Int = 1 }

// `rows` has what goes in each row of blocks.
pub type Assembly { pub readonly steps: List<Step> = [], pub readonly rows: List<Supply> = [] }

pub fn Assembly.empty() -> Assembly { Assembly {} }

// `places` has the batch of block that goes in each place.
pub fn Assembly.new(block: Block, quilt: Quilt, places: [Source]) -> Assembly {
  size = block.ruler.finished_size(block.drawing.bounds())
  var assembly = Assembly {}, rows = List<Part>()
  for row in 0..quilt.down {
    if row > 0 and quilt.sashing is some(band) {
      rows.push(assembly.sashing_row(quilt, band, size, rows[0].size))
    }

    blocks = places[row * quilt.across..(row + 1) * quilt.across].map(source => {
      Part { supply: if block.drawing.patches.size == 1 { :plain } else { :block(source) }, size }
    })

    sewn = assembly.block_row(quilt, row, blocks)
    assembly.rows.push(sewn.supply)
    rows.push(sewn)
  }

  var top = assembly.sew(if quilt.sashing is none { :rows } else { :sashed_rows }, rows)
  for number, border in quilt.borders {
    supply = Supply.strip(border.fabric, :border(number))
    side = Part { supply, size: Measurements { width: border.width, height: top.size.height } }
    top = assembly.sew(:sides, [side, top, side])
    end = Part { supply, size: Measurements { width: top.size.width, height: border.width } }
    top = assembly.sew(:ends, [end, top, end])
  }

  assembly
}

fn Assembly.block_row(edit self, quilt: Quilt, row: Size, blocks: [Part]) -> Part {
  band = quilt.sashing else return @sew(if row % 2 == 0 { :right_row } else { :left_row }, blocks)
  size = Measurements { width: band.width, height: blocks[0].size.height }
  @sew(:sashed_row, with_between(blocks, Part { supply: :strip(band.fabric, :sashing), size }))
}

fn Assembly.sashing_row(
  edit self,
  quilt: Quilt,
  band: Band,
  block: Measurements,
  row: Measurements,
) -> Part {
  supply = Supply.strip(band.fabric, :sashing)
  fabric = quilt.cornerstones
    else return Part { supply, size: Measurements { ..row, height: band.width } }
  strip = Part { supply, size: Measurements { ..block, height: band.width } }
  square = Part {
    supply: :strip(fabric, :cornerstone),
    size: Measurements { width: band.width, height: band.width },
  }

  @sew(:sashing_row, with_between(List.filled(quilt.across, strip), square))
}

fn with_between(parts: [Part], between: Part) -> List<Part> {
  var all = List<Part>()
  for at, part in parts {
    if at > 0 { all.push(between) }
    all.push(part)
  }

  all
}

// Returns the parts as one. That takes no step if there's only one, and no new step if an earlier
// one makes the same thing.
fn Assembly.sew(edit self, job: Job, parts: [Part]) -> Part {
  if parts is [only] { return only }
  size = match job.axis {
    :x => Measurements { ..parts[0].size, width: parts.sum(part => part.size.width) }
    :y => Measurements { ..parts[0].size, height: parts.sum(part => part.size.height) }
  }

  if @find_step(job, parts) is some((step, turns)) {
    @steps[step].count += 1
    return Part { supply: :made(step, turns), size }
  }

  @steps.push(Step { job, parts, size })
  Part { supply: :made(@steps.size - 1, 0), size }
}

fn Assembly.find_step(self, job: Job, parts: [Part]) -> (Size, Turns)? {
  if @steps.find_where(step => step.job == job and step.parts == parts) is some(same) {
    return (same, 0)
  }

  other = try turned_job(job)
  turned = parts.reversed().map(part => match part.supply {
    :block(source) => Part {
      ..part,
      supply: :block(Source { ..source, turns: (source.turns + 2) % 4 }),
    }
    else => part
  })

  (try @steps.find_where(step => step.job == other and step.parts == turned), 2)
}
