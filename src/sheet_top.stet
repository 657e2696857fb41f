// Writes the steps that put the blocks together into the quilt top.
part of sheet

table purpose_label(purpose: Purpose) -> Str {
  :sashing     => "Sashing"
  :cornerstone => "Cornerstone"
  :border(_)   => "Border"
}

fn strips_text(purpose: Purpose, count: Int) -> Text {
  match purpose {
    :sashing => count.with_noun("sashing strip", "sashing strips")
    :cornerstone => count.with_noun("cornerstone", "cornerstones")
    :border(number) => "{count} strips of border {number + 1}"
  }
}

fn Sheet.add_top(edit self, quilt: Quilt, assembly: Assembly) {
  @lines.extend(["", "MAP"])
  @lines.append(top_map.lines(quilt, @batches))
  if @plan.layout.loose.size > 1 or assembly.steps.is_empty() { return }

  @lines.extend(["", "SEW THE TOP"])
  for top_step in 0..assembly.steps.size { @add_top_step(assembly, top_step) }
}

// The top's steps are numbered on from the units'. `top_step` is a position in the assembly's.
fn Sheet.top_step_number(self, top_step: Size) -> Int {
  unit_step_count = @batches.of_pieces.size - @cut_count
  unit_step_count + top_step + 1
}

fn Sheet.add_top_step(edit self, assembly: Assembly, top_step: Size) {
  TopStep { job, parts, size, count } = assembly.steps[top_step]
  @add_title(@top_step_number(top_step), count, job.title)
  @lines.push("{indent}From {if job.axis is :x { "left to right" } else { "top to bottom" }}:")
  for at, part in parts {
    @lines.push("{indent}  {part_label(job, at, part.supply)}: {@top_supply(part)}")
  }

  seams = if parts.size == 2 {
    "one straight seam, and press it"
  } else {
    "{parts.size - 1} straight seams, and press them"
  }

  ruler = @plan.layout.block.ruler
  @lines.push("{indent}Sew {seams} {job.pressing}.")
  @lines.push("{indent}It should measure {ruler.size_text(ruler.with_allowance(size))}.")

  var rows = List<Text>()
  for row, supply in assembly.rows {
    if supply is :made(made_by, _) and made_by == top_step { rows.push("{row + 1}") }
  }

  if not rows.is_empty() {
    @add_wrapped("For {if rows.size == 1 { "row" } else { "rows" }} {rows.join(", ")}.")
  }
}

fn part_label(job: Job, at: Size, supply: Supply) -> Text {
  match supply {
    :block(placed) => "Block of batch {placed.block_batch + 1}"
    :plain => "Block"
    :strip(_, purpose) => purpose_label(purpose)
    :made(_, _) => match job {
      :rows => "Row {at + 1}"
      :sashed_rows => if at % 2 == 0 { "Row {at / 2 + 1}" } else { "Sashing row" }
      else => "Center"
    }
  }
}

fn Sheet.top_supply(self, part: Part) -> Text {
  whole = @plan.layout.loose[0]
  match part.supply {
    :block(placed) => {
      way = @batches.of_blocks[placed.block_batch].way
      from_step(@unit_step_number(@batches.sources[way][whole].piece_batch), placed.turns)
    }
    :plain => @supply(0, whole)
    :strip(fabric, _) => @cut_text(fabric, part.size)
    :made(top_step, turns) => from_step(@top_step_number(top_step), turns)
  }
}
