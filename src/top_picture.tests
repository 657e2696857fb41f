import extra/tui { Color }
import ./batches { Batches }
import ./design { Design }
import ./quilter
import ./samples { AnyQuilt, busy_quilts, nested }
import ./sheet

fn frame_of(plan: Plan, size: (Int, Int)) -> Frame {
  quilt = plan.layout.block.quilt else panic("there's no quilt")
  blocks = Batches.new(plan).placed
  var frame = Frame.new(size)
  TopPicture.new(plan, quilt, blocks, size).draw(edit frame, (0, 0))
  frame
}

fn rows_of(text: Str, size: (Int, Int)) -> List<Text> {
  frame_of(nested(text), size).text().lines().map(line => Text(line))
}

test "a quarter turn takes a block's top to its right" {
  expect rows_of("quilt: 2 x 1;turn: 0 1;AAA;BBB;CCC", (12, 3))
    == ["1↑ A  1→", "   B   C B A", "   C"]
}

test "a half turn makes the row A, B, B, A" {
  expect rows_of("quilt: 2 x 1;turn: 0 2;AB", (16, 2)) == ["1↑      1↓", "  A   B   B   A"]
}

test "a strip is drawn however narrow or wide it is" {
  expect rows_of("quilt: 2 x 1;sashing: 0.0001 = red;A", (5, 1)) == ["1↑ 1↑"]
  vast = frame_of(nested("square: 0.0001;quilt: 1 x 1;border: 400000000000000 = red;A"), (5, 1))
  expect cells_of(vast)[0].all(cell => cell.1 is :rgb(_, _, _))
}

fn cells_of(frame: Frame) -> List<List<(Char, Color)>> {
  frame.runs().map(row => row.flat_map(run => {
    run.text.char_list().map(char => (char, run.style.background))
  }))
}

// This picture has 4 columns and 2 rows for each grid square.
fn check_picture(sample: AnyQuilt) {
  plan = sample.plan()
  (block, steps) = (plan.layout.block, sheet.lines(plan))
  design = Design.of(sample, block)
  cells = cells_of(frame_of(plan, (design.size.0 * 4, design.size.1 * 2)))
  var marks = Set<(Int, Int)>()
  for (x, y), spot in design.spots {
    fabric = block.fabrics.find_where(each => each.name == spot.fabric) else panic("no fabric")
    color = fabric_style(block, fabric).background
    expect cells[y * 2][x * 4 + 1].1 == color and cells[y * 2 + 1][x * 4 + 3].1 == color
    if cells[y * 2][x * 4].0 == '✗' { marks.add((x, y)) }
  }

  clashes = quilter.sew_top(plan, steps, design).clashes()
  expect marks == Set.of(clashes.map(clash => (clash.x, clash.y)))
  for place, (batch, turns) in quilter.read_map(steps) {
    (x, y) = design.corners[place]
    label = "{batch}{['↑', '→', '↓', '←'][turns]}".char_list()
    expect cells[y * 2][x * 4..x * 4 + label.size].map(cell => cell.0) == label
  }
}

test "the picture has the top's colors, the map's batches and the clashes that are sewn" {
  for sample in busy_quilts(300) { check_picture(sample) }
}
