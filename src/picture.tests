import ./samples { AnyPlan, busy_plans, drawn, joined, ring }

fn picture(text: Str, joins: Str, focus: Focus, size: (Int, Int) = (13, 5)) -> List<Text> {
  block = drawn(text)
  var frame = Frame.new(size)
  draw(edit frame, Plan.new(block, joined(block, joins)), focus)
  frame.text().lines().map(line => Text(line))
}

test "loose edges are dotted, seams are solid, and the focused seam is heavy" {
  expect picture("ABC;DDD", "A+B A+C", Focus { piece: 1, partner: 4 }) == [
    "·┈┈┈│┈┈┈┃┈┈┈·",
    "┊ A ← B ← C ┊",
    "·┈┈┈│┈┈┈┃┈┈┈·",
    "┊     D     ┊",
    "·┈┈┈┈┈┈┈┈┈┈┈·",
  ]
}

test "a seam that isn't straight is doubled, and its inside corner is marked" {
  expect picture("ABB;ACC", "A+B A+C", Focus { piece: 2 }) == [
    "·┈┈┈║┈┈┈┈┈┈┈·",
    "┊   ←   B   ┊",
    "┊ A !═══↑════",
    "┊   ←   C   ┊",
    "·┈┈┈║┈┈┈┈┈┈┈·",
  ]
}

test "a block that's too large for the frame scrolls to the focus" {
  expect picture("ABCDEFGHIJ", "", Focus { piece: 0 }, (13, 3))[1] == "┊ A ┊ B ┊ C ┊"
  expect picture("ABCDEFGHIJ", "", Focus { piece: 5 }, (13, 3))[1] == "┊ E ┊ F ┊ G ┊"
  expect picture("ABCDEFGHIJ", "", Focus { piece: 9 }, (13, 3))[1] == "┊ H ┊ I ┊ J ┊"
}

// A picture that has 8 columns and 4 rows for each grid square.
fn large_picture(plan: Plan) -> List<List<Char>> {
  drawing = plan.layout.block.drawing
  var frame = Frame.new((drawing.columns * 8 + 1, drawing.rows * 4 + 1))
  draw(edit frame, plan, Focus { piece: 0 })
  frame.text().lines().map(line => line.char_list())
}

fn cells_with(cells: [List<Char>], mark: Char) -> List<(Int, Int)> {
  var found = List<(Int, Int)>()
  for row, line in cells {
    for column, cell in line {
      if cell == mark { found.push((column, row)) }
    }
  }

  found
}

fn patch_under(plan: Plan, column: Int, row: Int) -> Size {
  plan.layout.block.drawing.patch_on(column / 8, row / 4)
}

// Returns the patches that each arrow points from and to.
fn arrows(plan: Plan, cells: [List<Char>]) -> Set<(Size, Size)> {
  var found = Set<(Size, Size)>()
  for (arrow, right, down) in [('←', -1, 0), ('→', 1, 0), ('↑', 0, -1), ('↓', 0, 1)] {
    for (x, y) in cells_with(cells, arrow) {
      found.add((patch_under(plan, x - right, y - down), patch_under(plan, x + right, y + down)))
    }
  }

  found
}

fn check_picture(plan: Plan) {
  (layout, cells) = (plan.layout, large_picture(plan))
  expect Set.of(cells_with(cells, '✗'))
    == Set.of(plan.pressing().clashes.map(clash => (clash.point.x * 8, clash.point.y * 4)))

  // This looks at one cell on the left side of each square, and one on its top.
  var pressed = Set<(Size, Size)>()
  for y in 0..layout.block.drawing.rows {
    for x in 0..layout.block.drawing.columns {
      for (right, down, strokes) in [(1, 0, ['┊', '│', '║']), (0, 1, ['┈', '─', '═'])] {
        [loose, straight, awkward] = strokes
        here = layout.block.drawing.patch_on(x, y)
        before = layout.block.drawing.patch_at(x - right, y - down) else continue
        cell = cells[y * 4 + right][x * 8 + down]
        if layout.seam_between(before, here) is some(id) {
          expect cell == if layout.seam(id).edge is none { awkward } else { straight }
          is_toward_here = layout.patches(plan.pressed_toward(id)).has(here)
          pressed.add(if is_toward_here { (before, here) } else { (here, before) })
        } else {
          expect (cell == loose) == (before != here)
        }
      }
    }
  }

  expect arrows(plan, cells) == pressed
}

test "the picture shows each seam's kind and pressing, and each clash" (any_plan: AnyPlan) {
  check_picture(any_plan.plan())
}

test "the picture of a busy block shows each seam's kind and pressing, and each clash" {
  for plan in busy_plans(40) + [ring("A+B")] { check_picture(plan) }
}

// The two ends of each side of a square that has one of these pieces on either side.
fn stretches_between(layout: Layout, a: PieceId, b: PieceId) -> List<(Point, Point)> {
  var found = List<(Point, Point)>()
  (drawing, in_a, in_b) = (layout.block.drawing, layout.patches(a), layout.patches(b))
  for y in 0..drawing.rows {
    for x in 0..drawing.columns {
      for (right, down) in [(1, 0), (0, 1)] {
        (here, some(next)) =
          (drawing.patch_on(x, y), drawing.patch_at(x + right, y + down)) else continue
        if (in_a.has(here) and in_b.has(next)) or (in_b.has(here) and in_a.has(next)) {
          found.push((Point { x: x + right, y: y + down }, Point { x: x + 1, y: y + 1 }))
        }
      }
    }
  }

  found
}

// `corners` are the seam's own, and `whole` is the large picture.
fn check_in_view(
  plan: Plan,
  whole: [List<Char>],
  focus: Focus,
  corners: [Point],
  size: (Int, Int),
) {
  stretches = stretches_between(plan.layout, focus.piece, focus.partner else panic("no seam"))
  if stretches.is_empty() { return }
  var frame = Frame.new(size)
  draw(edit frame, plan, focus)
  cells = frame.text().lines().map(line => line.char_list())
  scale = choose_scale(frame, plan, focus)

  var shown = List<Char>()
  for (from, to) in stretches {
    for row in scale.top + from.y * scale.down..=scale.top + to.y * scale.down {
      for column in scale.left + from.x * scale.across..=scale.left + to.x * scale.across {
        if cells.get(row)?.get(column) is some(cell) { shown.push(cell) }
      }
    }
  }

  expect not shown.is_empty()
  expect shown.all(cell => "{Stroke.focused.glyphs.trim()}←→↑↓!✗".char_list().has(cell))

  ends = stretches.flat_map(((from, to)) => [from, to])
  for points in [ends, corners] {
    marked = points.filter(point => whole[point.y * 4][point.x * 8] == '!')
    expect marked.is_empty() or marked.any(point => {
      cells.get(scale.top + point.y * scale.down)?.get(scale.left + point.x * scale.across) == '!'
    })
  }
}

// Tries each seam that's sewn, and each that could be sewn next, from either side.
fn check_seams_in_view(plan: Plan, size: (Int, Int)) {
  whole = large_picture(plan)
  for piece in plan.layout.pieces {
    :sewn(seam) = piece.kind else continue
    check_in_view(
      plan,
      whole,
      Focus { piece: seam.first, partner: seam.second },
      seam.corners,
      size,
    )
  }

  for piece in plan.layout.loose {
    for partner in plan.layout.loose.filter(other => other != piece) {
      check_in_view(plan, whole, Focus { piece, partner }, [], size)
    }
  }
}

test "in a frame of any size, part of the highlighted seam is in view, with a ! if it has one" (
  any_plan: AnyPlan,
  columns: u8,
  rows: u8,
) {
  check_seams_in_view(any_plan.plan(), (columns % 30 + 1, rows % 15 + 1))
}

test "each seam of a busy block is brought into view, with a ! if it has one" {
  size = each((1, 1), (9, 5), (40, 3))
  for plan in busy_plans(100) + [ring(""), ring("A+B")] { check_seams_in_view(plan, size) }
}
