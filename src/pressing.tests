import random
import ./plan { Plan }
import ./samples {
  AnyBlock, busy_plans, joined, joined_anyhow, planned, pressed_anyhow, with_rest_nested,
}

// Names the part that each seam is pressed toward, in the outline's order.
fn directions(layout: Layout) -> Text {
  var names = List<Text>()
  for id, side in Pressing.new(layout).toward {
    if side is some(toward) { names.push(layout.name_of(layout.seam(id).part(toward))) }
  }

  names.join(" ")
}

fn pressed(text: Str, joins: Str, pressed_toward: Str = "") -> Layout {
  planned(text, joins, pressed_toward).layout
}

test "a seam that meets no other goes to the darker side, or else to the simpler one" {
  expect directions(pressed("AB", "A+B")) == "A" and directions(pressed("BA", "A+B")) == "A"
  expect directions(pressed("fabric: B = navy;AB", "A+B")) == "B"
  expect directions(pressed("fabric: A B C = red;ABC", "A+B A+C")) == "C A"
}

test "seams that meet alternate, even if one then goes to the lighter side" {
  layout = pressed("AB;CD", "A+B C+D A+C")
  expect directions(layout) == "A+B A D"
  expect Pressing.new(layout).meetings.map(meeting => meeting.point) == [Point { x: 1, y: 1 }]
}

test "seams that are offset, or that cross, don't meet" {
  expect Pressing.new(pressed("ABB;CCD", "A+B C+D A+C")).meetings.is_empty()
  expect Pressing.new(pressed("AB;CD", "A+B")).meetings.is_empty()
}

test "the others follow a seam that's pressed by hand" {
  joins = "A+B C+D E+F"
  expect directions(pressed("AB;CD;EF", joins)) == "A D E"
  expect directions(pressed("AB;CD;EF", joins, "F")) == "B C F"
}

test "two choices that disagree leave one marked meeting between them" {
  layout = pressed("AB;CD;EF;GH", "A+B C+D E+F G+H", "A G")
  expect Pressing.new(layout).clashes.map(clash => clash.point) == [Point { x: 1, y: 2 }]
}

// The seam between two squares, and whether it's pressed toward the first of them.
fn lie(layout: Layout, pressing: Pressing, a: (Int, Int), b: (Int, Int)) -> (PieceId, Bool)? {
  for id, piece in layout.pieces {
    :sewn(seam) = piece.kind else continue
    under = layout.rects_of(seam.part(pressing.side(id)))
    over = layout.rects_of(seam.part(pressing.side(id).other()))
    if under.any(r => r.has(a.0, a.1)) and over.any(r => r.has(b.0, b.1)) { return (id, true) }
    if under.any(r => r.has(b.0, b.1)) and over.any(r => r.has(a.0, a.1)) { return (id, false) }
  }

  none
}

test "the marks are just where the squares show two seams lying the same way" (
  sample: AnyBlock,
  choices: [u8; 30],
  by_hand: List<(u8, Side)>,
) {
  block = sample.block()
  layout = pressed_anyhow(block, choices, by_hand).layout
  pressing = Pressing.new(layout)

  var expected = List<Point>()
  for y in 1..sample.rows {
    for x in 1..sample.columns {
      around = [(x - 1, y - 1), (x, y - 1), (x - 1, y), (x, y)]
      [a, b, c, d] = around
      if Set.of(around.map(at => block.drawing.patch_at(at.0, at.1))).size < 4 { continue }
      for (one, other) in [((a, b), (c, d)), ((a, c), (b, d))] {
        first = lie(layout, pressing, one.0, one.1) else continue
        second = lie(layout, pressing, other.0, other.1) else continue
        if first.0 != second.0 and first.1 == second.1 { expected.push(Point { x, y }) }
      }
    }
  }

  expect pressing.clashes.map(clash => clash.point) == expected
}

test "with straight seams and none pressed by hand, all that meet lie opposite" (
  sample: AnyBlock,
  choices: [u8; 12],
) {
  block = sample.block()
  var plan = Plan.new(block, joined(block, ""))
  for count in 1..=choices.size {
    next = Plan.new(block, joined_anyhow(block, choices[..count]))
    if next.awkward_count() == 0 { plan = next }
  }

  expect plan.pressing().clashes.is_empty()
  expect with_rest_nested(plan).pressing().clashes.is_empty()
}

// The places in the outline of each two loose pieces that would join straight.
fn straight_joins(layout: Layout) -> List<(Size, Size)> {
  var pairs = List<(Size, Size)>()
  for later, b in layout.loose {
    for earlier, a in layout.loose[..later] {
      if layout.shared_edge(a, b) is not none { pairs.push((earlier, later)) }
    }
  }

  pairs
}

test "seams lie opposite after each of a long run of straight joins, in any order" {
  var rng = random.new(1), meeting_count = 0
  for busy in busy_plans(100) {
    block = busy.layout.block
    var plan = Plan.new(block, joined(block, ""))
    while rng.choice(straight_joins(plan.layout)) is some((earlier, later)) {
      var outline = plan.outline
      outline.join(earlier, later)
      plan = Plan.new(block, outline)
      expect plan.pressing().clashes.is_empty()
    }

    meeting_count += plan.pressing().meetings.size
  }

  expect meeting_count >= 100
}

test "outward goes to fewer patches, then to less area, then to the darker, then to the first" {
  expect directions(pressed("press: outward;CCCBA", "A+B A+C")) == "C A"
  expect directions(pressed("press: outward;AAB", "A+B")) == "B"
  expect directions(pressed("press: outward;BA", "A+B")) == "A"
  expect directions(pressed("press: outward;fabric: A B = red;BA", "A+B")) == "B"
}

test "an awkward seam goes outward too, while the block is unfinished and after" {
  expect directions(pressed("press: outward;CB;AA", "B+A")) == "B"
  expect directions(pressed("press: outward;CB;AA", "B+A C+B")) == "C B"
}

test "an awkward part's area is that of its patches, and not of the rectangle around them" {
  expect directions(pressed("press: outward;ACCC;ACCC;ADDD;BBBB", "A+B C+D A+C")) == "A+B A D"
}
