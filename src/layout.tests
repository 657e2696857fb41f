import ./samples { AnyBlock, joined_anyhow, laid_out }

fn rows(layout: Layout) -> List<Text> {
  List.filled_by(layout.pieces.size, id => "{layout.noun(id)} {layout.name_of(id)}")
}

test "pieces are listed with each unit before its parts" {
  layout = laid_out("ABC;DEF", "A+B B+C E+F")
  expect rows(layout).join(", ")
    == "strip of 3 A+B+C, pair A+B, patch A, patch B, patch C, patch D, pair E+F, patch E, patch F"
  expect layout.place_of(3) == Place { loose: 0, path: [:first, :second] }
  expect layout.place_of(6) == Place { loose: 2, path: [] }
  expect layout.seam_between(1, 2) == 0 and layout.seam_between(0, 3) is none
  expect rows(laid_out("ABC;DEF", "A+B D+E A+D"))[0] == "unit of 4 A…E"
  expect rows(laid_out("AB", "A+B"))[0] == "block A+B"
}

test "a join along part of an edge leaves an inside corner, and the next one turns it" {
  layout = laid_out("AB;AC", "A+B A+C")
  for id in [0, 1] {
    expect layout.seam(id).edge is none and layout.seam(id).corners == [Point { x: 1, y: 1 }]
  }
}

test "a border is straight even if it goes on a unit that took an awkward seam" {
  layout = laid_out("ABD;ACD", "A+B A+C A+D")
  expect layout.seam(0).edge == Edge { axis: :x, at: 2, from: 0, to: 2 }
}

test "pieces that meet only at a corner don't touch" {
  layout = laid_out("AB;CD", "")
  expect not layout.are_touching(0, 3) and not layout.are_touching(2, 1)
  expect [(0, 1), (1, 0), (0, 2), (2, 0)].all(((a, b)) => layout.are_touching(a, b))
}

// The squares of a unit, found from the outline alone.
fn squares(block: Block, unit: Unit) -> List<(Int, Int)> {
  match unit {
    :sewn(first, second, _) => squares(block, first) + squares(block, second)
    :patch(patch) => {
      all = List.filled_by(36, at => (at % 6, at / 6))
      all.filter(((x, y)) => block.drawing.patches[patch].rect.has(x, y))
    }
  }
}

// Whether one unit's farthest squares in some direction are an unbroken run that has exactly the
// other's nearest squares next to it.
fn fit_together(a: [(Int, Int)], b: [(Int, Int)]) -> Bool {
  [(1, 0), (-1, 0), (0, 1), (0, -1)].any(((right, down)) => {
    ours = a.map(((x, y)) => (x * right + y * down, x * down + y * right))
    theirs = b.map(((x, y)) => (x * right + y * down - 1, x * down + y * right))
    line = ours.map(square => square.0).max() else panic("a unit has squares")
    run = ours.filter(square => square.0 == line).sorted()
    theirs.filter(square => square.0 <= line).sorted() == run
      and run[run.size - 1].1 - run[0].1 + 1 == run.size
  })
}

fn straightness(block: Block, unit: Unit) -> List<Bool> {
  :sewn(first, second, _) = unit else return []
  var found: List<Bool> = [fit_together(squares(block, first), squares(block, second))]
  found + straightness(block, first) + straightness(block, second)
}

test "a seam is straight just when the squares say so" (sample: AnyBlock, choices: [u8; 30]) {
  block = sample.block()
  outline = joined_anyhow(block, choices)
  layout = Layout.new(block, outline)
  seams = layout.pieces.filter_map(piece => if piece.kind is :sewn(seam) { seam } else { none })
  expect seams.map(seam => seam.edge is not none)
    == outline.loose.flat_map(unit => straightness(block, unit))
  expect seams.all(seam => seam.edge is none or seam.corners.is_empty())
}
