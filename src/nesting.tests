import ./plan { Plan }
import ./samples { AnyBlock, drawn, joined, joined_anyhow, laid_out }

const pinwheel = "AAB;DEB;DCC"

fn finished(text: Str, joins: Str = "") -> Layout {
  Layout.new(drawn(text), nest_the_rest(laid_out(text, joins), joined(drawn(text), joins)))
}

fn nesting(layout: Layout, id: PieceId = 0) -> Text {
  :sewn(seam) = layout.pieces[id].kind else return layout.name_of(id)
  "({nesting(layout, seam.first)} {nesting(layout, seam.second)})"
}

fn stuck(text: Str, joins: Str) -> Text {
  layout = laid_out(text, joins)
  stuck_pieces(layout).keys().sorted().map(id => layout.name_of(id)).join(" ")
}

test "a grid is sewn in rows, and a log cabin from its center" {
  expect nesting(finished("ABCD;EFGH")) == "(((A B) (C D)) ((E F) (G H)))"
  expect nesting(finished("DDD;EAB;ECC")) == "(D (E ((A B) C)))"
}

test "what the quilter has joined is kept" {
  expect nesting(finished("AB;CD", "A+C")) == "((A C) (B D))"
}

test "the units between the block's main lines stay whole, and turned copies are nested alike" {
  expect nesting(finished("ABCDDD;ABCEEE;ABCFFF;GGGJKL;HHHJKL;IIIJKL"))
    == "(((A (B C)) (D (E F))) ((G (H I)) (J (K L))))"
  expect nesting(finished("ABC;DDD;CBA")) == "((A1 (B1 C1)) (D ((C2 B2) A2)))"
}

test "a pinwheel is stuck from the start, but the patches beside it aren't" {
  expect stuck(pinwheel, "") == "A B D E C"
  expect stuck("AABF;DEBG;DCCG", "") == "A B D E C"
  expect finished("AABF;DEBG;DCCG").loose.size == 6
}

test "straight joins can lead to a dead end" {
  expect stuck("ABC;DEF;GHI", "A+B C+F H+I") == ""
  expect stuck("ABC;DEF;GHI", "A+B C+F H+I D+G") == "A+B C+F D+G E H+I"
}

// Tries every order of joining two rectangles into one.
fn can_finish(rects: [Rect], edit dead_ends: Set<List<Rect>>) -> Bool {
  if rects.size == 1 { return true }
  if dead_ends.has(rects) { return false }
  for at, a in rects {
    for b in rects[at + 1..] {
      both = a.union(b)
      if both.width() * both.height() != a.width() * a.height() + b.width() * b.height() {
        continue
      }

      rest = rects.filter(rect => rect != b).map(rect => if rect == a { both } else { rect })
      if can_finish(rest, edit dead_ends) { return true }
    }
  }

  dead_ends.add(copy rects)
  false
}

test "a block is stuck just when no order of straight joins finishes it" (sample: AnyBlock) {
  block = AnyBlock { ..sample, columns: min(sample.columns, 4), rows: min(sample.rows, 4) }.block()
  var dead_ends = Set<List<Rect>>()
  expect stuck_pieces(Layout.new(block, joined(block, ""))).is_empty()
    == can_finish(block.drawing.patches.map(patch => patch.rect), edit dead_ends)
}

test "nesting adds only straight seams, and finishes unless it's stuck" (
  sample: AnyBlock,
  choices: List<u8>,
) {
  block = sample.block()
  before = Plan.new(block, joined_anyhow(block, choices))
  after = Plan.new(block, nest_the_rest(before.layout, before.outline))
  expect after.awkward_count() == before.awkward_count()
  expect (after.layout.loose.size == 1) == stuck_pieces(before.layout).is_empty()
}
