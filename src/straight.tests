// Takes each 1 as a patch of one unit, and each 2 as a patch of the other.
fn edge_in(rows: Str) -> Edge? {
  var ones = List<Rect>(), twos = List<Rect>()
  for top, row in rows.split(';').list() {
    for left, mark in row.bytes {
      square = Rect { left, top, right: left + 1, bottom: top + 1 }
      if mark == '1' { ones.push(square) }
      if mark == '2' { twos.push(square) }
    }
  }

  shared_edge(ones, twos)
}

test "units that match along a whole side share it, in either order" {
  expect edge_in(each("112;112", "221;221")) == Edge { axis: :x, at: 2, from: 0, to: 2 }
  expect edge_in(each(".11;.22", ".22;.11")) == Edge { axis: :y, at: 1, from: 1, to: 3 }
}

test "the end of an L's arm is a complete edge" {
  expect edge_in("1..;112") == Edge { axis: :x, at: 2, from: 1, to: 2 }
}

test "part of a side, a corner, a broken edge and a gap aren't straight" {
  rows = each("12;1.", "1.;12;.2", "12;11", "1.;.2", "1.2", "1122;1..2;1122", "111;121;111", "1")
  expect edge_in(rows) is none
}

fn small_rects() -> List<Rect> {
  var rects = List<Rect>()
  for code in 0..256 {
    (left, top, right, bottom) = (code % 4, code / 4 % 4, code / 16 % 4 + 1, code / 64 + 1)
    if left < right and top < bottom { rects.push(Rect { left, top, right, bottom }) }
  }

  rects
}

test "two patches share an edge just when they make a rectangle together" {
  rects = small_rects()
  for a in rects {
    for b in rects {
      var is_filled_once = true
      for y in min(a.top, b.top)..max(a.bottom, b.bottom) {
        for x in min(a.left, b.left)..max(a.right, b.right) {
          if a.has(x, y) == b.has(x, y) { is_filled_once = false }
        }
      }

      expect (shared_edge([a], [b]) is not none) == is_filled_once
    }
  }
}
