fn drawn(rows: Str) -> Drawing {
  var lines = List<Line>()
  for text in rows.split(';') { lines.push(Line { number: lines.size + 1, text }) }
  read(lines)
}

fn names(rows: Str) -> Text { drawn(rows).patches.map(patch => patch.name).join(" ") }

test "touching squares of a letter are one patch, and a repeated letter is numbered" {
  expect names("AAB;AAB;CCC") == "A B C"
  expect names("ABA;BAB") == "A1 B1 A2 B2 A3 B3"
  expect names("A a\tA") == "A1 a A2"
  expect drawn("ABB;CBB").patches[1].rect == Rect { left: 1, top: 0, right: 3, bottom: 2 }
}

test "a patch that isn't a rectangle is refused" {
  rows = each("AA;AB", "AA;BA", "AB;AA", "BA;AA", "AAA;ABA;AAA", "ABA;AAA", "AAB;CAA")
  expect drawn(rows) fails Mistake { line: 1, .. }
}

test "a ragged row and a square that isn't a letter are refused" {
  expect drawn("AB;C") fails Mistake {
    line: 2,
    message: "this row has 1 square, but the first has 2",
  }

  expect drawn("AB;C.") fails Mistake { line: 2, message: "square 2 isn't a letter from A to Z" }
}

// The letters' shapes are all rectangles unless some 2 by 2 window holds a letter just three times.
fn has_bend(grid: [[Char; 3]; 3]) -> Bool {
  for y in 0..2 {
    for x in 0..2 {
      window = [grid[y][x], grid[y][x + 1], grid[y + 1][x], grid[y + 1][x + 1]]
      if window.any(a => window.count(b => a == b) == 3) { return true }
    }
  }

  false
}

test "in every 3 by 3 drawing of three letters, each square is in one patch, or it's refused" {
  for code in 0..3.pow(9) {
    var grid = [['A'; 3]; 3]
    for at in 0..9 {
      grid[at / 3][at % 3] = "ABC".char_list()[code / 3.pow(at) % 3]
    }

    rows = grid.map(row => "{row[0]}{row[1]}{row[2]}").join(";")
    if has_bend(grid) {
      expect drawn(rows) fails Mistake { .. }
      continue
    }

    drawing = drawn(rows)
    for at in 0..9 {
      (x, y) = (at % 3, at / 3)
      patch = drawing.patches[drawing.patch_at(x, y) else panic("a square has no patch")]
      expect patch.rect.has(x, y) and patch.letter == grid[y][x]
      expect drawing.patches.count(other => other.rect.has(x, y)) == 1
    }
  }
}
