// Why the patches that are found in a grid can't overlap.
part of drawing

spec fn has_letter(letters: [List<Char>], x: Int, y: Int, letter: Char) -> Bool {
  0 <= y < letters.size and 0 <= x < letters[y].size and letters[y][x] == letter
}

// A square at or around the rectangle has its letter just if it's inside. One that's off a corner
// may have any.
spec fn agrees(letters: [List<Char>], rect: Rect, letter: Char, x: Int, y: Int) -> Bool {
  (is_in_columns, is_in_rows) = (rect.left <= x < rect.right, rect.top <= y < rect.bottom)
  if is_in_columns or is_in_rows {
    has_letter(letters, x, y, letter) == (is_in_columns and is_in_rows)
  }
}

// The letter fills the rectangle, and isn't on any square beside it.
spec fn is_island(letters: [List<Char>], rect: Rect, letter: Char) -> Bool {
  rect.bottom <= letters.size
    and rect.right <= letters[rect.top].size
    and every y in rect.top - 1..rect.bottom + 1 {
      every x in rect.left - 1..rect.right + 1 { agrees(letters, rect, letter, x, y) }
    }
}

proof fn islands_are_apart(
  letters: [List<Char>],
  a: Rect,
  a_letter: Char,
  b: Rect,
  b_letter: Char,
) {
  require is_island(letters, a, a_letter) and is_island(letters, b, b_letter)
  claim if overlap(a, b) { a.left == b.left and a.top == b.top }

  if overlap(a, b) {
    (x, y) = (max(a.left, b.left), max(a.top, b.top))
    prove has_letter(letters, x, y, a_letter) and has_letter(letters, x, y, b_letter)
    prove not has_letter(letters, x - 1, y, a_letter)
      and not has_letter(letters, x, y - 1, a_letter)
  }
}
