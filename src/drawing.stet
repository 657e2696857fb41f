// Finds the patches in a grid of letters. Touching squares of one letter are one patch.
part proofs/drawing

import ./geometry { Rect, Turns }

// `name` is the letter, with a number after it if the letter draws more than one patch.
pub data Patch { name: Text, letter: Char, rect: Rect }

// A line of the block's file. The first is number 1.
pub data Line { number: Int, text: Str }

pub data Mistake { line: Int, message: Text }

// This knows every kind of space, such as a non-breaking one, which `trim` doesn't.
pub fn Line.is_blank(self) -> Bool { @text.char_list().all(char => char.is_space()) }

pub fn Line.mistake(self, message: Str) -> Mistake { Mistake { line: @number, message } }

// The patches cover the grid exactly, and are in reading order. Elsewhere a patch is known by its
// position in that list.
pub type Drawing {
  pub readonly columns: Size,
  pub readonly rows: Size,
  pub readonly patches: List<Patch>,
  patch_by_square: List<List<Size>>,
}
  claim @patch_by_square.size == @rows and every row in @patch_by_square { row.size == @columns }
  claim every patch in @patches { patch.rect.right <= @columns and patch.rect.bottom <= @rows }
  claim every y, row in @patch_by_square { covers_row(@patches, row, y) }
  claim are_apart(@patches)

spec fn is_inside(rect: Rect, x: Int, y: Int) -> Bool {
  rect.left <= x < rect.right and rect.top <= y < rect.bottom
}

spec fn covers_row(patches: [Patch], row: [Size], y: Int) -> Bool {
  every x, index in row {
    patches.get(index) is some(patch) and is_inside(patch.rect, x, y)
  }
}

spec fn are_apart(patches: [Patch]) -> Bool {
  every later in 0..patches.size {
    every earlier in 0..later { not overlap(patches[earlier].rect, patches[later].rect) }
  }
}

spec fn overlap(a: Rect, b: Rect) -> Bool {
  a.left < b.right and b.left < a.right and a.top < b.bottom and b.top < a.bottom
}

// The patch that's drawn over a square, found without the table of squares.
pub spec fn Drawing.owner(self, x: Int, y: Int) -> Size {
  @patches.find_where(patch => is_inside(patch.rect, x, y)) else @patches.size
}

pub fn Drawing.bounds(self) -> Rect { Rect { left: 0, top: 0, right: @columns, bottom: @rows } }

// The square has to be inside the block.
pub fn Drawing.patch_on(self, x: Size, y: Size) -> Size {
  // Just one patch has the square.
  claim result < @patches.size and result == @owner(x, y)
  claim every index, patch in @patches { patch.rect.has(x, y) == (index == result) }

  @patch_by_square[y][x]
}

// A quarter turn clockwise takes the left column to the top row, and the top row to the right.
pub spec fn Drawing.turned_owner(self, turns: Int, x: Int, y: Int) -> Size {
  match turns {
    1 => @owner(y, @rows - 1 - x)
    2 => @owner(@columns - 1 - x, @rows - 1 - y)
    3 => @owner(@columns - 1 - y, x)
    else => @owner(x, y)
  }
}

// Returns the patch on this square once the block has been given some quarter turns clockwise.
pub fn Drawing.turned_patch(self, turns: Turns, x: Size, y: Size) -> Size {
  claim result == @turned_owner(turns, x, y)
  claim @patches[result].rect.within(@bounds(), turns).has(x, y)

  match turns {
    0 => @patch_on(x, y)
    1 => @patch_on(y, @rows - 1 - x)
    2 => @patch_on(@columns - 1 - x, @rows - 1 - y)
    3 => @patch_on(@columns - 1 - y, x)
  }
}

// Returns none outside the block.
pub fn Drawing.patch_at(self, x: Int, y: Int) -> Size? {
  row = try @patch_by_square.get(y)
  try row.get(x)
}

// Returns the patch across each grid square of this one's sides, so a long neighbor is repeated.
pub fn Drawing.neighbors(self, patch: Size) -> List<Size> {
  rect = @patches[patch].rect
  var squares = List<(Int, Int)>()
  for x in rect.left..rect.right { squares.extend([(x, rect.top - 1), (x, rect.bottom)]) }
  for y in rect.top..rect.bottom { squares.extend([(rect.left - 1, y), (rect.right, y)]) }
  squares.filter_map(((x, y)) => @patch_at(x, y))
}

pub fn read(lines: [Line]) -> Drawing {
  require not lines.is_empty() and not lines[0].is_blank()

  letters = read_letters(lines)
  var patches = List<Patch>(), patch_by_square = List<List<Size>>()
  for y, row in letters {
    invariant patch_by_square.size == y and are_apart(patches)
    invariant every done in patch_by_square { done.size == letters[0].size }

    var found = List<Size>()
    for x, letter in row {
      invariant found.size == x and covers_row(patches, found, y) and are_apart(patches)
      invariant every down, done in patch_by_square { covers_row(patches, done, down) }
      invariant every patch in patches { is_island(letters, patch.rect, patch.letter) }
      invariant every patch in patches { (patch.rect.top, patch.rect.left) < (y, x) }

      if x > 0 and row[x - 1] == letter {
        found.push(found[x - 1])
      } else if y > 0 and letters[y - 1][x] == letter {
        found.push(patch_by_square[y - 1][x])
      } else {
        rect = rectangle_from(letters, x, y) else fail lines[y].mistake(
          "the patch {letter} that starts at square {x + 1} isn't a rectangle"
        )

        prove every patch in patches { not overlap(patch.rect, rect) } by {
          islands_are_apart(letters, patch.rect, patch.letter, rect, letter)
        }

        found.push(patches.size)
        patches.push(Patch { name: "{letter}", letter, rect })
      }
    }

    patch_by_square.push(found)
  }

  number_repeated_letters(edit patches)
  Drawing { columns: letters[0].size, rows: letters.size, patches, patch_by_square }
}

fn read_letters(lines: [Line]) -> List<List<Char>> {
  claim if succeeds {
    every row in result { row.size == result[0].size }
  }

  var rows = List<List<Char>>()
  for line in lines {
    row = line.text.char_list().filter(char => not char.is_space())
    if row.find_where(char => char is not 'A'..='Z' | 'a'..='z') is some(x) {
      fail line.mistake("square {x + 1} isn't a letter from A to Z")
    }

    if rows.first() is some(first) and first.size != row.size {
      squares = row.size.with_noun("square", "squares")
      fail line.mistake("this row has {squares}, but the first has {first.size}")
    }

    rows.push(row)
  }

  rows
}

// Returns the patch whose top left square this is, or none if its letter spreads to another shape.
fn rectangle_from(letters: [List<Char>], left: Size, top: Size) -> Rect? {
  proved require every row in letters { row.size == letters[0].size }
  claim if result is some(found) {
    found.left == left and found.top == top and is_island(letters, found, letters[top][left])
  }

  letter = letters[top][left]
  var right = left + 1, bottom = top + 1
  while right < letters[top].size and letters[top][right] == letter { right += 1 }
  while bottom < letters.size and letters[bottom][left] == letter { bottom += 1 }

  rect = Rect { left, top, right, bottom }
  for y in max(top - 1, 0)..min(bottom + 1, letters.size) {
    invariant every down in top - 1..y {
      every across in left - 1..right + 1 { agrees(letters, rect, letter, across, down) }
    }

    for x in max(left - 1, 0)..min(right + 1, letters[y].size) {
      is_diagonal = not (left <= x < right) and not (top <= y < bottom)
      if not is_diagonal and (letters[y][x] == letter) != rect.has(x, y) { return none }
    }
  }

  rect
}

fn number_repeated_letters(edit patches: [Patch]) {
  var totals = Map<Char, Int>(), seen = Map<Char, Int>()
  for patch in patches { totals.increment(patch.letter) }
  for edit patch in patches {
    seen.increment(patch.letter)
    if totals[patch.letter] > 1 { patch.name.add_int(seen[patch.letter]) }
  }
}
