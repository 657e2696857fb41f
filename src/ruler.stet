// Turns grid squares into exact lengths, and reads and writes those as a quilter would.
import ./geometry { Rect }

pub type Length = Decimal(4)

const steps_per_whole = 10_000
const steps_per_sixteenth = 625

pub table Units | symbol: Str | usual_square: Length | usual_allowance: Length {
  inches        | "in"        | 2                    | 0.25
  centimeters   | "cm"        | 5                    | 0.75
}

// `square` is the side of one grid square in the finished block.
pub data Ruler { units: Units, square: Length, allowance: Length }

pub data Measurements { width: Length, height: Length }

pub fn Ruler.finished_size(self, rect: Rect) -> Measurements {
  claim result.width == @square * (rect.right - rect.left)
  claim result.height == @square * (rect.bottom - rect.top)

  Measurements { width: @square * rect.width(), height: @square * rect.height() }
}

// The size to cut a patch, which is also what a sewn unit should measure from raw edge to raw edge.
pub fn Ruler.cut_size(self, rect: Rect) -> Measurements {
  claim result.width == @allowance + @square * (rect.right - rect.left) + @allowance
  claim result.height == @allowance + @square * (rect.bottom - rect.top) + @allowance

  @with_allowance(@finished_size(rect))
}

pub fn Ruler.with_allowance(self, finished: Measurements) -> Measurements {
  claim result.width == @allowance + finished.width + @allowance
  claim result.height == @allowance + finished.height + @allowance

  Measurements { width: finished.width + @allowance * 2, height: finished.height + @allowance * 2 }
}

// A seam uses up one allowance of each piece. What's left is just the size that the next seam
// needs, so a block never grows or shrinks as it's sewn.
pub proof fn sewn_pieces_fit(ruler: Ruler, a: Rect, b: Rect, both: Rect) {
  claim if both.left == a.left and a.right == b.left and b.right == both.right {
    ruler.cut_size(a).width + ruler.cut_size(b).width - ruler.allowance * 2
      == ruler.cut_size(both).width
  }

  claim if both.top == a.top and a.bottom == b.top and b.bottom == both.bottom {
    ruler.cut_size(a).height + ruler.cut_size(b).height - ruler.allowance * 2
      == ruler.cut_size(both).height
  }
}

// Returns whether the cut size of this many squares is a number that a Length can hold.
pub fn Ruler.can_measure(self, squares: Size) -> Bool {
  i128(@square.units) * squares + i128(@allowance.units) * 2 <= Int.max_value()
}

// Reads a length such as 2, 2.5, 1/4 or 1 1/2. Returns none unless it's exact and above zero.
pub fn read_length(text: Str) -> Length? {
  length = try match text.words().list() {
    [word] if word.contains("/") => read_fraction("0", word)
    [word] => Length.read(word)
    [whole, fraction] => read_fraction(whole, fraction)
    else => none
  }

  if length > 0 { length } else { none }
}

fn read_fraction(whole: Str, fraction: Str) -> Length? {
  (above, some(below)) = fraction.cut('/') else return none
  steps = i128(try above.parse_digits(10)) * steps_per_whole
  divisor = i128(try below.parse_digits(10))
  if divisor == 0 or steps % divisor != 0 { return none }
  Length.units(try Int.of(i128(try whole.parse_digits(10)) * steps_per_whole + steps / divisor))
}

// Inches are written as fractions when they're on a ruler's sixteenths.
fn Ruler.number(self, length: Length) -> Text {
  (whole, part) = (length.units / steps_per_whole, length.units % steps_per_whole)
  if @units is :centimeters or part == 0 or part % steps_per_sixteenth != 0 {
    return length.text().without_trailing_zeros()
  }

  common = part.gcd(steps_per_whole)
  fraction = "{part / common}/{steps_per_whole / common}"
  if whole == 0 { fraction } else { "{whole} {fraction}" }
}

pub fn Ruler.length_text(self, length: Length) -> Text { "{@number(length)} {@units.symbol}" }

pub fn Ruler.size_text(self, size: Measurements) -> Text {
  "{@number(size.width)} × {@length_text(size.height)}"
}
