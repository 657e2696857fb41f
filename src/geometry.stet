// Rectangles on the block's grid. Coordinates count grid squares from the top left corner, and the
// square at (x, y) lies to the right of grid line x and below grid line y.

pub data Rect { left: Size, top: Size, right: Size, bottom: Size }
  where left < right and top < bottom

pub fn Rect.width(self) -> Size { @right - @left }

pub fn Rect.height(self) -> Size { @bottom - @top }

pub fn Rect.has(self, x: Int, y: Int) -> Bool { @left <= x < @right and @top <= y < @bottom }

// Quarter turns clockwise.
pub type Turns = Int where 0 <= it <= 3

pub type Axis = x | y

pub fn Axis.other(self) -> Axis {
  if self is :x { :y } else { :x }
}

pub fn Rect.start(self, axis: Axis) -> Size {
  if axis is :x { @left } else { @top }
}

pub fn Rect.end(self, axis: Axis) -> Size {
  if axis is :x { @right } else { @bottom }
}

// Returns the smallest rectangle that holds both.
pub fn Rect.union(self, other: Rect) -> Rect {
  Rect {
    left: min(@left, other.left),
    top: min(@top, other.top),
    right: max(@right, other.right),
    bottom: max(@bottom, other.bottom),
  }
}

// The area holds all of these, and they reach each of its sides.
pub spec fn is_bounds(area: Rect, rects: [Rect]) -> Bool {
  opaque

  (every rect in rects { area.left <= rect.left and rect.right <= area.right })
    and (every rect in rects { area.top <= rect.top and rect.bottom <= area.bottom })
    and (any rect in rects { rect.left == area.left })
    and (any rect in rects { rect.top == area.top })
    and (any rect in rects { rect.right == area.right })
    and (any rect in rects { rect.bottom == area.bottom })
}

pub proof fn union_is_bounds(a: Rect, in_a: [Rect], b: Rect, in_b: [Rect]) {
  require is_bounds(a, in_a) and is_bounds(b, in_b)
  claim is_bounds(a.union(b), in_a + in_b)
}

pub fn enclosing(rects: [Rect]) -> Rect {
  require not rects.is_empty()

  var area = rects[0]
  for rect in rects { area = area.union(rect) }
  area
}

// Where this lies from the top left of an area that holds it, once that's been given some quarter
// turns clockwise.
pub fn Rect.within(self, area: Rect, turns: Size) -> Rect {
  (left, right) = (@left - area.left, area.right - @right)
  (top, bottom) = (@top - area.top, area.bottom - @bottom)
  (x, y) = [(left, top), (bottom, left), (right, bottom), (top, right)][turns % 4]
  (width, height) = if turns % 2 == 0 { (@width(), @height()) } else { (@height(), @width()) }
  Rect { left: x, top: y, right: x + width, bottom: y + height }
}

// A crossing of two grid lines.
pub data Point { x: Size, y: Size }
