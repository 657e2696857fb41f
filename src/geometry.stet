// Rectangles on the block's grid. Coordinates count grid squares from the top left corner, and the
// square at (x, y) lies to the right of grid line x and below grid line y.

pub data Rect { left: Size, top: Size, right: Size, bottom: Size }
  where left < right and top < bottom

pub fn Rect.width(self) -> Size { @right - @left }

pub fn Rect.height(self) -> Size { @bottom - @top }

pub fn Rect.has(self, x: Int, y: Int) -> Bool { @left <= x < @right and @top <= y < @bottom }

pub type Axis = x | y

pub fn Axis.other(self) -> Axis {
  if self is :x { :y } else { :x }
}

pub fn Rect.start(self, axis: Axis) -> Size {
  if axis is :x { @left } else { @top }
}

pub fn Rect.end(self, axis: Axis) -> Size {
  if axis is :x { @right } else { @bottom }
}

// Returns the smallest rectangle that holds both.
pub fn Rect.union(self, other: Rect) -> Rect {
  Rect {
    left: min(@left, other.left),
    top: min(@top, other.top),
    right: max(@right, other.right),
    bottom: max(@bottom, other.bottom),
  }
}

// A crossing of two grid lines.
pub data Point { x: Size, y: Size }
