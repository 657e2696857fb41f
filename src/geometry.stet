// Rectangles on the block's grid. Coordinates count grid squares from the top left corner, and the
// square at (x, y) lies to the right of grid line x and below grid line y.

pub data Rect { left: Size, top: Size, right: Size, bottom: Size }
  where left < right and top < bottom

pub fn Rect.width(self) -> Size { @right - @left }

pub fn Rect.height(self) -> Size { @bottom - @top }

pub fn Rect.has(self, x: Int, y: Int) -> Bool { @left <= x < @right and @top <= y < @bottom }
