// Decides whether two units can be joined by one straight seam. A unit is given as its patches, and
// needn't be a rectangle.
import ./geometry { Axis, Rect }

// A stretch of the grid line on which `axis` is `at`. So an edge on the x axis runs down the block.
pub data Edge { axis: Axis, at: Int, from: Int, to: Int }

spec fn covers(unit: [Rect], axis: Axis, across: Int, along: Int) -> Bool {
  any rect in unit {
    match axis {
      :x => rect.left <= across < rect.right and rect.top <= along < rect.bottom
      :y => rect.left <= along < rect.right and rect.top <= across < rect.bottom
    }
  }
}

// The rule, square by square. Each unit keeps to its own side of the line, and reaches that line
// all along the edge and nowhere else.
spec fn is_complete_edge(before: [Rect], after: [Rect], edge: Edge) -> Bool {
  edge.from < edge.to
    and (every along: Int {
      covers(before, edge.axis, edge.at - 1, along) == (edge.from <= along < edge.to)
    })
    and (every along: Int {
      covers(after, edge.axis, edge.at, along) == (edge.from <= along < edge.to)
    })
    and (every across: Int, along: Int {
      if covers(before, edge.axis, across, along) { across < edge.at }
    })
    and (every across: Int, along: Int {
      if covers(after, edge.axis, across, along) { across >= edge.at }
    })
}

// Returns the complete edge that the units share, if there is one.
pub fn shared_edge(a: [Rect], b: [Rect]) -> Edge? {
  claim if result is some(edge) { is_complete_edge(a, b, edge) or is_complete_edge(b, a, edge) }

  edge_between(a, b, :x)
    else edge_between(a, b, :y)
    else edge_between(b, a, :x)
    else edge_between(b, a, :y)
}

fn edge_between(before: [Rect], after: [Rect], axis: Axis) -> Edge? {
  claim if result is some(edge) { is_complete_edge(before, after, edge) }

  at = try before.map(rect => rect.end(axis)).max()
  if after.any(rect => rect.start(axis) < at) { return none }

  ending = before.filter(rect => rect.end(axis) == at)
  starting = after.filter(rect => rect.start(axis) == at)
  (from, to) = try unbroken_span(ending, axis.other())
  if unbroken_span(starting, axis.other()) != (from, to) { return none }
  Edge { axis, at, from, to }
}

// Returns how far these patches reach along an axis, or none if they leave a gap.
fn unbroken_span(rects: [Rect], axis: Axis) -> (Size, Size)? {
  claim if result is some((from, to)) {
    from < to and every along: Int {
      (any rect in rects { rect.start(axis) <= along < rect.end(axis) }) == (from <= along < to)
    }
  }

  from = try rects.map(rect => rect.start(axis)).min()
  to = try rects.map(rect => rect.end(axis)).max()
  for along in from..to {
    if not rects.any(rect => rect.start(axis) <= along < rect.end(axis)) { return none }
  }

  (from, to)
}
