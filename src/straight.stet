// Decides whether two units can be joined by one straight seam. A unit is given as its patches, and
// needn't be a rectangle.
import ./geometry { Axis, Rect }

// A stretch of the grid line on which `axis` is `at`. So an edge on the x axis runs down the block.
pub data Edge { axis: Axis, at: Int, from: Int, to: Int }

spec fn covers(unit: [Rect], axis: Axis, across: Int, along: Int) -> Bool {
  any rect in unit {
    match axis {
      :x => rect.left <= across < rect.right and rect.top <= along < rect.bottom
      :y => rect.left <= along < rect.right and rect.top <= across < rect.bottom
    }
  }
}

// The rule, square by square. Each unit keeps to its own side of the line, and reaches that line
// all along the edge and nowhere else.
spec fn is_complete_edge(before: [Rect], after: [Rect], edge: Edge) -> Bool {
  edge.from < edge.to
    and (every along: Int {
      covers(before, edge.axis, edge.at - 1, along) == (edge.from <= along < edge.to)
    })
    and (every along: Int {
      covers(after, edge.axis, edge.at, along) == (edge.from <= along < edge.to)
    })
    and (every across: Int, along: Int {
      if covers(before, edge.axis, across, along) { across < edge.at }
    })
    and (every across: Int, along: Int {
      if covers(after, edge.axis, across, along) { across >= edge.at }
    })
}

// `found` is a complete edge that the units share. It's none only if there isn't one, so no
// straight seam is called awkward.
pub spec fn is_shared_edge(a: [Rect], b: [Rect], found: Edge?) -> Bool {
  opaque

  match found {
    some(edge) => is_complete_edge(a, b, edge) or is_complete_edge(b, a, edge)
    none => every edge: Edge {
      not is_complete_edge(a, b, edge) and not is_complete_edge(b, a, edge)
    }
  }
}

// Returns the complete edge that the units share, if there is one.
pub fn shared_edge(a: [Rect], b: [Rect]) -> Edge? {
  claim is_shared_edge(a, b, result)

  edge_between(a, b, :x)
    else edge_between(a, b, :y)
    else edge_between(b, a, :x)
    else edge_between(b, a, :y)
}

pub spec fn lie_either_side(before: [Rect], after: [Rect], edge: Edge) -> Bool {
  (every rect in before { rect.end(edge.axis) <= edge.at })
    and (every rect in after { rect.start(edge.axis) >= edge.at })
}

// Sewing right along a straight seam's line never runs through a patch of either unit.
pub proof fn edge_lies_between(a: [Rect], b: [Rect], edge: Edge) {
  require is_shared_edge(a, b, edge)
  claim lie_either_side(a, b, edge) or lie_either_side(b, a, edge)

  if is_complete_edge(a, b, edge) {
    patches_along_edge(a, b, edge)
  } else {
    patches_along_edge(b, a, edge)
  }
}

fn edge_between(before: [Rect], after: [Rect], axis: Axis) -> Edge? {
  claim if result is some(edge) { is_complete_edge(before, after, edge) }
  claim every edge: Edge {
    if edge.axis == axis and is_complete_edge(before, after, edge) { result is not none }
  }

  prove every edge: Edge {
    if edge.axis == axis and is_complete_edge(before, after, edge) {
      (every rect in before { rect.end(axis) <= edge.at })
        and (any rect in before { rect.end(axis) == edge.at })
        and (every rect in after { rect.start(axis) >= edge.at })
        and fills(
          before.filter(rect => rect.end(axis) == edge.at),
          axis.other(),
          edge.from,
          edge.to,
        )
        and fills(
          after.filter(rect => rect.start(axis) == edge.at),
          axis.other(),
          edge.from,
          edge.to,
        )
    }
  } by {
    patches_along_edge(before, after, edge)
  }

  at = try before.map(rect => rect.end(axis)).max()
  if after.any(rect => rect.start(axis) < at) { return none }

  ending = before.filter(rect => rect.end(axis) == at)
  starting = after.filter(rect => rect.start(axis) == at)
  (from, to) = try unbroken_span(ending, axis.other())
  if unbroken_span(starting, axis.other()) != (from, to) { return none }
  Edge { axis, at, from, to }
}

// Returns how far these patches reach along an axis, or none if they leave a gap.
fn unbroken_span(rects: [Rect], axis: Axis) -> (Size, Size)? {
  claim if result is some((from, to)) { fills(rects, axis, from, to) }
  claim every from: Int, to: Int {
    if fills(rects, axis, from, to) { result is some(span) and span.0 == from and span.1 == to }
  }

  prove every from: Int, to: Int {
    if fills(rects, axis, from, to) {
      (every rect in rects { from <= rect.start(axis) and rect.end(axis) <= to })
        and (any rect in rects { rect.start(axis) == from })
        and (any rect in rects { rect.end(axis) == to })
    }
  } by {
    ends_of_span(rects, axis, from, to)
  }

  from = try rects.map(rect => rect.start(axis)).min()
  to = try rects.map(rect => rect.end(axis)).max()

  for along in from..to {
    prove every low: Int, high: Int {
      if fills(rects, axis, low, high) { reaches(rects, axis, along) }
    }

    if not rects.any(rect => rect.start(axis) <= along < rect.end(axis)) { return none }
  }

  (from, to)
}

spec fn reaches(rects: [Rect], axis: Axis, along: Int) -> Bool {
  any rect in rects { rect.start(axis) <= along < rect.end(axis) }
}

spec fn fills(rects: [Rect], axis: Axis, from: Int, to: Int) -> Bool {
  from < to and every along: Int { reaches(rects, axis, along) == (from <= along < to) }
}

proof fn ends_of_span(rects: [Rect], axis: Axis, from: Int, to: Int) {
  require fills(rects, axis, from, to)
  claim every rect in rects { from <= rect.start(axis) and rect.end(axis) <= to }
  claim any rect in rects { rect.start(axis) == from }
  claim any rect in rects { rect.end(axis) == to }

  prove every rect in rects {
    reaches(rects, axis, rect.start(axis)) and reaches(rects, axis, rect.end(axis) - 1)
  }

  prove every along in from..to { reaches(rects, axis, along) }
}

// Restates the rule in terms of patches, by looking at the squares in their corners.
proof fn patches_along_edge(before: [Rect], after: [Rect], edge: Edge) {
  require is_complete_edge(before, after, edge)
  claim every rect in before { rect.end(edge.axis) <= edge.at }
  claim any rect in before { rect.end(edge.axis) == edge.at }
  claim every rect in after { rect.start(edge.axis) >= edge.at }
  claim fills(
    before.filter(rect => rect.end(edge.axis) == edge.at),
    edge.axis.other(),
    edge.from,
    edge.to,
  )
  claim fills(
    after.filter(rect => rect.start(edge.axis) == edge.at),
    edge.axis.other(),
    edge.from,
    edge.to,
  )

  axis = edge.axis
  prove every rect in before {
    covers(before, axis, rect.end(axis) - 1, rect.start(axis.other()))
  }

  prove every rect in after {
    covers(after, axis, rect.start(axis), rect.start(axis.other()))
  }

  prove covers(before, axis, edge.at - 1, edge.from)
}
