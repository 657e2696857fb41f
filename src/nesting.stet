// Looks ahead from an outline's loose pieces to the finished block.
//
// The last straight seam of any rectangle runs right across it. So this works backward, by cutting
// the block along lines that cross no loose piece. Any such line will do, since it never spoils
// the ones in its two halves.
import ./geometry { Axis, Rect }
import ./layout { Layout, PieceId }
import ./outline { Outline, Unit }

// A grid line that goes right across a group of pieces.
type Cut { axis: Axis, at: Size }

fn cuts(rects: [Rect]) -> List<Cut> {
  var found = List<Cut>()
  for axis in Axis.all {
    sorted = rects.sorted_by(rect => rect.start(axis))
    var reach = sorted[0].end(axis)
    for rect in sorted[1..] {
      if rect.start(axis) == reach { found.push(Cut { axis, at: reach }) }
      reach = max(reach, rect.end(axis))
    }
  }

  found
}

fn bounds_of(layout: Layout, group: [PieceId]) -> List<Rect> {
  group.map(id => layout.pieces[id].bounds)
}

fn halves(layout: Layout, group: [PieceId], cut: Cut) -> (List<PieceId>, List<PieceId>) {
  before = group.filter(id => layout.pieces[id].bounds.start(cut.axis) < cut.at)
  (before, group.filter(id => layout.pieces[id].bounds.start(cut.axis) >= cut.at))
}

fn Cut.distance_from_middle(self, area: Rect) -> Int {
  (area.start(@axis) + area.end(@axis) - @at * 2).abs()
}

// Returns the loose pieces that can't be put together by straight seams alone, in any order.
pub fn stuck_pieces(layout: Layout) -> Set<PieceId> {
  var stuck = Set<PieceId>(), groups: List<List<PieceId>> = [layout.loose]
  while groups.pop() is some(group) {
    if group.size == 1 { continue }
    rects = bounds_of(layout, group)
    area = geometry.enclosing(rects)
    if cuts(rects).min_by(cut => cut.distance_from_middle(area)) is some(cut) {
      (before, after) = halves(layout, group, cut)
      groups.extend([before, after])
    } else {
      stuck.extend(group)
    }
  }

  stuck
}

// A group's pieces within its own area, each with its fabric if it's a patch.
type Pattern = List<(Rect, Size?)>

type Nester {
  layout: read Layout,
  outline: read Outline,
  block_lines: Set<Cut>,
  // One half of each pattern that's been cut, so that its copies are nested alike and can be
  // batched.
  half_by_pattern: Map<Pattern, Rect> = Map(),
}

// Joins the loose pieces by straight seams, and leaves any that are stuck. It unpicks nothing.
pub fn nest_the_rest(layout: Layout, outline: Outline) -> Outline {
  block_lines = Set.of(cuts(layout.block.drawing.patches.map(patch => patch.rect)))
  var nester = Nester { layout, outline, block_lines }
  Outline.of(outline.patch_count, nester.nest(layout.loose)) else panic("nesting lost a patch")
}

fn Nester.nest(edit self, group: [PieceId]) -> List<Unit> {
  cut = @choose_cut(group) else return group.map(id => @outline.loose[@layout.place_of(id).loose])
  (before, after) = halves(@layout, group, cut)
  var units = @nest(before)
  units.append(@nest(after))
  if units.size > 2 { return units }
  second = units.remove(1)
  [:sewn(units.remove(0), second, none)]
}

fn Nester.choose_cut(edit self, group: [PieceId]) -> Cut? {
  rects = bounds_of(@layout, group)
  area = geometry.enclosing(rects)
  choices = cuts(rects)
  if choices.is_empty() { return none }
  if @half_by_pattern.get(@pattern(group, area, 0)) is some(half) {
    return choices.first_where(cut => cut.parts(area).any(part => part.within(area, 0) == half))
      else panic("copies of a pattern have the same cuts")
  }

  // A line across the whole block usually runs between its units, and quilters sew in rows.
  cut = try choices.min_by(each => {
    (not @block_lines.has(each), each.axis is :x, each.distance_from_middle(area))
  })

  for turns in 0..4 {
    _ = @half_by_pattern.get_or_insert(
      @pattern(group, area, turns),
      cut.parts(area)[0].within(area, turns),
    )
  }

  cut
}

fn Cut.parts(self, area: Rect) -> [Rect; 2] {
  match @axis {
    :x => [Rect { ..area, right: @at }, Rect { ..area, left: @at }]
    :y => [Rect { ..area, bottom: @at }, Rect { ..area, top: @at }]
  }
}

fn Nester.pattern(self, group: [PieceId], area: Rect, turns: Size) -> Pattern {
  var pattern = Pattern()
  for id in group {
    piece = @layout.pieces[id]
    fabric = if piece.kind is :patch(patch) { @layout.block.fabric_of(patch) } else { none }
    pattern.push((piece.bounds.within(area, turns), fabric))
  }

  pattern.sort_by(((rect, _)) => (rect.top, rect.left))
  pattern
}
