// Finds where a block's seams meet, and chooses the block's own pressing. That's only a starting
// point under either setting: src/top_pressing.stet may turn seams over from it to avoid clashes,
// even when the top is one block.
//
// A straight seam can meet only one other at each of its two ends, so seams form chains. With
// `press: darker`, they alternate along each chain, unless the quilter's own choices or an awkward
// seam prevent that. With `press: outward`, each seam goes by its own two parts, whatever it meets.
import ./geometry { Point, Rect }
import ./layout { Layout, PieceId, rects_in }
import ./outline { Side }

// A seam at a meeting. `leading` is its side that's on the left there, or on top.
pub data SeamEnd { seam: PieceId, leading: Side }

// Two seams that run into each other, end to end, where four patches come together.
pub data Meeting { point: Point, one: SeamEnd, other: SeamEnd }

pub fn Meeting.has(self, seam: PieceId) -> Bool { @one.seam == seam or @other.seam == seam }

// `toward` has the side that each piece's seam is pressed to, or none for a patch.
pub type Pressing {
  pub readonly toward: List<Side?>,
  pub readonly meetings: List<Meeting>,
  pub readonly clashes: List<Meeting>,
}

pub spec fn SeamEnd.goes_to_leading(self, toward: [Side?]) -> Bool {
  toward.get(@seam) == some(some(@leading))
}

spec fn lies_opposite(toward: [Side?], meeting: Meeting) -> Bool {
  meeting.one.goes_to_leading(toward) != meeting.other.goes_to_leading(toward)
}

// Four patches come together at the point, and one seam ends there just where another begins. The
// two may run down the block or across it.
pub spec fn is_meeting(layout: Layout, meeting: Meeting) -> Bool {
  (x, y, one, other) = (meeting.point.x, meeting.point.y, meeting.one, meeting.other)
  drawing = layout.block.drawing
  (top_left, top_right) = (drawing.owner(x - 1, y - 1), drawing.owner(x, y - 1))
  (bottom_left, bottom_right) = (drawing.owner(x - 1, y), drawing.owner(x, y))
  run_down =
    one.joins(layout, top_left, top_right) and other.joins(layout, bottom_left, bottom_right)
  run_across =
    one.joins(layout, top_left, bottom_left) and other.joins(layout, top_right, bottom_right)
  0 < x < drawing.columns
    and 0 < y < drawing.rows
    and top_left != top_right
    and top_right != bottom_right
    and bottom_right != bottom_left
    and bottom_left != top_left
    and one.seam != other.seam
    and (run_down or run_across)
}

pub spec fn SeamEnd.joins(self, layout: Layout, leading_patch: Size, trailing_patch: Size) -> Bool {
  layout.joins(@seam, @leading, leading_patch, trailing_patch)
}

// Every meeting is found, and it's marked just when its seams are pressed the same way.
pub spec fn Pressing.marks_clashes(self, layout: Layout) -> Bool {
  every meeting: Meeting {
    @meetings.has(meeting) == is_meeting(layout, meeting)
      and @clashes.has(meeting)
        == (is_meeting(layout, meeting) and not lies_opposite(@toward, meeting))
  }
}

// Every seam is pressed, and to the quilter's side if she chose one.
pub spec fn Pressing.keeps_choices(self, layout: Layout) -> Bool {
  @toward.size == layout.pieces.size and every id, piece in layout.pieces {
    if piece.kind is :sewn(seam) {
      @toward[id] is not none and (seam.chosen is none or @toward[id] == seam.chosen)
    }
  }
}

// If the seam is left to the program, it doesn't go toward the larger of its two parts.
pub spec fn goes_outward(layout: Layout, toward: [Side?], id: Int) -> Bool {
  if layout.pieces.get(id)?.kind is some(:sewn(seam)) and seam.chosen is none {
    drawn = layout.block.drawing.patches
    first = rects_in(layout.units[seam.first], drawn)
    second = rects_in(layout.units[seam.second], drawn)
    toward.get(id) is some(some(side)) and is_outward(side, first, second)
  }
}

spec fn is_outward(side: Side, first: [Rect], second: [Rect]) -> Bool {
  not if side is :first { is_larger(first, second) } else { is_larger(second, first) }
}

// It has more patches, or as many and more area.
spec fn is_larger(part: [Rect], other: [Rect]) -> Bool {
  part.size > other.size or (part.size == other.size and squares_in(part) > squares_in(other))
}

spec fn squares_in(rects: [Rect]) -> Int {
  rects.sum(rect => (rect.right - rect.left) * (rect.bottom - rect.top))
}

pub fn Pressing.new(layout: Layout) -> Pressing {
  claim result.marks_clashes(layout) and result.keeps_choices(layout)
  claim if layout.block.press is :outward {
    every id in 0..layout.pieces.size { goes_outward(layout, result.toward, id) }
  }

  meetings = find_meetings(layout)
  proposed = match layout.block.press {
    :darker => alternate(layout, meetings)
    :outward => outward(layout)
  }

  Pressing.of(layout, meetings, proposed)
}

// The same pressing with some seams turned over, but never one that the quilter has chosen.
pub fn Pressing.turned_over(self, layout: Layout, is_over: [Bool]) -> Pressing {
  proved require @marks_clashes(layout) and @keeps_choices(layout)
  claim result.marks_clashes(layout) and result.keeps_choices(layout)

  proposed =
    List.filled_by(@toward.size, id => if is_over[id] { @side(id).other() } else { @toward[id] })
  Pressing.of(layout, @meetings, proposed)
}

fn Pressing.of(layout: Layout, take meetings: List<Meeting>, proposed: [Side?]) -> Pressing {
  toward = List.filled_by(layout.pieces.size, id => chosen_side(layout, id) else proposed[id])
  clashes = meetings.filter(meeting => meeting.one.leads(toward) == meeting.other.leads(toward))
  Pressing { toward, meetings, clashes }
}

fn chosen_side(layout: Layout, id: PieceId) -> Side? {
  if layout.pieces[id].kind is :sewn(seam) { seam.chosen } else { none }
}

// Whether the seam is pressed to the left here, or upward.
pub fn SeamEnd.leads(self, toward: [Side?]) -> Bool { toward[@seam] == @leading }

pub fn Pressing.side(self, seam: PieceId) -> Side {
  @toward[seam] else panic("a patch has no seam")
}

pub fn Pressing.clash_count(self, seam: PieceId) -> Size {
  claim (result > 0) == any clash in @clashes { clash.one.seam == seam or clash.other.seam == seam }

  @clashes.count(clash => clash.has(seam))
}

fn find_meetings(layout: Layout) -> List<Meeting> {
  claim every meeting: Meeting { result.has(meeting) == is_meeting(layout, meeting) }

  var meetings = List<Meeting>()
  for y in 1..layout.block.drawing.rows {
    for x in 1..layout.block.drawing.columns {
      invariant every meeting: Meeting {
        meetings.has(meeting)
          == (is_meeting(layout, meeting) and (meeting.point.y, meeting.point.x) < (y, x))
      }

      point = Point { x, y }
      around = layout.patches_around(point)
      if [0, 1, 2, 3].any(at => around[at] == around[(at + 1) % 4]) { continue }
      [top_left, top_right, bottom_right, bottom_left] = around
      lines = [
        (seam_end(layout, top_left, top_right), seam_end(layout, bottom_left, bottom_right)),
        (seam_end(layout, top_left, bottom_left), seam_end(layout, top_right, bottom_right)),
      ]

      for line in lines {
        if line is (some(one), some(other)) and one.seam != other.seam {
          meetings.push(Meeting { point, one, other })
        }
      }
    }
  }

  meetings
}

pub fn seam_end(layout: Layout, leading_patch: Size, trailing_patch: Size) -> SeamEnd? {
  claim every end: SeamEnd {
    (result == end) == end.joins(layout, leading_patch, trailing_patch)
  }

  seam = try layout.seam_between(leading_patch, trailing_patch)
  SeamEnd { seam, leading: layout.side_of(seam, leading_patch) }
}

fn alternate(layout: Layout, meetings: [Meeting]) -> List<Side?> {
  claim result.size == layout.pieces.size
  claim every id, piece in layout.pieces { piece.kind is :patch(_) or result[id] is not none }

  var links = List.filled(layout.pieces.size, List<(SeamEnd, SeamEnd)>())
  for meeting in meetings {
    links[meeting.one.seam].push((meeting.one, meeting.other))
    links[meeting.other.seam].push((meeting.other, meeting.one))
  }

  // Spreading from all of the quilter's choices at once leaves one clash between two that disagree.
  var toward = List.filled_by(layout.pieces.size, id => chosen_side(layout, id))
  ids = List.filled_by(layout.pieces.size, id => Size(id))
  _ = spread(edit toward, links, ids.filter(id => toward[id] is not none))

  // Any other chain can start either way. Darker fabric hides a seam allowance, and failing that,
  // the side with fewer patches has less bulk.
  darkness = first_side_darkness(layout)
  for start, piece in layout.pieces {
    if piece.kind is :patch(_) or toward[start] is not none { continue }
    toward[start] = :first
    chain = spread(edit toward, links, [start])
    var merit = (0, 0)
    for id in chain {
      sign = if toward[id] == :first { 1 } else { -1 }
      seam = layout.seam(id)
      merit.0 += sign * darkness[id]
      merit.1 += sign * (layout.patches(seam.second).size - layout.patches(seam.first).size)
    }

    if merit < (0, 0) {
      for id in chain { toward[id] = toward[id].map(side => side.other()) }
    }
  }

  toward
}

// Presses each seam that's linked to these opposite to its neighbor. Returns all that it reached.
fn spread(
  edit toward: [Side?],
  links: [List<(SeamEnd, SeamEnd)>],
  take reached: List<PieceId>,
) -> List<PieceId> {
  claim every id, side in old toward { side is none or toward[id] == side }

  var next = 0
  while next < reached.size {
    for (own, other) in links[reached[next]] {
      if toward[other.seam] is not none { continue }
      toward[other.seam] = if own.leads(toward) { other.leading.other() } else { other.leading }
      reached.push(other.seam)
    }

    next += 1
  }

  reached
}

// Each seam goes to the part with fewer patches, then to the smaller one, and then to the darker.
fn outward(layout: Layout) -> List<Side?> {
  darkness = first_side_darkness(layout)
  List.filled_by(layout.pieces.size, id => {
    :sewn(seam) = layout.pieces[id].kind else return none
    outward_side(layout.rects_of(seam.first), layout.rects_of(seam.second), darkness[id])
  })
}

fn outward_side(first: [Rect], second: [Rect], first_darkness: Int) -> Side {
  claim is_outward(result, first, second)

  is_first = if first.size != second.size {
    first.size < second.size
  } else if area(first) != area(second) {
    area(first) < area(second)
  } else {
    first_darkness >= 0
  }

  if is_first { :first } else { :second }
}

fn area(rects: [Rect]) -> Int {
  claim result == squares_in(rects)

  rects.sum(rect => rect.width() * rect.height())
}

// For each seam, the length along which its first side is darker, less that along which it's
// lighter.
fn first_side_darkness(layout: Layout) -> List<Int> {
  block = layout.block
  var darkness = List.filled(layout.pieces.size, 0)
  for patch in 0..block.drawing.patches.size {
    for neighbor in block.drawing.neighbors(patch) {
      id = layout.seam_between(patch, neighbor) else continue
      if layout.side_of(id, patch) is :first {
        darkness[id] += (block.fabric_of(neighbor) - block.fabric_of(patch)).sign()
      }
    }
  }

  darkness
}
