// Chooses which way to press each seam, so that seams lie opposite where they meet.
//
// A straight seam can meet only one other at each of its two ends. So seams form chains, and along
// a chain they just alternate. Only the quilter's own choices or an awkward seam can prevent that.
import ./geometry { Point }
import ./layout { Layout, PieceId }
import ./outline { Side }

// A seam at a meeting. `leading` is its side that's on the left there, or on top.
pub data SeamEnd { seam: PieceId, leading: Side }

// Two seams that run into each other, end to end, where four patches come together.
pub data Meeting { point: Point, one: SeamEnd, other: SeamEnd }

pub fn Meeting.has(self, seam: PieceId) -> Bool { @one.seam == seam or @other.seam == seam }

// `toward` has the side that each piece's seam is pressed to, or none for a patch.
pub type Pressing {
  pub readonly toward: List<Side?>,
  pub readonly meetings: List<Meeting>,
  pub readonly clashes: List<Meeting>,
}

spec fn lies_opposite(toward: [Side?], meeting: Meeting) -> Bool {
  (one, other) = (meeting.one, meeting.other)
  (toward.get(one.seam) == some(some(one.leading)))
    != (toward.get(other.seam) == some(some(other.leading)))
}

pub fn Pressing.new(layout: Layout) -> Pressing {
  // Meeting seams are marked just when they're pressed the same way.
  claim every meeting in result.meetings {
    result.clashes.has(meeting) == not lies_opposite(result.toward, meeting)
  }

  claim every clash in result.clashes { result.meetings.has(clash) }

  // The quilter's own choices are kept.
  claim result.toward.size == layout.pieces.size
  claim every id, piece in layout.pieces {
    if piece.kind is :sewn(seam) and seam.chosen is some(side) { result.toward[id] == side }
  }

  meetings = find_meetings(layout)
  proposed = alternate(layout, meetings)
  toward = List.filled_by(layout.pieces.size, id => chosen_side(layout, id) else proposed[id])
  clashes = meetings.filter(meeting => meeting.one.leads(toward) == meeting.other.leads(toward))
  Pressing { toward, meetings, clashes }
}

fn chosen_side(layout: Layout, id: PieceId) -> Side? {
  if layout.pieces[id].kind is :sewn(seam) { seam.chosen } else { none }
}

// Whether the seam is pressed to the left here, or upward.
fn SeamEnd.leads(self, toward: [Side?]) -> Bool { toward[@seam] == @leading }

pub fn Pressing.side(self, seam: PieceId) -> Side {
  @toward[seam] else panic("a patch has no seam")
}

pub fn Pressing.clash_count(self, seam: PieceId) -> Size {
  @clashes.count(clash => clash.has(seam))
}

fn find_meetings(layout: Layout) -> List<Meeting> {
  var meetings = List<Meeting>()
  for y in 1..layout.block.drawing.rows {
    for x in 1..layout.block.drawing.columns {
      point = Point { x, y }
      around = layout.patches_around(point)
      if [0, 1, 2, 3].any(at => around[at] == around[(at + 1) % 4]) { continue }
      [top_left, top_right, bottom_right, bottom_left] = around
      lines = [
        (seam_end(layout, top_left, top_right), seam_end(layout, bottom_left, bottom_right)),
        (seam_end(layout, top_left, bottom_left), seam_end(layout, top_right, bottom_right)),
      ]

      for line in lines {
        if line is (some(one), some(other)) and one.seam != other.seam {
          meetings.push(Meeting { point, one, other })
        }
      }
    }
  }

  meetings
}

fn seam_end(layout: Layout, leading_patch: Size, trailing_patch: Size) -> SeamEnd? {
  seam = try layout.seam_between(leading_patch, trailing_patch)
  SeamEnd { seam, leading: layout.side_of(seam, leading_patch) }
}

fn alternate(layout: Layout, meetings: [Meeting]) -> List<Side?> {
  var links = List.filled(layout.pieces.size, List<(SeamEnd, SeamEnd)>())
  for meeting in meetings {
    links[meeting.one.seam].push((meeting.one, meeting.other))
    links[meeting.other.seam].push((meeting.other, meeting.one))
  }

  // Spreading from all of the quilter's choices at once leaves one clash between two that disagree.
  var toward = List.filled_by(layout.pieces.size, id => chosen_side(layout, id))
  ids = List.filled_by(layout.pieces.size, id => Size(id))
  _ = spread(edit toward, links, ids.filter(id => toward[id] is not none))

  // Any other chain can start either way. Darker fabric hides a seam allowance, and failing that,
  // the side with fewer patches has less bulk.
  darkness = first_side_darkness(layout)
  for start, piece in layout.pieces {
    if piece.kind is :patch(_) or toward[start] is not none { continue }
    toward[start] = :first
    chain = spread(edit toward, links, [start])
    var merit = (0, 0)
    for id in chain {
      sign = if toward[id] == :first { 1 } else { -1 }
      seam = layout.seam(id)
      merit.0 += sign * darkness[id]
      merit.1 += sign * (layout.patches(seam.second).size - layout.patches(seam.first).size)
    }

    if merit < (0, 0) {
      for id in chain { toward[id] = toward[id].map(side => side.other()) }
    }
  }

  toward
}

// Presses each seam that's linked to these opposite to its neighbor. Returns all that it reached.
fn spread(
  edit toward: [Side?],
  links: [List<(SeamEnd, SeamEnd)>],
  take reached: List<PieceId>,
) -> List<PieceId> {
  var next = 0
  while next < reached.size {
    for (own, other) in links[reached[next]] {
      if toward[other.seam] is not none { continue }
      toward[other.seam] = if own.leads(toward) { other.leading.other() } else { other.leading }
      reached.push(other.seam)
    }

    next += 1
  }

  reached
}

// For each seam, the length along which its first side is darker, less that along which it's
// lighter.
fn first_side_darkness(layout: Layout) -> List<Int> {
  block = layout.block
  var darkness = List.filled(layout.pieces.size, 0)
  for patch in 0..block.drawing.patches.size {
    for neighbor in block.drawing.neighbors(patch) {
      id = layout.seam_between(patch, neighbor) else continue
      if layout.side_of(id, patch) is :first {
        darkness[id] += (block.fabric_of(neighbor) - block.fabric_of(patch)).sign()
      }
    }
  }

  darkness
}
