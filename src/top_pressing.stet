// Chooses how each block of a quilt is pressed, so that seams lie opposite between blocks too.
//
// Each seam that meets another is a switch in each block, which turns it over from the block's own
// pressing. Wishes are granted in order, each unless those before it rule it out: the quilter's
// choices, then seams that lie opposite, then blocks that are pressed alike, and last the block's
// own pressing. With `press: outward`, turning the fewest seams over comes before blocks that are
// pressed alike.
import ./junctions { Junction }
import ./layout { Layout, PieceId, Seam }
import ./pressing { Meeting, Pressing, SeamEnd }
import ./ties { Tie, Ties }

// Each way says whether each piece's seam is turned over. `way_of` has a way for each block.
pub data Proposal { ways: List<List<Bool>>, way_of: List<Size> }

// The switch that's always off.
const as_own = 0

// For each switch, the position of each meeting that it's in, and the other switch there.
type Links = Map<Size, List<(Size, Size)>>

fn switch(layout: Layout, block: Size, seam: PieceId) -> Size {
  1 + block * layout.pieces.size + seam
}

fn seam_of(layout: Layout, number: Size) -> read Seam {
  layout.seam((number - 1) % layout.pieces.size)
}

pub fn propose(layout: Layout, own: Pressing, blocks: Size, junctions: [Junction]) -> Proposal {
  claim result.way_of.size == blocks and every way in result.way_of { way < result.ways.size }
  claim every way in result.ways {
    every id, is_over in way {
      if is_over { meets_another(own.meetings, junctions, id) }
    }
  }

  seams = seams_that_meet(own.meetings, junctions)
  var chosen = Ties.new(switch(layout, blocks, 0)), switches = List<Size>()
  for block in 0..blocks {
    for id in seams {
      switches.push(switch(layout, block, id))
      if layout.seam(id).chosen is not none { _ = chosen.add(keep_own(layout, block, id)) }
    }
  }

  var ties = with_meetings(layout, chosen, switches, meeting_ties(layout, own, blocks, junctions))
  var examples = List<Size>(), way_of = List<Size>()
  for block in 0..blocks {
    way = first_alike(edit ties, layout, seams, examples, block) else examples.size
    if way == examples.size { examples.push(block) }
    way_of.push(way)
  }

  var ways = List<List<Bool>>()
  for block in examples {
    var is_over = List.filled(layout.pieces.size, false)
    for id in seams { is_over[id] = not ties.add(keep_own(layout, block, id)) }
    ways.push(is_over)
  }

  Proposal { ways, way_of }
}

pub spec fn meets_another(meetings: [Meeting], junctions: [Junction], seam: Int) -> Bool {
  (any meeting in meetings { meeting.one.seam == seam or meeting.other.seam == seam })
    or any junction in junctions {
      junction.one.end.seam == seam or junction.other.end.seam == seam
    }
}

// Returns them in the outline's order.
fn seams_that_meet(meetings: [Meeting], junctions: [Junction]) -> List<PieceId> {
  claim every seam in result { meets_another(meetings, junctions, seam) }

  var seams = Set<PieceId>()
  for Meeting { one, other, .. } in meetings { seams.extend([one.seam, other.seam]) }
  for Junction { one, other, .. } in junctions { seams.extend([one.end.seam, other.end.seam]) }
  seams.keys().sorted()
}

// Adds as many of the meetings' ties as it can. Those that lie opposite already go first, so that
// no clash is made in mending another. Each round has fewer clashes than the one before, or as many
// and fewer seams that go inward.
fn with_meetings(layout: Layout, chosen: Ties, switches: [Size], meetings: [Tie]) -> Ties {
  var links = Links()
  for at, meeting in meetings {
    links.get_or_insert(meeting.one, []).push((at, meeting.other))
    links.get_or_insert(meeting.other, []).push((at, meeting.one))
  }

  var is_clash = meetings.map(meeting => meeting.differ)
  loop {
    var ties = chosen
    for at in List.filled_by(meetings.size, at => at).sorted_by(at => is_clash[at]) {
      is_clash[at] = not ties.add(meetings[at])
    }

    if trade_clashes(layout, links, edit is_clash) { continue }
    if layout.block.press is :darker { return ties }
    turn_fewest(edit ties, switches)

    // Where a clash is best left depends on which seams go inward, so its chain can't stay free.
    for at, meeting in meetings {
      if is_clash[at] {
        _ = ties.add(Tie { one: as_own, other: meeting.one, differ: false })
      }
    }

    if not move_clashes(layout, links, ties, edit is_clash) { return ties }
  }
}

// An awkward seam can meet many others. This turns one over, with the chains of straight seams that
// lead from it, if that mends more clashes than it makes. Returns whether it turned any.
fn trade_clashes(layout: Layout, links: Links, edit is_clash: [Bool]) -> Bool {
  var has_traded = false
  for start, _ in links {
    if seam_of(layout, start) is not Seam { edge: none, chosen: none, .. } { continue }
    var turned = Set.of([start]), waiting: List<Size> = [start]
    while waiting.pop() is some(next) {
      for (at, other) in links[next] {
        if is_free(layout, other) and not is_clash[at] and not turned.has(other) {
          turned.add(other)
          waiting.push(other)
        }
      }
    }

    changed = turned.keys().flat_map(each => links[each].filter(link => not turned.has(link.1)))
    if changed.count(link => is_clash[link.0]) * 2 > changed.size {
      for (at, _) in changed { is_clash[at] = not is_clash[at] }
      has_traded = true
    }
  }

  has_traded
}

// A chain of seams lies opposite with either of its halves turned over. This ties it so that the
// smaller half is, and leaves it free if they're equal.
fn turn_fewest(edit ties: Ties, switches: [Size]) {
  // For each chain's root, the seams that are set like it, less those that aren't.
  var margins = Map<Size, Int>()
  for seam in switches {
    (root, differs) = ties.root(seam)
    margins.get_or_insert(root, 0) += if differs { -1 } else { 1 }
  }

  for root, margin in margins {
    if margin != 0 {
      _ = ties.add(Tie { one: as_own, other: root, differ: margin < 0 })
    }
  }
}

// A clash moves along a chain of straight seams if those that it passes are turned over. This moves
// each to where the fewest go inward, and turns an awkward seam outward if that adds no clash.
// Returns whether it turned any.
fn move_clashes(layout: Layout, links: Links, ties: Ties, edit is_clash: [Bool]) -> Bool {
  var is_inward = ties.differences_from(as_own), has_moved = false
  for start, meetings in links {
    if seam_of(layout, start).chosen is not none or not meetings.any(link => is_clash[link.0]) {
      continue
    }

    // The cost is the clashes that are added, and then the seams that go inward.
    var turned = List<Size>(), cost = (0, 0), best = (cost, 0), next = start
    loop {
      turn_over(links, next, edit is_inward, edit is_clash)
      turned.push(next)
      cost.0 += links[next].sum(link => if is_clash[link.0] { 1 } else { -1 })
      cost.1 += if is_inward[next] { 1 } else { -1 }
      if cost < best.0 { best = (cost, turned.size) }

      (_, other) = links[next].first_where(link => is_clash[link.0]) else break
      if not is_free(layout, next) or not is_free(layout, other) { break }
      next = other
    }

    for seam in turned[best.1..] { turn_over(links, seam, edit is_inward, edit is_clash) }
    if best.1 > 0 { has_moved = true }
  }

  has_moved
}

fn turn_over(links: Links, seam: Size, edit is_inward: [Bool], edit is_clash: [Bool]) {
  is_inward[seam] = not is_inward[seam]
  for (at, _) in links[seam] { is_clash[at] = not is_clash[at] }
}

// Whether the seam is straight, and left to the program.
fn is_free(layout: Layout, number: Size) -> Bool {
  seam_of(layout, number) is Seam { edge: some(_), chosen: none, .. }
}

fn keep_own(layout: Layout, block: Size, seam: PieceId) -> Tie {
  Tie { one: as_own, other: switch(layout, block, seam), differ: false }
}

// Where two seams meet and the block's own pressing has them clash, just one has to be turned over.
fn meeting_ties(layout: Layout, own: Pressing, blocks: Size, junctions: [Junction]) -> List<Tie> {
  var found = List<Tie>()
  for block in 0..blocks {
    for meeting in own.meetings {
      found.push(lie_opposite(layout, own, block, meeting.one, block, meeting.other))
    }
  }

  for Junction { one, other, .. } in junctions {
    found.push(lie_opposite(layout, own, one.block, one.end, other.block, other.end))
  }

  found
}

fn lie_opposite(
  layout: Layout,
  own: Pressing,
  block: Size,
  end: SeamEnd,
  other_block: Size,
  other_end: SeamEnd,
) -> Tie {
  Tie {
    one: switch(layout, block, end.seam),
    other: switch(layout, other_block, other_end.seam),
    differ: end.leads(own.toward) == other_end.leads(own.toward),
  }
}

// Ties the block to the first of these that it can be pressed just like, and returns its position.
fn first_alike(
  edit ties: Ties,
  layout: Layout,
  seams: [PieceId],
  examples: [Size],
  block: Size,
) -> Size? {
  claim if result is some(way) { way < examples.size }

  for way, example in examples {
    is_alike = ties.add_all(seams.size, at => Tie {
      one: switch(layout, example, seams[at]),
      other: switch(layout, block, seams[at]),
      differ: false,
    })

    if is_alike { return way }
  }

  none
}
