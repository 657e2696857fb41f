import ./batches { Batches }
import ./outline { Side }
import ./plan { Plan }
import ./samples {
  AnyQuilt, busy_piecings, busy_quilts, nested, piece_named, planned, with_choices,
}

fn block_batches(plan: Plan) -> List<Size> {
  Batches.new(plan).placed.map(block => block.block_batch)
}

test "nine patches are two batches, set like a checkerboard" {
  plan = nested("quilt: 3 x 4;ABA;BAB;ABA")
  expect block_batches(plan) == [0, 1, 0, 1, 0, 1, 0, 1, 0, 1, 0, 1] and plan.top.clash_total() == 0
  expect plan.pressing() == Pressing.new(plan.layout)
}

test "the middle block of three is pressed the other way, unless the quilter chooses" {
  plan = nested("quilt: 3 x 1;A;B")
  expect plan.top.way_of.map(way => plan.direction(0, way)) == [:up, :down, :up]
  expect plan.top.clash_total() == 0

  chosen = with_choices(plan, "B")
  expect chosen.top.way_of.map(way => chosen.direction(0, way)) == [:down, :down, :down]
  expect block_batches(chosen) == [0, 0, 0] and chosen.top.clash_total() == 2
}

test "blocks stay in one batch if turning a seam over in all of them will do" {
  plan = nested("quilt: 3 x 1;ACD;BCE")
  expect block_batches(plan) == [0, 0, 0] and plan.top.clash_total() == 0
  expect plan.pressing() != Pressing.new(plan.layout)
}

test "a block that's pressed like another one turned is in its batch" {
  plan = nested("quilt: 2 x 1;AB;BA")
  expect plan.top.ways.size == 2 and plan.top.clash_total() == 0
  expect Batches.new(plan).placed.map(block => (block.block_batch, block.turns)) == [(0, 0), (0, 2)]
}

// Each meeting in the top, by the block and the seam on each of its sides.
fn all_meetings(plan: Plan) -> List<(BlockEnd, BlockEnd)> {
  var found = plan.top.junctions.map(junction => (junction.one, junction.other))
  for block in 0..plan.top.way_of.size {
    for meeting in plan.pressing().meetings {
      found.push((BlockEnd { block, end: meeting.one }, BlockEnd { block, end: meeting.other }))
    }
  }

  found
}

fn is_clash(pressed: [List<Side?>], meeting: (BlockEnd, BlockEnd)) -> Bool {
  (one, other) = meeting
  one.end.leads(pressed[one.block]) == other.end.leads(pressed[other.block])
}

// All the seams that these meetings lead to from one in a block, including itself.
fn linked(meetings: [(BlockEnd, BlockEnd)], block: Size, start: PieceId) -> Set<(Size, PieceId)> {
  var reached = Set.of([(block, start)]), size = 0
  while reached.size > size {
    size = reached.size
    for (a, b) in meetings {
      pair = [(a.block, a.end.seam), (b.block, b.end.seam)]
      if pair.any(seam => reached.has(seam)) { reached.extend(pair) }
    }
  }

  reached
}

// A clash could be mended for free if one of its seams could be turned over, along with all that
// lie opposite to those, without reaching its other seam or one that the quilter chose.
fn is_forced(plan: Plan, opposite: [(BlockEnd, BlockEnd)], own: BlockEnd, other: BlockEnd) -> Bool {
  reached = linked(opposite, own.block, own.end.seam)
  reached.has((other.block, other.end.seam))
    or reached.any(((_, seam)) => plan.layout.seam(seam).chosen is not none)
}

fn is_plain(plan: Plan) -> Bool {
  plan.layout.pieces.all(piece => {
    piece.kind is not :sewn(seam) or (seam.edge is not none and seam.chosen is none)
  })
}

// How many more clashes there would be with one seam of one block turned over. A seam that meets no
// other isn't listed.
fn costs_of_turning(plan: Plan) -> Map<(Size, PieceId), Int> {
  pressed = plan.top.way_of.map(way => plan.top.ways[way].toward)
  var costs = Map<(Size, PieceId), Int>()
  for (one, other) in all_meetings(plan) {
    cost = if is_clash(pressed, (one, other)) { -1 } else { 1 }
    for at in [one, other] { costs.get_or_insert((at.block, at.end.seam), 0) += cost }
  }

  costs
}

fn check_clashes_are_forced(plan: Plan) {
  (top, own, meetings) = (plan.top, Pressing.new(plan.layout), all_meetings(plan))
  pressed = top.way_of.map(way => top.ways[way].toward)
  opposite = meetings.filter(meeting => not is_clash(pressed, meeting))
  for (one, other) in meetings.filter(meeting => is_clash(pressed, meeting)) {
    expect is_forced(plan, opposite, one, other) and is_forced(plan, opposite, other, one)
  }

  for (_, id), cost in costs_of_turning(plan) {
    expect cost >= 0 or plan.layout.seam(id).chosen is not none
  }

  as_own = pressed.map(_ => own.toward)
  own_clashes = meetings.count(meeting => is_clash(as_own, meeting))
  expect top.clash_total() == meetings.size - opposite.size and top.clash_total() <= own_clashes
  if own_clashes == 0 { expect pressed == as_own }
  if is_plain(plan) { expect top.clash_total() == 0 }
  if plan.awkward_count() == 0 { expect top.clash_total() == least_cost(plan, own.toward).0 }
}

// The number of clashes, and then of seams that don't go the wanted way.
type Cost = (Int, Int)

// The least that any pressing of a top with straight seams can cost. Those lie in unbranched
// chains, so this walks each from one end, with the best cost for either side of the latest seam.
fn least_cost(plan: Plan, wanted: [Side?]) -> Cost {
  var links = Map<(Size, PieceId), List<(BlockEnd, BlockEnd)>>()
  for (one, other) in all_meetings(plan) {
    links.get_or_insert((one.block, one.end.seam), []).push((one, other))
    links.get_or_insert((other.block, other.end.seam), []).push((other, one))
  }

  var total: Cost = (0, 0), seen = Set<(Size, PieceId)>()
  for start, at_start in links {
    if at_start.size > 1 or seen.has(start) { continue }
    var at = start
    var best = allowed_sides(plan, at.1).map(side => (side, (0, departure(wanted, at.1, side))))
    loop {
      seen.add(at)
      (from, to) =
        links[at].first_where(((_, to)) => not seen.has((to.block, to.end.seam))) else break
      best = allowed_sides(plan, to.end.seam).map(side => {
        costs = best.map(((earlier, (clashes, departures))) => {
          is_same_way = (earlier == from.end.leading) == (side == to.end.leading)
          (
            clashes + if is_same_way { 1 } else { 0 },
            departures + departure(wanted, to.end.seam, side),
          )
        })

        (side, costs.sorted()[0])
      })

      at = (to.block, to.end.seam)
    }

    least = best.map(each => each.1).sorted()[0]
    total = (total.0 + least.0, total.1 + least.1)
  }

  expect seen.size == links.size
  total
}

fn allowed_sides(plan: Plan, id: PieceId) -> List<Side> {
  Side.all.filter(side => (plan.layout.seam(id).chosen else side) == side)
}

fn departure(wanted: [Side?], id: PieceId, side: Side) -> Int {
  if wanted[id] == side { 0 } else { 1 }
}

fn check_pressing(sample: AnyQuilt) {
  plan = sample.plan()
  check_clashes_are_forced(plan)
  if is_plain(plan) and sample.pattern().all(row => row.all(turns => turns == 0)) {
    expect plan.top.ways.size <= 2
  }
}

test "a clash is left only if it's forced, and blocks differ only if they have to" (
  sample: AnyQuilt,
) {
  check_pressing(sample)
}

test "busy quilts have only forced clashes, and few batches" {
  for sample in busy_quilts(3000) { check_pressing(sample) }
}

// These have more awkward seams that meet than the blocks of `busy_quilts` have.
test "a block alone has only forced clashes, and is pressed as it is in a quilt of one" {
  setting = each("press: darker", "press: outward")
  for sample in busy_piecings(2000) {
    plan = sample.plan(setting)
    check_clashes_are_forced(plan)
    quilt = sample.sample.with_settings("{setting}\nquilt: 1 x 1")
    expect plan.top.ways == Plan.new(quilt, plan.outline).top.ways
  }
}

test "a seam that would clash if it went outward is turned over, in a block or in a quilt" {
  four_patch = nested("press: outward;AB;CD")
  expect [0, 1, 4].map(id => four_patch.direction(id)) == [:up, :left, :right]
  expect four_patch.top.clash_total() == 0

  row = nested("press: outward;quilt: 3 x 1;A;A;B")
  expect row.top.way_of.map(way => row.direction(0, way)) == [:down, :up, :down]
  expect row.top.clash_total() == 0
}

test "seams still turn inward to lie opposite once one is pressed by hand or is awkward" {
  by_hand = with_choices(nested("press: outward;AB;CD"), "A")
  expect by_hand.direction(4) == :right and by_hand.top.clash_total() == 0

  awkward = planned("press: outward;quilt: 2 x 1;CB;AA", "B+A C+B")
  expect awkward.top.clash_total() == 0
}

test "the half of a chain that's turned inward is the smaller one" {
  plan = nested("press: outward;AB;CD;FE;GH")
  rows = ["A+B", "C+D", "F+E", "G+H"].map(name => piece_named(plan.layout, name))
  expect rows.map(id => plan.direction(id)) == [:right, :left, :right, :left]
}

test "a seam that meets no other stays outward, though that takes another batch" {
  plan = nested("press: outward;quilt: 3 x 1;ACD;BCE")
  (left, right) = (piece_named(plan.layout, "A+B"), piece_named(plan.layout, "D+E"))
  expect plan.direction(left) == :up and plan.direction(right, plan.top.way_of[2]) == :up
  expect plan.top.clash_total() == 0
}

// The side that's outward for one seam, worked out square by square: the part with fewer patches,
// then less area, then the darker, then the first. A choice by hand comes before all of those.
fn wanted_side(layout: Layout, id: PieceId) -> Side? {
  :sewn(seam) = layout.pieces[id].kind else return none
  drawing = layout.block.drawing
  squares = List.filled_by(
    drawing.columns * drawing.rows,
    at => (at % drawing.columns, at / drawing.columns),
  )
  seam.chosen else Side.all.min_by(side => {
    (own, other) = (layout.patches(seam.part(side)), layout.patches(seam.part(side.other())))
    var area = 0, lighter_length = 0
    for (x, y) in squares {
      patch = drawing.patch_on(x, y)
      if not own.has(patch) { continue }
      area += 1
      lighter_length += [(x - 1, y), (x + 1, y), (x, y - 1), (x, y + 1)].count(((across, down)) => {
        drawing.patch_at(across, down) is some(next)
          and other.has(next)
          and layout.block.fabric_of(next) < layout.block.fabric_of(patch)
      })
    }

    (own.size, area, lighter_length)
  })
}

// Returns how many seams are turned inward.
fn check_outward(plan: Plan) -> Int {
  check_clashes_are_forced(plan)
  (layout, top, costs) = (plan.layout, plan.top, costs_of_turning(plan))
  wanted = List.filled_by(layout.pieces.size, id => wanted_side(layout, id))
  var inward = 0
  for block, way in top.way_of {
    for id, side in top.ways[way].toward {
      if side == wanted[id] { continue }
      expect costs.get((block, id)) is some(cost) and cost > 0
      inward += 1
    }
  }

  if plan.awkward_count() == 0 {
    expect (top.clash_total(), inward) == least_cost(plan, wanted)
  }

  inward
}

test "seams go outward unless that adds a clash, and the fewest straight ones go inward" (
  sample: AnyQuilt,
) {
  _ = check_outward(sample.plan("press: outward"))
  _ = check_outward(sample.piecing.plan("press: outward"))
}

test "busy quilts and their blocks are pressed outward wherever they can be" {
  quilts = busy_quilts(3000)
  expect quilts.count(sample => check_outward(sample.plan("press: outward")) > 0) >= 300
  expect quilts.count(sample => check_outward(sample.piecing.plan("press: outward")) > 0) >= 300
}

test "larger blocks are pressed outward wherever they can be, alone or side by side" {
  quilt = each("", "quilt: 7 x 1")
  plans = busy_piecings(1000).map(sample => sample.plan("press: outward\n{quilt}"))
  expect plans.count(plan => check_outward(plan) > 0 and plan.top.clash_total() > 0) >= 100
}
