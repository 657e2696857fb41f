// Searches for the pressing of the top that has the fewest clashes.
//
// It goes in rounds. Each starts again from the quilter's choices, and makes as many pairs of seams
// lie opposite as it can. Then it looks for seams that would be better turned over:
// - `trade_clashes` turns an awkward seam that's in more clashes than turning it would make.
// - With `press: outward`, `move_clashes` moves a forced clash to where the fewest seams go inward.
//
// Those two only change which pairs are taken to clash, and the next round presses the seams to
// match. It has fewer clashes, or as many and fewer seams that go inward, so the search ends.
import ./layout { Layout, Seam }
import ./turnovers { BlockSeam, SeamPair, Turnovers }

// The way from a seam to one that it meets. `pair` is a position in the top's pairs.
data Link { pair: Size, other: BlockSeam }

// The top's seams, linked wherever they meet. A list called `is_clash` has an item for each pair.
pub type Chains { layout: read Layout, pairs: [SeamPair], links: Map<BlockSeam, List<Link>> }

// What turning some seams over adds, which may be less than nothing. Clashes count first.
data Cost { clashes: Int = 0, inward_seams: Int = 0 }

Cost is Ordered

pub fn Chains.new(layout: Layout, pairs: [SeamPair]) -> Chains {
  var links = Map<BlockSeam, List<Link>>()
  links.reserve(pairs.size)
  for pair, SeamPair { one, other, .. } in pairs {
    links.get_or_insert(one, []).push(Link { pair, other })
    links.get_or_insert(other, []).push(Link { pair, other: one })
  }

  Chains { layout, pairs, links }
}

// `choices` has settled just the seams that the quilter pressed herself.
pub fn Chains.search(self, choices: Turnovers) -> Turnovers {
  var is_clash = @pairs.map(pair => pair.clashes_as_own)
  match @layout.block.press {
    :darker => @avoid_clashes(choices, edit is_clash)
    :outward => @avoid_clashes_and_inward_seams(choices, edit is_clash)
  }
}

fn Chains.avoid_clashes(self, choices: Turnovers, edit is_clash: [Bool]) -> Turnovers {
  loop {
    // Pairs that lie opposite already go first, so that no clash is made in mending another.
    var settled = choices
    for was_clash in [false, true] {
      for at, pair in @pairs {
        if is_clash[at] == was_clash { is_clash[at] = not settled.lie_opposite(pair) }
      }
    }

    if not @trade_clashes(edit is_clash) { return settled }
  }
}

// The block's own pressing is outward, so a seam that's turned over goes inward.
fn Chains.avoid_clashes_and_inward_seams(
  self,
  choices: Turnovers,
  edit is_clash: [Bool],
) -> Turnovers {
  loop {
    var settled = @avoid_clashes(choices, edit is_clash)
    settled.turn_fewest()

    // Where a clash is best left depends on which seams go inward, so its chain can't stay open.
    for at, pair in @pairs {
      if is_clash[at] { _ = settled.keep_own(pair.one) }
    }

    if not @move_clashes(settled, edit is_clash) { return settled }
  }
}

// An awkward seam can meet many others. This turns one over, with the chains of straight seams that
// lead from it, if that mends more clashes than it makes. Returns whether it turned any.
fn Chains.trade_clashes(self, edit is_clash: [Bool]) -> Bool {
  var has_traded = false
  for start, _ in @links {
    if @layout.seam(start.seam) is not Seam { edge: none, chosen: none, .. } { continue }
    turned = @turned_along_with(start, is_clash)
    changed =
      turned.keys().flat_map(each => @links[each].filter(link => not turned.has(link.other)))
    if changed.count(link => is_clash[link.pair]) * 2 > changed.size {
      for link in changed { is_clash[link.pair] = not is_clash[link.pair] }
      has_traded = true
    }
  }

  has_traded
}

// Returns this seam, and the free ones that have to turn with it to go on lying opposite.
fn Chains.turned_along_with(self, start: BlockSeam, is_clash: [Bool]) -> Set<BlockSeam> {
  var turned = Set.of([start]), waiting: List<BlockSeam> = [start]
  while waiting.pop() is some(next) {
    for Link { pair, other } in @links[next] {
      if @is_free(other) and not is_clash[pair] and not turned.has(other) {
        turned.add(other)
        waiting.push(other)
      }
    }
  }

  turned
}

// A clash moves along a chain of straight seams if those that it passes are turned over. This moves
// each to where the fewest go inward, and turns an awkward seam outward if that adds no clash.
// Returns whether it turned any.
fn Chains.move_clashes(self, settled: Turnovers, edit is_clash: [Bool]) -> Bool {
  if not is_clash.has(true) { return false }
  var is_inward = settled.turned_seams(), has_moved = false
  for start, links in @links {
    if @layout.seam(start.seam).chosen is none and links.any(link => is_clash[link.pair]) {
      if @move_clash(start, edit is_inward, edit is_clash) { has_moved = true }
    }
  }

  has_moved
}

// Turns seams over from this one to the end of its chain, and then turns back those that are past
// the cheapest place to stop. Returns whether any stay turned.
fn Chains.move_clash(
  self,
  start: BlockSeam,
  edit is_inward: [List<Bool>],
  edit is_clash: [Bool],
) -> Bool {
  var turned = List<BlockSeam>(), next = start
  var cost = Cost {}, least_cost = Cost {}, kept_count = 0
  loop {
    @turn_over(next, edit is_inward, edit is_clash)
    turned.push(next)
    links = @links[next]
    cost.clashes += links.sum(link => if is_clash[link.pair] { 1 } else { -1 })
    cost.inward_seams += if is_inward[next.block][next.seam] { 1 } else { -1 }
    if cost < least_cost { (least_cost, kept_count) = (cost, turned.size) }

    clash = links.first_where(link => is_clash[link.pair]) else break
    if not @is_free(next) or not @is_free(clash.other) { break }
    next = clash.other
  }

  for seam in turned[kept_count..] { @turn_over(seam, edit is_inward, edit is_clash) }
  kept_count > 0
}

fn Chains.turn_over(self, at: BlockSeam, edit is_inward: [List<Bool>], edit is_clash: [Bool]) {
  is_inward[at.block][at.seam] = not is_inward[at.block][at.seam]
  for link in @links[at] { is_clash[link.pair] = not is_clash[link.pair] }
}

// Whether the seam is straight, and left to the program.
fn Chains.is_free(self, at: BlockSeam) -> Bool {
  @layout.seam(at.seam) is Seam { edge: some(_), chosen: none, .. }
}
