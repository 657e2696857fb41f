// Keeps track of switches that have to be set alike, or differently. It's a union-find in which
// each switch knows whether it differs from its parent.

pub data Tie { one: Size, other: Size, differ: Bool }

type Switch { parent: Size, differs: Bool = false, group_size: Size = 1 }

// Paths aren't shortened, so that a tie can be taken back. `joined` has the roots that were given a
// parent, in order.
pub type Ties { switches: List<Switch>, joined: List<Size> = [] }

pub fn Ties.new(count: Size) -> Ties {
  Ties { switches: List.filled_by(count, parent => Switch { parent }) }
}

// Returns the switch that stands for this one's group, and whether the two differ.
pub fn Ties.root(self, switch: Size) -> (Size, Bool) {
  var at = switch, differs = false
  while @switches[at].parent != at {
    differs = differs != @switches[at].differs
    at = @switches[at].parent
  }

  (at, differs)
}

// Returns whether each switch differs from this one. That means nothing for those in other groups.
pub fn Ties.differences_from(self, switch: Size) -> List<Bool> {
  (_, differs) = @root(switch)
  List.filled_by(@switches.size, other => @root(other).1 != differs)
}

// Returns false, and changes nothing, if earlier ties rule this one out.
pub fn Ties.add(edit self, tie: Tie) -> Bool {
  var (small, one_differs) = @root(tie.one)
  var (large, other_differs) = @root(tie.other)
  differs = tie.differ != (one_differs != other_differs)
  if small == large { return not differs }

  if @switches[small].group_size > @switches[large].group_size { swap(edit small, edit large) }
  @switches[small] = Switch { ..@switches[small], parent: large, differs }
  @switches[large].group_size += @switches[small].group_size
  @joined.push(small)
  true
}

// Adds all of these ties, or returns false and adds none.
pub fn Ties.add_all(edit self, count: Size, tie_at: fn(Size) -> Tie) -> Bool {
  before = @joined.size
  for at in 0..count {
    if @add(tie_at(at)) { continue }
    for root in reverse @joined.split_off(before) {
      Switch { parent, group_size, .. } = @switches[root]
      @switches[parent].group_size -= group_size
      @switches[root] = Switch { parent: root, group_size }
    }

    return false
  }

  true
}
