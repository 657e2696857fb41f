// How the patches are nested into units. This knows nothing of where they lie.

pub type Side = first | second

pub fn Side.other(self) -> Side {
  if self is :first { :second } else { :first }
}

// A patch, or two units that are joined by one seam.
pub type Unit = patch(Size) | sewn(Unit, Unit)

pub fn Unit.first_patch(self) -> Size {
  match self {
    :patch(patch) => patch
    :sewn(first, _) => first.first_patch()
  }
}

pub spec fn times_used(unit: Unit, patch: Int) -> Int {
  match unit {
    :patch(own) => if own == patch { 1 } else { 0 }
    :sewn(first, second) => times_used(first, patch) + times_used(second, patch)
  }
}

pub spec fn total_uses(units: [Unit], patch: Int) -> Int {
  units.sum(unit => times_used(unit, patch))
}

// `loose` has the units that aren't part of a larger one yet. A finished block has just one.
pub type Outline { pub readonly patch_count: Size, pub readonly loose: List<Unit> }
  // Every patch is used exactly once, and nothing else is used.
  claim every patch: Int {
    total_uses(@loose, patch) == if 0 <= patch < @patch_count { 1 } else { 0 }
  }

// Where a unit is: the loose unit that holds it, and the side to take at each seam on the way in.
pub data Place { loose: Size, path: List<Side> }

pub fn Outline.new(patch_count: Size) -> Outline {
  claim result.patch_count == patch_count and result.loose.size == patch_count

  var loose = List<Unit>()
  for next in 0..patch_count {
    invariant loose.size == next
    invariant every patch: Int {
      total_uses(loose, patch) == if 0 <= patch < next { 1 } else { 0 }
    }

    loose.push(:patch(next))
  }

  Outline { patch_count, loose }
}

// Joins two loose units. The new unit takes the place of the earlier one.
pub fn Outline.join(edit self, earlier: Size, later: Size) {
  require earlier < later < @loose.size
  claim @patch_count == old @patch_count and @loose.size == old @loose.size - 1

  second = @loose.remove(later)
  first = @loose.remove(earlier)
  @loose.insert(earlier, :sewn(first, second))
}

// Takes out the seam at this place, and each later seam that holds it in.
pub fn Outline.unpick(edit self, place: Place) {
  require place.loose < @loose.size
  claim @patch_count == old @patch_count

  unit = @loose.remove(place.loose)
  @loose.append(unpicked(unit, place.path))
  @loose.sort_by_int(piece => piece.first_patch())
}

fn unpicked(take unit: Unit, path: [Side]) -> List<Unit> {
  claim every patch: Int { total_uses(result, patch) == times_used(unit, patch) }

  :sewn(first, second) = unit else return [unit]
  match path {
    [] => [first, second]
    [:first, ..] => unpicked(first, path[1..]) + [second]
    [:second, ..] => [first] + unpicked(second, path[1..])
  }
}
