// How the patches are nested into units. This knows nothing of where they lie.

pub type Side = first | second

pub fn Side.other(self) -> Side {
  if self is :first { :second } else { :first }
}

// A patch, or two units that are joined by one seam. The seam has a side if the quilter has chosen
// to press it that way.
pub type Unit = patch(Size) | sewn(Unit, Unit, Side?)

pub fn Unit.first_patch(self) -> Size {
  claim result == patches_in(self)[0]

  match self {
    :patch(patch) => patch
    :sewn(first, _, _) => first.first_patch()
  }
}

pub spec fn times_used(unit: Unit, patch: Int) -> Int {
  claim result >= 0

  match unit {
    :patch(own) => if own == patch { 1 } else { 0 }
    :sewn(first, second, _) => times_used(first, patch) + times_used(second, patch)
  }
}

pub spec fn patches_in(unit: Unit) -> [Size] {
  claim result.size > 0
  claim every patch: Size { result.count_of(patch) == times_used(unit, patch) }

  match unit {
    :patch(patch) => [patch]
    :sewn(first, second, _) => patches_in(first) + patches_in(second)
  }
}

pub spec fn total_uses(units: [Unit], patch: Int) -> Int {
  units.sum(unit => times_used(unit, patch))
}

// `loose` has the units that aren't part of a larger one yet. A finished block has just one.
pub type Outline { pub readonly patch_count: Size, pub readonly loose: List<Unit> }
  // Every patch is used exactly once, and nothing else is used.
  claim every patch: Int {
    total_uses(@loose, patch) == if 0 <= patch < @patch_count { 1 } else { 0 }
  }

// Where a unit is: the loose unit that holds it, and the side to take at each seam on the way in.
pub data Place { loose: Size, path: List<Side> }

pub fn Outline.new(patch_count: Size) -> Outline {
  claim result.patch_count == patch_count and result.loose.size == patch_count

  var loose = List<Unit>()
  for next in 0..patch_count { loose.push(:patch(next)) }

  Outline { patch_count, loose }
}

// Returns none unless these units use every patch exactly once.
pub fn Outline.of(patch_count: Size, take loose: List<Unit>) -> Outline? {
  claim if result is some(outline) { outline.patch_count == patch_count }

  loose.sort_by_int(unit => unit.first_patch())
  var is_used = List.filled(patch_count, false)
  for at, unit in loose {
    invariant every patch: Int { total_uses(loose[..at], patch) == marks(is_used, patch) }

    if not mark_used(unit, edit is_used) { return none }
  }

  if is_used.all(each => each) { Outline { patch_count, loose } } else { none }
}

spec fn marks(is_used: [Bool], patch: Int) -> Int {
  if 0 <= patch < is_used.size and is_used[patch] { 1 } else { 0 }
}

// Returns false if a patch is already marked, or doesn't exist.
fn mark_used(unit: Unit, edit is_used: [Bool]) -> Bool {
  claim if result {
    every patch: Int {
      marks(is_used, patch) == marks(old is_used, patch) + times_used(unit, patch)
    }
  }

  match unit {
    :patch(patch) => patch < is_used.size and not replace(edit is_used[patch], true)
    :sewn(first, second, _) => mark_used(first, edit is_used) and mark_used(second, edit is_used)
  }
}

// Joins two loose units. The new unit takes the place of the earlier one.
pub fn Outline.join(edit self, earlier: Size, later: Size) {
  require earlier < later < @loose.size
  claim @patch_count == old @patch_count and @loose.size == old @loose.size - 1

  second = @loose.remove(later)
  first = @loose.remove(earlier)
  @loose.insert(earlier, :sewn(first, second, none))
}

// Takes out the seam at this place, and each later seam that holds it in.
pub fn Outline.unpick(edit self, place: Place) {
  require place.loose < @loose.size
  claim @patch_count == old @patch_count

  unit = @loose.remove(place.loose)
  @loose.append(unpicked(unit, place.path))
  @loose.sort_by_int(piece => piece.first_patch())
}

fn unpicked(take unit: Unit, path: [Side]) -> List<Unit> {
  claim every patch: Int { total_uses(result, patch) == times_used(unit, patch) }

  :sewn(first, second, _) = unit else return [unit]
  match path {
    [] => [first, second]
    [:first, ..] => unpicked(first, path[1..]) + [second]
    [:second, ..] => [first] + unpicked(second, path[1..])
  }
}

// Sets the side that the seam at this place is pressed to. With none, the program chooses.
pub fn Outline.press(edit self, place: Place, side: Side?) {
  require place.loose < @loose.size
  claim @patch_count == old @patch_count

  unit = @loose.remove(place.loose)
  @loose.insert(place.loose, pressed(unit, place.path, side))
}

fn pressed(take unit: Unit, path: [Side], side: Side?) -> Unit {
  claim every patch: Int { times_used(result, patch) == times_used(unit, patch) }

  match take unit {
    :patch(patch) => :patch(patch)
    :sewn(first, second, chosen) => match path {
      [] => :sewn(first, second, side)
      [:first, ..] => :sewn(pressed(first, path[1..], side), second, chosen)
      [:second, ..] => :sewn(first, pressed(second, path[1..], side), chosen)
    }
  }
}
