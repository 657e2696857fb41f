fn pair(a: Size, b: Size) -> Unit { :sewn(:patch(a), :patch(b), none) }

test "a joined unit takes the earlier unit's place" {
  var outline = Outline.new(4)
  outline.join(1, 3)
  expect outline.loose == [:patch(0), pair(1, 3), :patch(2)]
  outline.join(0, 1)
  expect outline.loose == [:sewn(:patch(0), pair(1, 3), none), :patch(2)]
}

test "unpicking an inner seam takes out the seams that hold it, and no others" {
  var outline = Outline.new(4)
  outline.join(0, 2)
  outline.join(1, 2)
  outline.join(0, 1)
  outline.unpick(Place { loose: 0, path: [:first] })
  expect outline.loose == [:patch(0), pair(1, 3), :patch(2)]
}

test "a loose patch has nothing to unpick" {
  var outline = Outline.new(2)
  outline.unpick(Place { loose: 0, path: [] })
  expect outline == Outline.new(2)
}

test "units are accepted just when they use every patch once" {
  expect Outline.of(3, [pair(1, 2), :patch(0)])?.loose == [:patch(0), pair(1, 2)]
  expect Outline.of(3, [pair(1, 2)]) is none
  expect Outline.of(3, [pair(0, 1), pair(1, 2)]) is none
  expect Outline.of(3, [pair(0, 1), pair(2, 3)]) is none
}
