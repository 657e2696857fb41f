import ./samples { drawn, joined }

fn picture(text: Str, joins: Str, focus: Focus, size: (Int, Int) = (13, 5)) -> List<Text> {
  block = drawn(text)
  var frame = Frame.new(size)
  draw(edit frame, Plan.new(block, joined(block, joins)), focus)
  frame.text().lines().map(line => Text(line))
}

test "loose edges are dotted, seams are solid, and the focused seam is heavy" {
  expect picture("ABC/DDD", "A+B A+C", Focus { piece: 1, partner: 4 }) == [
    "·┈┈┈│┈┈┈┃┈┈┈·",
    "┊ A ← B ← C ┊",
    "·┈┈┈│┈┈┈┃┈┈┈·",
    "┊     D     ┊",
    "·┈┈┈┈┈┈┈┈┈┈┈·",
  ]
}

test "a seam that isn't straight is doubled, and its inside corner is marked" {
  expect picture("ABB/ACC", "A+B A+C", Focus { piece: 2 }) == [
    "·┈┈┈║┈┈┈┈┈┈┈·",
    "┊   ←   B   ┊",
    "┊ A !═══↑════",
    "┊   ←   C   ┊",
    "·┈┈┈║┈┈┈┈┈┈┈·",
  ]
}

test "a block that's too large for the frame scrolls to the focus" {
  expect picture("ABCDEFGHIJ", "", Focus { piece: 0 }, (13, 3))[1] == "┊ A ┊ B ┊ C ┊"
  expect picture("ABCDEFGHIJ", "", Focus { piece: 5 }, (13, 3))[1] == "┊ E ┊ F ┊ G ┊"
  expect picture("ABCDEFGHIJ", "", Focus { piece: 9 }, (13, 3))[1] == "┊ H ┊ I ┊ J ┊"
}
