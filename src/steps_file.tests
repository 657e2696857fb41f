import ./outline { Place }
import ./samples { AnyBlock, drawn, joined, joined_anyhow }

test "the file ends with a line for each loose piece" {
  block = drawn("ABCD")
  var outline = joined(block, "A+B A+C")
  outline.press(Place { loose: 0, path: [] }, :second)
  text = write(Plan.new(block, outline))
  expect text.ends_with("left off)\n((A + B) > C)\nD\n")
  expect read(block, text.replace("\n", "\r\n")).outline == outline
}

test "what's saved comes back" (sample: AnyBlock, choices: List<u8>, by_hand: List<(u8, Side)>) {
  block = sample.block()
  var outline = joined_anyhow(block, choices)
  layout = Layout.new(block, outline)
  for (id, side) in by_hand {
    outline.press(layout.place_of(id % layout.pieces.size), side)
  }

  expect read(block, write(Plan.new(block, outline))).outline == outline
}

test "an outline is refused if it's damaged, misses or repeats a patch, or joins across a gap" {
  units = each(
    "",
    "(A + B)",
    "(A + B) (B + C)",
    "A B C D",
    "(A + C) B",
    "(A + B C",
    "(A B) C",
    "A B C)",
    "(".repeat(1_000_000),
  )
  expect read(drawn("ABC"), outline_heading + units) fails Problem.other_block
}

test "any other file is refused" (contents: List<u8>) {
  expect read(drawn("ABC"), "ABC\n") fails Problem.not_steps
  expect is_steps(contents) or read(drawn("ABC"), contents) fails Problem.not_steps
}
