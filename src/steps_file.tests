import ./samples { AnyBlock, AnyPlan, drawn, planned, pressed_anyhow }

test "the file ends with a line for each loose piece" {
  plan = planned("ABCD", "A+B A+C", "C")
  text = write(plan)
  expect text.ends_with("left off)\n((A + B) > C)\nD\n")
  expect read(plan.layout.block, text.replace("\n", "\r\n")).outline == plan.outline
}

test "what's saved comes back" (sample: AnyBlock, choices: List<u8>, by_hand: List<(u8, Side)>) {
  plan = pressed_anyhow(sample.block(), choices, by_hand)
  expect read(plan.layout.block, write(plan)).outline == plan.outline
}

// A note can have any bytes, since an editor may not save it as UTF-8, or be copied from the steps.
type Note = typed(List<u8>) | last_lines(u8)

fn with_notes(steps: Str, notes: [Note]) -> List<u8> {
  var contents = copy steps.bytes
  for note in notes {
    match note {
      :typed(typed) => contents.extend(typed)
      :last_lines(count) => contents.extend(steps.lines().last_items(count).join("\n"))
    }
  }

  contents
}

test "what's saved comes back, whatever notes follow it" (sample: AnyPlan, notes: List<Note>) {
  plan = sample.plan()
  contents = with_notes(write(plan).replace("\n", each("\n", "\r\n")), notes)
  expect is_steps(contents) and read(plan.layout.block, contents).outline == plan.outline
}

test "a note can be in another encoding" {
  contents = concat([outline_heading, "(A + B)\nBuy ", [u8(0xbd)], " yard\n"])
  expect read(drawn("AB"), contents).layout.loose.size == 1
}

test "no note mends an outline that doesn't fit" (notes: List<Note>) {
  units = each("(A + (B + C)\n", "A\nB\nC D\n", "A\nA\nB\nC\n", "A\nD\nB\nC\n", "(A + C)\nB\n")
  contents = with_notes(outline_heading + units + each("", ")\n"), notes)
  expect read(drawn("ABC"), contents) fails Problem.other_block
}

test "an outline is refused if it's damaged, misses or repeats a patch, or joins across a gap" {
  units = each(
    "",
    "(A + B)",
    "(A + B) (B + C)",
    "A B C D",
    "(A + C) B",
    "(A + B C",
    "(A B) C",
    "A B C)",
    "(".repeat(1_000_000),
  )
  expect read(drawn("ABC"), outline_heading + units) fails Problem.other_block
}

test "any other file is refused" (contents: List<u8>) {
  expect read(drawn("ABC"), "ABC\n") fails Problem.not_steps
  expect is_steps(contents) or read(drawn("ABC"), contents) fails Problem.not_steps
}
