import ./samples { AnyBlock, joined_anyhow, nested, planned, with_rest_nested }

fn listed(plan: Plan) -> List<Text> {
  Batches.new(plan).of_pieces
    .map(batch => batch.members.map(each => plan.layout.name_of(each.id)).join(" "))
}

test "a nine patch starts with one batch of pairs" {
  expect listed(nested("ABA;BAB;ABA")) == [
    "A1 A2 A3 A4 A5",
    "B1 B2 B3 B4",
    "B1+A2 A3+B3 B4+A5",
    "A1+B1+A2 A4+B4+A5",
    "B2+A3+B3",
    "B2…A5",
    "A1…A5",
  ]
}

test "a turned unit is in the same batch, and a mirrored one isn't" {
  turned = planned("ABXCA;CCXCB", "A1+B1 A1+C2 A2+B2 A2+C1")
  expect listed(turned).last() == "A1+B1+C2 C1+A2+B2"
  mirrored = planned("ABXBA;CCXCC", "A1+B1 A1+C1 A2+B2 A2+C2")
  expect listed(mirrored).last() == "B2+A2+C2"
}

test "units that are pressed differently are in different batches" {
  expect listed(planned("AB;BA", "A1+B1 A2+B2")).last() == "A1+B1 B2+A2"
  expect listed(planned("AB;CD;fabric: A C = red;fabric: B D = tan", "A+B C+D")).last() == "C+D"
}

// Each square of a piece with its fabric, and for each seam above it, whether it's on the side that
// the seam is pressed to.
fn squares(plan: Plan, id: PieceId, sides: Str) -> List<(Int, Int, Text)> {
  match plan.layout.pieces[id].kind {
    :sewn(seam) => [seam.first, seam.second].flat_map(part => {
      squares(plan, part, "{sides} {part == plan.pressed_toward(id)}")
    })
    :patch(patch) => {
      block = plan.layout.block
      all = List.filled_by(36, at => (at % 6, at / 6, Text("{block.fabric_of(patch)}{sides}")))
      all.filter(square => block.drawing.patches[patch].rect.has(square.0, square.1))
    }
  }
}

fn appearance(plan: Plan, id: PieceId, turns: Size) -> List<(Int, Int, Text)> {
  var turned = squares(plan, id, "")
  for _ in 0..turns { turned = turned.map(((x, y, label)) => (-y, x, label)) }
  turned.sort()
  turned.map(((x, y, label)) => (x - turned[0].0, y - turned[0].1, label))
}

test "pieces share a batch just when they're identical" (sample: AnyBlock, choices: List<u8>) {
  block = sample.block()
  plan = with_rest_nested(Plan.new(block, joined_anyhow(block, choices)))
  batches = Batches.new(plan)
  expect batches.of_pieces.flat_map(batch => batch.members.map(each => Int(each.id))).sorted()
    == List.filled_by(plan.layout.pieces.size, id => id)

  var seen = Set<List<(Int, Int, Text)>>()
  for number, batch in batches.of_pieces {
    example = batch.members[0].id
    expect not seen.has(appearance(plan, example, 0))
    for turns in 0..4 { seen.add(appearance(plan, example, turns)) }
    for id in batch.members.map(each => each.id) {
      expect batches.sources[0][id].piece_batch == number
      expect appearance(plan, example, batches.sources[0][id].turns) == appearance(plan, id, 0)
      if plan.layout.pieces[id].kind is :sewn(seam) {
        expect [seam.first, seam.second].all(part => batches.sources[0][part].piece_batch < number)
      }
    }
  }
}
