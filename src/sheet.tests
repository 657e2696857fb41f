import ./design { Design }
import ./quilter
import ./samples {
  AnyBlock, AnyPlan, AnyQuilt, busy_plans, busy_quilts, joined_anyhow, log_cabin, nested, planned,
  with_choices, with_rest_nested,
}

fn steps(text: Str, joins: Str, pressed_toward: Str = "") -> Text {
  lines(planned(text, joins, pressed_toward)).join("\n")
}

test "a four patch is two batches for the whole quilt" {
  text = "name: Four Patch;blocks: 12;fabric: A = navy;fabric: B = cream;AB;BA"
  expect steps(text, "A1+B1 A2+B2 A1+A2") == """
    Four Patch: 12 blocks, finishing at 4 × 4 in
    Sizes below are width × height, with the 1/4 in allowance on every side.

    CUT
      Cut 24: navy, 2 1/2 × 2 1/2 in
         For A1, A2.
      Cut 24: cream, 2 1/2 × 2 1/2 in
         For B1, B2.

    SEW

      1. Make 24: pair
             A │ B
         Left: navy, 2 1/2 × 2 1/2 in
         Right: cream, 2 1/2 × 2 1/2 in
         Sew one straight seam, and press it left.
         It should measure 4 1/2 × 2 1/2 in.
         For A1+B1, B2+A2.

      2. Make 12: block
             A B
             ───
             B A
         Top: from step 1
         Bottom: from step 1, turned half around
         Sew one straight seam, and press it up.
         It should measure 4 1/2 × 4 1/2 in.
         For A1…A2.
    """
}

test "a long list of places is wrapped, with its later lines indented further" {
  sheet = lines(nested("ABABABAB;BABABABA;".repeat(4)))
  at = sheet.find("  Cut 32: fabric A, 2 1/2 × 2 1/2 in") else panic("fabric A isn't cut")
  expect sheet[at + 1..at + 5] == [
    "     For A1, A2, A3, A4, A5, A6, A7, A8, A9, A10, A11, A12, A13, A14, A15,",
    "         A16, A17, A18, A19, A20, A21, A22, A23, A24, A25, A26, A27, A28,",
    "         A29, A30, A31, A32.",
    "  Cut 32: fabric B, 2 1/2 × 2 1/2 in",
  ]
}

test "an unfinished block and an awkward seam are marked" {
  sheet = steps("AB;AC", "A+B")
  expect sheet.contains("! Not finished: the steps leave each block in 2 pieces.")
  expect sheet.contains("! Step 1 isn't a straight seam.") and sheet.contains("A ·")
  expect sheet.contains("each inside corner") and not sheet.contains("Sew one straight seam")
}

test "awkward steps are listed in order" {
  expect steps("AB;AC", "A+B A+C").contains("Step 1 isn't a straight seam.\n  ! Step 2 isn't")
}

test "seams that meet lying the same way are marked, in the warnings and in their steps" {
  sheet = steps("AB;CD", "A+B C+D A+C", "A C")
  expect sheet.contains("✗ Seams from steps 1 and 2 are pressed the same way where A B D C meet.")
  expect sheet.count("✗ It meets a seam that's pressed the same way.") == 2
}

test "a straight step says which way to press" {
  expect steps("AB", "A+B", "A").contains("press it left.")
  expect steps("AB", "A+B", "B").contains("press it right.")
  expect steps("A;B", "A+B", "A").contains("press it up.")
  expect steps("A;B", "A+B", "B").contains("press it down.")
}

test "an awkward step names the part to press toward" {
  part = each("A", "B")
  expect steps("AB;AC", "A+B", part).contains("Press it toward {part}.")
}

test "a step says which way to turn a unit" {
  // Step 1 has A on the left, and a quarter turn clockwise takes the left to the top.
  expect steps("AB;DD;AC;BC", "A1+B1 A2+B2 A2+C")
    .contains("Left: from step 1, turned a quarter clockwise")
  expect steps("AB;DD;BC;AC", "A1+B1 A2+B2 A2+C")
    .contains("Left: from step 1, turned a quarter counterclockwise")
}

test "a step is marked if any unit of its batch clashes, even when the first doesn't" {
  // The three pairs are one batch, and only the last two meet.
  text = "fabric: A D F = navy;fabric: B E G = cream;AB;CC;DE;FG"
  sheet = steps(text, "A+B D+E F+G", "A D F")
  expect sheet.contains("For A+B, D+E, F+G.") and sheet.count("✗ It meets a seam") == 1
  expect sheet.contains("✗ Seams from step 1 are pressed the same way where D E G F meet.")
}

fn clash_warning(plan: Plan, clash: quilter.Clash) -> Text {
  (x, y) = (clash.x, clash.y)
  names = [(x - 1, y - 1), (x, y - 1), (x, y), (x - 1, y)].filter_map(at => {
    plan.layout.block.drawing.patches.first_where(patch => patch.rect.has(at.0, at.1))?.name
  })

  noun = if clash.steps.size == 1 { "step" } else { "steps" }
  numbers = clash.steps.map(step => "{step}").join(" and ")
  "  ✗ Seams from {noun} {numbers} are pressed the same way where {names.join(" ")} meet."
}

// Sews the quilt from its steps, and expects a mark just where its seams then lie the same way.
fn check_by_sewing(plan: Plan) {
  sheet = lines(plan)
  clashes = quilter.sew(plan, sheet).clashes()
  expect sheet.filter(line => line.starts_with("  ✗"))
    == clashes.map(clash => clash_warning(plan, clash))

  sewing_steps = quilter.paragraphs(sheet).filter(words => not words.lines[0].starts_with("Cut"))
  for at, words in sewing_steps {
    expect words.has("✗") == clashes.any(clash => clash.steps.has(at + 1))

    unit = samples.piece_named(plan.layout, words.places()[0])
    is_awkward = plan.layout.seam(unit).edge is none
    expect words.has("! Not straight") == is_awkward
    expect words.has("Sew one straight seam") != is_awkward
    expect sheet.has("  ! Step {at + 1} isn't a straight seam.") == is_awkward
  }

  expect sheet.any(line => line.contains("! Not finished")) == (plan.outline.loose.size > 1)
}

test "sewing what the steps say makes the planned pieces, with each clash marked" (
  any_plan: AnyPlan,
) {
  check_by_sewing(any_plan.plan())
}

test "following the steps makes the quilt's blocks, with nothing missing or left over" (
  sample: AnyBlock,
  choices: List<u8>,
) {
  block = sample.block()
  expect block.copies == 7
  check_by_sewing(with_rest_nested(Plan.new(block, joined_anyhow(block, choices))))
}

test "busy blocks can be sewn from their steps, with each clash marked" {
  plans = busy_plans(100)
  for plan in plans { check_by_sewing(plan) }

  // These blocks have to go on reaching each thing that a step can say.
  said = plans.flat_map(plan => lines(plan)).join("\n")
  for words in [
    "it left", "it right", "it up", "it down", "it toward", "✗ It meets", " clockwise",
    "half around", "counterclockwise",
  ] {
    expect said.count(words) >= 10
  }
}

const sample_blocks = embed "../blocks/"

test "the sample blocks can be sewn from their steps" {
  for (_, contents) in sample_blocks { check_by_sewing(nested(contents.utf8_lossy())) }
}

fn marks(plan: Plan) -> List<Text> { lines(plan).filter(line => line.starts_with("  ✗")) }

test "a clash between blocks names their rows and columns" {
  start = "  ✗ Seams from step 1 are pressed the same way where"
  expect marks(with_choices(nested("quilt: 3 x 1;A;B"), "B")) == [
    "{start} A A B B meet, between columns 1 and 2 of row 1.",
    "{start} A A B B meet, between columns 2 and 3 of row 1.",
  ]

  expect marks(with_choices(nested("quilt: 1 x 2;AB"), "B"))
    == ["{start} A B B A meet, between rows 1 and 2 of column 1."]
}

test "a seam pressed by hand turns with its block, and meets nothing across sashing" {
  setting = each("turn: 0 2", "sashing: 1 = white")
  expect marks(with_choices(nested("quilt: 3 x 1;{setting};A;B"), "B")).is_empty()
}

test "a clash inside the block is marked in each row and column" {
  plan = with_choices(nested("quilt: 1 x 2;sashing: 1 = white;AB;CD"), "A C")
  start = "  ✗ Seams from steps 1 and 2 are pressed the same way where A B D C meet, in row"
  expect marks(plan) == ["{start} 1, column 1.", "{start} 2, column 1."]
  expect plan.top.clash_total() == 2
}

fn quilt_steps(text: Str) -> Text { lines(nested(text)).join("\n") + "\n" }

test "blocks that are turned are one batch, and the map says how each lies" {
  sheet = quilt_steps("quilt: 4 x 4;turn: 0 1 / 1 0;AAA;BBB;CCC")
  expect sheet.starts_with("Quilt block: 16 blocks, 4 across and 4 down, finishing at 24 × 24 in\n")
  expect ["A", "B", "C"].all(letter => sheet.contains("Cut 16: fabric {letter}, 6 1/2 × 2 1/2 in"))
  expect sheet.contains("Make 16: block, batch 1") and not sheet.contains("✗")
  expect sheet.contains("""
      Column    1    2    3    4
      Row 1    1↑   1→   1↑   1→
      Row 2    1→   1↑   1→   1↑
      Row 3    1↑   1→   1↑   1→
      Row 4    1→   1↑   1→   1↑
    """)
}

test "a wide map is split to fit the page" {
  sheet = quilt_steps("quilt: 14 x 1;turn: 0 2;AB")
  expect sheet.contains("   12\n  Row 1")
    and sheet.contains("Column   13   14\n  Row 1    1↑   1↓\n")
}

const nine_patch = "name: Nine Patch;fabric: A = navy #27406b;fabric: B = cream #f1e8d0;ABA;BAB;ABA"

fn cut_lines(sheet: Str) -> List<Text> {
  sheet.lines().filter_map(line => Text(try line.strip_prefix("  Cut ")))
}

fn last_size(sheet: Str) -> Text {
  sheet.lines().last_where(line => line.contains("It should measure"))?.trim() else ""
}

test "twelve nine patches are sewn in two batches, and then in two batches of rows" {
  sheet = quilt_steps("quilt: 3 x 4;{nine_patch}")
  expect sheet.lines()[0].ends_with("finishing at 18 × 24 in") and not sheet.contains("✗")
  expect cut_lines(sheet) == ["60: navy, 2 1/2 × 2 1/2 in", "48: cream, 2 1/2 × 2 1/2 in"]
  expect sheet.contains("Make 6: block, batch 1") and sheet.contains("Make 6: block, batch 2")
  expect sheet.contains("Row 1    1↑   2↑   1↑\n  Row 2    2↑   1↑   2↑\n  Row 3    1↑")
  expect sheet.count("Make 2: row of blocks") == 2
  expect last_size(sheet) == "It should measure 18 1/2 × 24 1/2 in."
}

test "sashing and a border are cut, sewn and pressed" {
  sheet = quilt_steps("quilt: 3 x 4;sashing: 1 1/2 = cream;border: 4 = navy;{nine_patch}")
  expect sheet.lines()[0].ends_with("finishing at 29 × 36 1/2 in")
  expect cut_lines(sheet) == [
    "60: navy, 2 1/2 × 2 1/2 in",
    "2: navy, 4 1/2 × 29 in",
    "2: navy, 29 1/2 × 4 1/2 in",
    "48: cream, 2 1/2 × 2 1/2 in",
    "8: cream, 2 × 6 1/2 in",
    "3: cream, 21 1/2 × 2 in",
  ]

  expect sheet.contains("5. Make 12: block, batch 1") and sheet.ends_with("""
    SEW THE TOP

      6. Make 4: row of blocks
         From left to right:
           Block of batch 1: from step 5
           Sashing: cream, 2 × 6 1/2 in
           Block of batch 1: from step 5
           Sashing: cream, 2 × 6 1/2 in
           Block of batch 1: from step 5
         Sew 4 straight seams, and press them toward the sashing.
         It should measure 21 1/2 × 6 1/2 in.
         For rows 1, 2, 3, 4.

      7. Make 1: all the rows
         From top to bottom:
           Row 1: from step 6
           Sashing: cream, 21 1/2 × 2 in
           Row 2: from step 6
           Sashing: cream, 21 1/2 × 2 in
           Row 3: from step 6
           Sashing: cream, 21 1/2 × 2 in
           Row 4: from step 6
         Sew 6 straight seams, and press them toward the sashing.
         It should measure 21 1/2 × 29 in.

      8. Make 1: side borders
         From left to right:
           Border: navy, 4 1/2 × 29 in
           Center: from step 7
           Border: navy, 4 1/2 × 29 in
         Sew 2 straight seams, and press them toward the new border.
         It should measure 29 1/2 × 29 in.

      9. Make 1: top and bottom borders
         From top to bottom:
           Border: navy, 29 1/2 × 4 1/2 in
           Center: from step 8
           Border: navy, 29 1/2 × 4 1/2 in
         Sew 2 straight seams, and press them toward the new border.
         It should measure 29 1/2 × 37 in.

    """)
}

test "a cornerstone is counted with the patches of its fabric and size" {
  sheet = quilt_steps("quilt: 2 x 2;sashing: 2 = white;cornerstones: navy;{nine_patch}")
  expect sheet.lines()[0].ends_with("finishing at 14 × 14 in") and not sheet.contains("✗")
  expect cut_lines(sheet)
    == ["21: navy, 2 1/2 × 2 1/2 in", "16: cream, 2 1/2 × 2 1/2 in", "4: white, 2 1/2 × 6 1/2 in"]
  expect sheet.contains("For A1, A2, A3, A4, A5.\n     For 1 cornerstone.\n")
  expect sheet.contains("Sew 2 straight seams, and press them away from the cornerstones.")
}

test "a single block has no sashing, and its borders go on innermost first" {
  borders = "border: 2 = red;border: 5 = blue"
  sheet = quilt_steps("units: cm;square: 5;quilt: 1 x 1;sashing: 3 = white;{borders};AB;BA")
  expect sheet.lines()[0].ends_with("finishing at 24 × 24 cm") and not sheet.contains("white")
  expect cut_lines(sheet)[2..] == [
    "2: red, 3.5 × 11.5 cm",
    "2: red, 15.5 × 3.5 cm",
    "2: blue, 6.5 × 15.5 cm",
    "2: blue, 25.5 × 6.5 cm",
  ]

  expect last_size(sheet) == "It should measure 25.5 × 25.5 cm."
}

test "while the block is unfinished, everything is cut, but no row is sewn" {
  settings = "quilt: 2 x 2;sashing: 1 = white;cornerstones: red;border: 2 = red"
  (begun, finished) = (steps("{settings};ABC", "A+B"), steps("{settings};ABC", "A+B A+C"))
  expect cut_lines(begun) == cut_lines(finished) and cut_lines(begun).size == 8
  expect begun.count(". Make ") == 1 and begun.contains("the sewing stops short of the rows")
}

test "a row that's another turned half around is in its batch" {
  sheet = quilt_steps("quilt: 2 x 2;turn: 0 1 / 3 2;AA;BC")
  expect sheet.contains("Make 2: row of blocks") and sheet.contains("For rows 1, 2.")
  expect sheet.contains("Row 1: from step 3\n       Row 2: from step 3, turned half around")
}

// Expects the cloth to be cut where the design is, and each seam to be pressed as it should be.
fn check_seams(plan: Plan, design: Design, top: quilter.SewnBlock) {
  layout = plan.layout
  for a, spot in design.spots {
    for b in [(a.0 + 1, a.1), (a.0, a.1 + 1)] {
      other = design.spots.get(b) else continue
      expect top.is_one_patch(a, b) == (spot.owner == other.owner)
      is_toward = top.lies_toward(a, b) else continue
      if design.rank(a) != design.rank(b) { expect is_toward == (design.rank(a) > design.rank(b)) }

      (:patch(block, patch), :patch(other_block, neighbor)) =
        (spot.owner, other.owner) else continue
      if block != other_block { continue }
      id = layout.seam_between(patch, neighbor) else panic("they aren't joined")
      side = layout.seam(id).chosen else plan.top.ways[plan.top.way_of[block]].side(id)
      expect is_toward == (layout.side_of(id, patch) == side)
    }
  }
}

// A warning with its patches' names sorted, since a block may be turned.
fn top_warning(steps: Str, names: [Text], place: Str) -> Text {
  "{steps} where {names.sorted().join(" ")} meet{place}"
}

fn felt_warning(sample: AnyQuilt, plan: Plan, design: Design, clash: quilter.Clash) -> Text {
  around = design.around(clash.x, clash.y)
  (first, last) = (around[0].0, around[2].0)
  (row, column) = (first / sample.across + 1, first % sample.across + 1)
  place = if first == last {
    ", in row {row}, column {column}."
  } else if first / sample.across == last / sample.across {
    ", between columns {column} and {column + 1} of row {row}."
  } else {
    ", between rows {row} and {row + 1} of column {column}."
  }

  noun = if clash.steps.size == 1 { "step" } else { "steps" }
  numbers = clash.steps.map(step => "{step}").join(" and ")
  names = around.map(((_, patch)) => plan.layout.block.drawing.patches[patch].name)
  top_warning("  ✗ Seams from {noun} {numbers} are pressed the same way", names, place)
}

fn check_by_sewing_top(sample: AnyQuilt, setting: Str = "") {
  plan = sample.plan(setting)
  (sheet, design) = (lines(plan), Design.of(sample, plan.layout.block))
  expect sheet[0].ends_with("finishing at {design.size.0 * 2} × {design.size.1 * 2} in")
  top = quilter.sew_top(plan, sheet, design)
  check_seams(plan, design, top)

  clashes = top.clashes()
  marked = sheet.filter(line => line.starts_with("  ✗")).map(line => {
    (steps, rest) = line.cut_text(" where ")
    (names, place) = (rest else "").cut_text(" meet")
    top_warning(steps, names.words().map(name => Text(name)), place else "")
  })

  expect marked.sorted() == clashes.map(clash => felt_warning(sample, plan, design, clash)).sorted()
  expect plan.top.clash_total() == clashes.size
  sewing_steps = quilter.paragraphs(sheet).filter(words => not words.lines[0].starts_with("Cut"))
  for at, words in sewing_steps {
    expect words.has("✗") == clashes.any(clash => clash.steps.has(at + 1))
  }
}

test "sewing what the steps say makes the top that's laid out, with each clash marked" (
  sample: AnyQuilt,
) {
  set_time_limit(120s)
  check_by_sewing_top(sample)
}

test "busy quilts can be sewn from their steps, with each clash marked" {
  set_time_limit(120s)
  quilts = busy_quilts(1000)
  for sample in quilts { check_by_sewing_top(sample) }

  // These quilts have to go on reaching each thing that the top's steps can say.
  said = quilts.flat_map(sample => lines(sample.plan())).join("\n")
  for words in [
    "between rows",
    "between columns",
    "meet, in row",
    "in batches",
    "block, batch 3",
    "them left",
    "them down",
    "from the cornerstones",
    "border 2",
    "stops short",
    "Block: ",
  ] {
    expect said.count(words) >= 3
  }
}

fn cabin_steps(settings: Str) -> Text { quilt_steps("{log_cabin}{settings}") }

// The way that each step with one straight seam says to press it.
pub fn press_words(sheet: Str) -> Text {
  start = "Sew one straight seam, and press it "
  sheet.lines().filter_map(line => Text(try line.trim().strip_prefix(start))).join(" ")
}

test "a Log Cabin is pressed outward, toward each new log" {
  expect press_words(cabin_steps("press: outward")) == "left. up. right. down. ".repeat(3).trim()
  plan = nested("{log_cabin}press: outward")
  seams = List
    .filled_by(plan.layout.pieces.size, id => PieceId(id))
    .filter(id => plan.layout.pieces[id].kind is :sewn(_))
    .sorted_by(id => plan.layout.patches(id).size)
  expect seams.map(id => plan.layout.name_of(plan.pressed_toward(id))).join("") == "BECDFIGHJMKL"
}

test "a Log Cabin is pressed toward the darker fabric, with or without the line that says so" {
  expect cabin_steps("press: darker") == cabin_steps("")
  expect press_words(cabin_steps(""))
    == "right. down. right. down. right. up. right. down. left. down. right. down."
}

test "the steps say which way is outward" {
  expect press_words(quilt_steps("press: outward;AAB")) == "right."
  expect press_words(quilt_steps("press: outward;BA")) == "right."
  expect press_words(quilt_steps("press: outward;CCCBA")) == "right. left."
  expect steps("press: outward;CB;AA", "B+A").contains("Press it toward B.")
  expect steps("press: outward;CB;AA", "B+A C+B").contains("Press it toward C.")
}

test "Log Cabins with sashing are one batch, pressed outward, with the same later seams as darker" {
  layout = "quilt: 4 x 5;sashing: 2 = white;border: 3 = red"
  sheet = cabin_steps("press: outward;{layout}")
  expect sheet.lines()[0].ends_with("finishing at 60 × 74 in") and not sheet.contains("✗")
  expect sheet.contains("Make 20: block, batch 1")
  expect press_words(sheet) == press_words(cabin_steps("press: outward"))

  later = sheet.cut_text("\nMAP").1 else panic("there's no map")
  expect later.count("toward the sashing") == 2 and later.count("toward the new border") == 2
  expect cabin_steps(layout).ends_with(later)
}

// The heading, the cutting list and every size that a step should measure. Those are taken either
// way round, since pressing decides whether a turned unit has a step of its own.
fn cuts_and_sizes(sheet: [Text]) -> (List<Text>, List<Text>, Set<List<Text>>) {
  cutting = sheet[(sheet.find("CUT") else panic("nothing is cut"))..]
  (heading, cuts) =
    (sheet.split_where(line => line.is_empty())[0], cutting.split_where(line => line.is_empty())[0])
  sizes = sheet.filter_map(line => {
    size = try line.trim().strip_prefix("It should measure ")
    size.trim_suffix(" in.").split_text(" × ").map(side => Text(side)).sorted()
  })

  (copy heading, copy cuts, Set.of(sizes))
}

fn check_press_setting(plan_with: fn(Str) -> Plan) {
  (usual, darker, outward) =
    (plan_with(""), plan_with("press: darker"), plan_with("press: outward"))
  expect darker.outline == usual.outline and lines(darker) == lines(usual)
  expect outward.outline == usual.outline
  expect cuts_and_sizes(lines(outward)) == cuts_and_sizes(lines(usual))
}

test "press changes no join, cut or size, and darker changes nothing" (sample: AnyQuilt) {
  check_press_setting(setting => sample.plan(setting))
  check_press_setting(setting => sample.piecing.plan(setting))
}

test "busy quilts are cut alike when they're pressed outward, and can be sewn from their steps" {
  set_time_limit(120s)
  for sample in busy_quilts(400) {
    check_press_setting(setting => sample.plan(setting))
    check_press_setting(setting => sample.piecing.plan(setting))
    check_by_sewing(sample.piecing.plan("press: outward"))
    check_by_sewing_top(sample, "press: outward")
  }
}

test "cornerstones are as wide as the sashing, in the fabric that they name" {
  sheet = quilt_steps("quilt: 2 x 2;sashing: 1 = cream;cornerstones: navy;AB")
  expect cut_lines(sheet).filter(line => line.contains("navy")) == ["1: navy, 1 1/2 × 1 1/2 in"]
}
