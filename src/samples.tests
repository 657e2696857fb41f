// Blocks, outlines and plans for the tests of other modules.
import random
import ./block { Block }
import ./layout { Layout, PieceId }
import ./nesting
import ./outline { Outline, Side }
import ./plan { Plan }

const log_cabin_file: [u8] = embed "../blocks/log-cabin.txt"
const nine_patch_file: [u8] = embed "../blocks/nine-patch.txt"
pub const log_cabin: Text = log_cabin_file.utf8_lossy()
pub const nine_patch: Text = nine_patch_file.utf8_lossy()

// A block's file can be written on one line, with a ; for each line break.
pub fn drawn(text: Str) -> Frozen<Block> { Frozen.of(block.read(text.replace(";", "\n"))) }

// `joins` is like "A+B A+C". Each one joins the loose units that hold those two patches.
pub fn joined(block: Frozen<Block>, joins: Str) -> Outline {
  var outline = Outline.new(block.drawing.patches.size)
  for join in joins.words() {
    layout = Layout.new(block, outline)
    places = join.split('+').map(name => {
      patch = block.drawing.patches.find_where(each => each.name == name) else panic("no {name}")
      layout.place_of(layout.piece_of(patch)).loose
    })

    outline.join(min(places[0], places[1]), max(places[0], places[1]))
  }

  outline
}

pub fn laid_out(text: Str, joins: Str) -> Layout {
  block = drawn(text)
  Layout.new(block, joined(block, joins))
}

pub fn piece_named(layout: Layout, name: Str) -> PieceId {
  List.filled_by(layout.pieces.size, id => layout.name_of(id)).find(name) else panic("no {name}")
}

// Presses each of these seams to its side, or with none, leaves it to the program.
pub fn pressed_by_hand(plan: Plan, choices: [(PieceId, Side?)]) -> Plan {
  var outline = plan.outline
  for (id, side) in choices { outline.press(plan.layout.place_of(id), side) }
  Plan.new(plan.layout.block, outline)
}

// `names` is like "B A+B". The seam that sews on each of those pieces is pressed toward it by hand.
pub fn with_choices(plan: Plan, names: Str) -> Plan {
  pressed_by_hand(plan, names.words().map(name => {
    id = piece_named(plan.layout, name)
    unit = plan.layout.pieces[id].parent else panic("{name} is loose")
    (unit, plan.layout.place_of(id).path.last())
  }))
}

pub fn planned(text: Str, joins: Str = "", pressed_toward: Str = "") -> Plan {
  block = drawn(text)
  with_choices(Plan.new(block, joined(block, joins)), pressed_toward)
}

// Nests the rest, as `a` does.
pub fn with_rest_nested(plan: Plan) -> Plan {
  Plan.new(plan.layout.block, nesting.nest_the_rest(plan.layout, plan.outline))
}

pub fn nested(text: Str) -> Plan { with_rest_nested(planned(text)) }

// Two halves of a ring around D. Joining them isn't straight, and yet it makes no inside corner.
pub fn ring(last_join: Str) -> Plan { planned("AABB;CDDE;FFGG", "A+C A+F B+E B+G {last_join}") }

pub type Extent = Int where 1 <= it <= 6

// A block of any rectangles in three fabrics, for a quilt of seven. `choices` gives the patches'
// sizes and fabrics.
pub data AnyBlock { columns: Extent, rows: Extent, choices: [u8; 36] }

pub fn AnyBlock.block(self, setting: Str = "") -> Frozen<Block> {
  @with_settings("blocks: 7\n{setting}")
}

pub fn AnyBlock.with_settings(self, settings: Str) -> Frozen<Block> {
  letters = "ABCDEFGHIJKLMNOPQRSTUVWXYZabcdefghij".bytes
  var grid = List.filled(@rows, List.filled(@columns, u8('.'))), fabrics = Map<Int, Text>()
  for at in 0..@rows * @columns {
    (left, top, choice) = (at % @columns, at / @columns, Int(@choices[at]))
    if grid[top][left] != '.' { continue }
    free = grid[top][left..].find_where(letter => letter != '.') else @columns - left
    for y in top..min(top + [1, 1, 2, 3][choice / 3 % 4], @rows) {
      for x in left..left + min([1, 1, 2, 3][choice / 12 % 4], free) { grid[y][x] = letters[at] }
    }

    fabrics.get_or_insert(choice % 3, "").push_char(Char(letters[at]))
  }

  lines = fabrics.map((number, used) => "fabric: {used} = print {number}")
  text = (lines + grid.map(row => row.utf8_lossy())).join("\n")
  Frozen.of(block.read("{settings}\n{text}"))
}

// Makes a join for each choice, among all the pairs of loose units that touch, straight or not.
pub fn joined_anyhow(block: Frozen<Block>, choices: [u8]) -> Outline {
  var outline = Outline.new(block.drawing.patches.size)
  for choice in choices {
    layout = Layout.new(block, outline)
    var pairs = List<(Size, Size)>()
    for later, b in layout.loose {
      for earlier, a in layout.loose[..later] {
        if layout.are_touching(a, b) { pairs.push((earlier, later)) }
      }
    }

    if pairs.is_empty() { break }
    (earlier, later) = pairs[choice % pairs.size]
    outline.join(earlier, later)
  }

  outline
}

// A block with any joins, which may then be nested the rest of the way, and any pressing by hand.
pub data AnyPlan { sample: AnyBlock, joins: List<u8>, is_left_loose: Bool, by_hand: [Side?; 12] }

pub fn AnyPlan.plan(self, setting: Str = "") -> Plan { @plan_for(@sample.block(setting)) }

fn AnyPlan.plan_for(self, block: Frozen<Block>) -> Plan {
  begun = Plan.new(block, joined_anyhow(block, @joins))
  plan = if @is_left_loose { begun } else { with_rest_nested(begun) }
  choices =
    List.filled_by(plan.layout.pieces.size, id => (PieceId(id), @by_hand[id % @by_hand.size]))
  pressed_by_hand(plan, choices)
}

// Any joins, with any pressing by hand. A choice's number may be past the last piece, and wraps.
pub fn pressed_anyhow(block: Frozen<Block>, joins: [u8], choices: [(u8, Side)]) -> Plan {
  plan = Plan.new(block, joined_anyhow(block, joins))
  count = plan.layout.pieces.size
  pressed_by_hand(plan, choices.map(((id, side)) => (PieceId(id % count), some(side))))
}

// Generated values lean small, so these add full blocks that are busy with meetings and batches.
pub fn busy_plans(count: Size) -> List<Plan> { busy_piecings(count).map(each => each.plan()) }

pub fn busy_piecings(count: Size) -> List<AnyPlan> {
  var rng = random.new(1), plans = List<AnyPlan>()
  for _ in 0..count {
    (columns, rows) = (rng.between(2, 6), rng.between(2, 6))
    sample = busy_block(edit rng, columns, rows)
    by_hand = any_sides(edit rng, 4)
    joins = rng.bytes([0, 2, 6, 30][rng.below(4)])
    plans.push(AnyPlan { sample, joins, is_left_loose: rng.chance(0.2), by_hand })
  }

  plans
}

// With little variety, its patches are single squares in few fabrics.
fn busy_block(edit rng: random.Rng, columns: Extent, rows: Extent) -> AnyBlock {
  var sample = AnyBlock { columns, rows, choices: [0; 36] }
  variety = [1, 2, 3, 48][rng.below(4)]
  for edit choice in sample.choices { choice = u8(rng.below(variety)) }
  sample
}

// Each side comes up once in `odds`, and the other seams are left to the program.
fn any_sides(edit rng: random.Rng, odds: Int) -> [Side?; 12] {
  var sides: [Side?; 12] = [none; 12]
  for edit side in sides { side = Side.all.get(rng.below(odds)) }
  sides
}

pub type BlockCount = Int where 1 <= it <= 4

// A strip that's one grid square wide or two, in one of the block's fabrics or in another.
pub data AnyBand { is_wide: Bool, fabric: u8 }

pub fn AnyBand.squares(self) -> Int {
  if @is_wide { 2 } else { 1 }
}

pub fn AnyBand.name(self) -> Text { "print {@fabric % 5}" }

// `turns` has a pattern of up to 3 by 3, of which this many rows and columns are used.
pub data AnyQuilt {
  piecing: AnyPlan,
  across: BlockCount,
  down: BlockCount,
  turns: [u8; 9],
  pattern_size: (u8, u8),
  sashing: AnyBand?,
  cornerstones: AnyBand?,
  borders: [AnyBand?; 2],
}

pub fn AnyQuilt.pattern(self) -> List<List<Int>> {
  is_square = @piecing.sample.columns == @piecing.sample.rows
  List.filled_by(@pattern_size.0 % 3 + 1, row => List.filled_by(@pattern_size.1 % 3 + 1, column => {
    turns = Int(@turns[row * 3 + column])
    if is_square { turns % 4 } else { turns % 2 * 2 }
  }))
}

pub fn AnyQuilt.plan(self, setting: Str = "") -> Plan {
  rows = @pattern().map(row => row.map(turns => "{turns}").join(" "))
  var settings = "{setting}\nquilt: {@across} x {@down}\nturn: {rows.join(" / ")}"
  if @sashing is some(band) {
    settings.add("\nsashing: {band.squares() * 2} = {band.name()}")
    if @cornerstones is some(corner) { settings.add("\ncornerstones: {corner.name()}") }
  }

  for band in @borders.filter_map(each => each) {
    settings.add("\nborder: {band.squares() * 2} = {band.name()}")
  }

  @piecing.plan_for(@piecing.sample.with_settings(settings))
}

fn any_band(edit rng: random.Rng, chance: F64) -> AnyBand? {
  if not rng.chance(chance) { return none }
  AnyBand { is_wide: rng.chance(0.5), fabric: u8(rng.below(5)) }
}

// Like `busy_plans`, with many square blocks, so that they can have any turn.
pub fn busy_quilts(count: Size) -> List<AnyQuilt> {
  var rng = random.new(2), quilts = List<AnyQuilt>()
  for _ in 0..count {
    (columns, rows) = (rng.between(1, 4), rng.between(1, 4))
    is_square = rng.chance(0.5)
    sample = busy_block(edit rng, columns, if is_square { columns } else { rows })
    var by_hand: [Side?; 12] = [none; 12], turns: [u8; 9] = [0; 9]
    if rng.chance(0.5) { by_hand = any_sides(edit rng, 8) }
    if rng.chance(0.6) {
      for edit each in turns { each = u8(rng.below(4)) }
    }

    joins = rng.bytes([0, 0, 2, 30][rng.below(4)])
    quilts.push(AnyQuilt {
      piecing: AnyPlan { sample, joins, is_left_loose: rng.chance(0.2), by_hand },
      across: rng.between(1, 4),
      down: rng.between(1, 4),
      turns,
      pattern_size: (u8(rng.below(3)), u8(rng.below(3))),
      sashing: any_band(edit rng, 0.3),
      cornerstones: any_band(edit rng, 0.5),
      borders: [any_band(edit rng, 0.3), any_band(edit rng, 0.3)],
    })
  }

  quilts
}
