// Blocks, outlines and plans for the tests of other modules.
import random
import ./block { Block }
import ./layout { Layout, PieceId }
import ./nesting
import ./outline { Outline, Side }
import ./plan { Plan }

// The text has a / between its lines.
pub fn drawn(text: Str) -> Frozen<Block> { Frozen.of(block.read(text.replace("/", "\n"))) }

// The text has a ; between its lines, since a quilt's settings may have a /. It's nested with `a`.
pub fn nested_quilt(text: Str) -> Plan {
  sample = Frozen.of(block.read(text.replace(";", "\n")))
  nested(Plan.new(sample, Outline.new(sample.drawing.patches.size)))
}

// Presses the seam that sews on the named piece toward it, by hand.
pub fn with_choice(plan: Plan, name: Str) -> Plan {
  var outline = plan.outline, place = plan.layout.place_of(piece_named(plan.layout, name))
  side = place.path.pop() else panic("{name} is loose")
  outline.press(place, side)
  Plan.new(plan.layout.block, outline)
}

// `joins` is like "A+B A+C". Each one joins the loose units that hold those two patches.
pub fn joined(block: Frozen<Block>, joins: Str) -> Outline {
  var outline = Outline.new(block.drawing.patches.size)
  for join in joins.words() {
    layout = Layout.new(block, outline)
    places = join.split('+').map(name => {
      patch = block.drawing.patches.find_where(each => each.name == name) else panic("no {name}")
      layout.place_of(layout.piece_of(patch)).loose
    })

    outline.join(min(places[0], places[1]), max(places[0], places[1]))
  }

  outline
}

pub fn laid_out(text: Str, joins: Str) -> Layout {
  block = drawn(text)
  Layout.new(block, joined(block, joins))
}

pub fn piece_named(layout: Layout, name: Str) -> PieceId {
  List.filled_by(layout.pieces.size, id => layout.name_of(id)).find(name) else panic("no {name}")
}

// `pressed_toward` is like "B A+B". It names each piece whose seam is pressed toward it by hand.
pub fn planned(text: Str, joins: Str, pressed_toward: Str = "") -> Plan {
  block = drawn(text)
  var outline = joined(block, joins)
  layout = Layout.new(block, outline)
  for name in pressed_toward.words() {
    var place = layout.place_of(piece_named(layout, name))
    side = place.path.pop() else panic("{name} is loose")
    outline.press(place, side)
  }

  Plan.new(block, outline)
}

pub fn nested(plan: Plan) -> Plan {
  Plan.new(plan.layout.block, nesting.nest_the_rest(plan.layout, plan.outline))
}

// Two halves of a ring around D. Joining them isn't straight, and yet it makes no inside corner.
pub fn ring(last_join: Str) -> Plan { planned("AABB/CDDE/FFGG", "A+C A+F B+E B+G {last_join}") }

pub type Extent = Int where 1 <= it <= 6

// A block of any rectangles in three fabrics, for a quilt of seven. `choices` gives the patches'
// sizes and fabrics.
pub data AnyBlock { columns: Extent, rows: Extent, choices: [u8; 36] }

pub fn AnyBlock.block(self) -> Frozen<Block> {
  letters = "ABCDEFGHIJKLMNOPQRSTUVWXYZabcdefghij".bytes
  var grid = List.filled(@rows, List.filled(@columns, u8('.'))), fabrics = Map<Int, Text>()
  for at in 0..@rows * @columns {
    (left, top, choice) = (at % @columns, at / @columns, Int(@choices[at]))
    if grid[top][left] != '.' { continue }
    free = grid[top][left..].find_where(letter => letter != '.') else @columns - left
    for y in top..min(top + [1, 1, 2, 3][choice / 3 % 4], @rows) {
      for x in left..left + min([1, 1, 2, 3][choice / 12 % 4], free) { grid[y][x] = letters[at] }
    }

    fabrics.get_or_insert(choice % 3, "").push_char(Char(letters[at]))
  }

  lines = fabrics.map((number, used) => "fabric: {used} = print {number}")
  drawn("blocks: 7/{(lines + grid.map(row => row.utf8_lossy())).join("/")}")
}

// Makes a join for each choice, among all the pairs of loose units that touch, straight or not.
pub fn joined_anyhow(block: Frozen<Block>, choices: [u8]) -> Outline {
  var outline = Outline.new(block.drawing.patches.size)
  for choice in choices {
    layout = Layout.new(block, outline)
    var pairs = List<(Size, Size)>()
    for later, b in layout.loose {
      for earlier, a in layout.loose[..later] {
        if layout.are_touching(a, b) { pairs.push((earlier, later)) }
      }
    }

    if pairs.is_empty() { break }
    (earlier, later) = pairs[choice % pairs.size]
    outline.join(earlier, later)
  }

  outline
}

// A block with any joins, which may then be nested the rest of the way, and any pressing by hand.
pub data AnyPlan { sample: AnyBlock, joins: List<u8>, is_left_loose: Bool, by_hand: [Side?; 12] }

pub fn AnyPlan.plan(self) -> Plan {
  block = @sample.block()
  begun = Plan.new(block, joined_anyhow(block, @joins))
  plan = if @is_left_loose { begun } else { nested(begun) }
  var outline = plan.outline
  for id in 0..plan.layout.pieces.size {
    outline.press(plan.layout.place_of(id), @by_hand[id % @by_hand.size])
  }

  Plan.new(block, outline)
}

// Generated values lean small, so these add full blocks that are busy with meetings and batches.
pub fn busy_plans(count: Size) -> List<Plan> {
  var rng = random.new(1), plans = List<Plan>()
  for _ in 0..count {
    var sample = AnyBlock { columns: rng.between(2, 6), rows: rng.between(2, 6), choices: [0; 36] }
    variety = [1, 2, 3, 48][rng.below(4)]
    for edit choice in sample.choices { choice = u8(rng.below(variety)) }

    var by_hand: [Side?; 12] = [none; 12]
    for edit side in by_hand { side = Side.all.get(rng.below(4)) }
    joins = rng.bytes([0, 2, 6, 30][rng.below(4)])
    plans.push(AnyPlan { sample, joins, is_left_loose: rng.chance(0.2), by_hand }.plan())
  }

  plans
}
