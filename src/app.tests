import random
import ./outline { Unit }
import ./samples { AnyPlan, busy_plans }

fn patches_of(unit: Unit) -> List<Size> {
  match unit {
    :patch(patch) => [patch]
    :sewn(first, second, _) => patches_of(first) + patches_of(second)
  }
}

// Each seam by the patches on its two sides, with the side that the quilter pressed it to.
type Seams = Map<(List<Size>, List<Size>), Side?>

fn seams_of(outline: Outline) -> Seams {
  var seams = Seams(), units = copy outline.loose
  while units.pop() is some(unit) {
    :sewn(first, second, chosen) = unit else continue
    seams[(patches_of(first), patches_of(second))] = chosen
    units.extend([first, second])
  }

  seams
}

type Action = join | auto | unpick | flip | release | undo

// An action with the cursor on one row. A join picks the piece on the other row first.
data Move { action: Action, row: u8, other_row: u8 }

// Makes a move that isn't an undo, and returns the seams that there should be after it.
fn make(edit app: App, move: Move) -> Seams {
  plan = app.plan
  layout = plan.layout
  var expected = seams_of(plan.outline)
  app.move_to(move.other_row % app.rows.size)
  other = app.selected_loose()
  app.drop_pick()
  app.toggle_pick()
  app.move_to(move.row % app.rows.size)

  // The seam at the cursor is the smallest that holds all of its patches.
  selected = layout.patches(app.selected())
  holders = expected.keys()
    .filter(((first, second)) => selected.all(patch => (first + second).has(patch)))
    .sorted_by(((first, second)) => first.size + second.size)

  match move.action {
    :join => {
      (a, b) = (min(other, app.selected_loose()), max(other, app.selected_loose()))
      if a != b and layout.are_touching(a, b) {
        expected[(layout.patches(a), layout.patches(b))] = none
      }

      app.join()
    }
    :auto => {
      app.nest_the_rest()
      for seam, _ in seams_of(app.plan.outline) { _ = expected.get_or_insert(seam, none) }
    }
    :unpick => {
      expected.retain((seam, _) => not holders.has(seam))
      app.unpick()
    }
    :flip => {
      if app.selected_seam() is some(id) { expected[holders[0]] = plan.pressing().side(id).other() }
      app.flip_pressing()
    }
    :release => {
      if holders.first() is some(seam) { expected[seam] = none }
      app.release_pressing()
    }
    :undo => panic("an undo needs the history")
  }

  expected
}

fn check_moves(take plan: Plan, moves: [Move]) {
  var app = App.new(plan), history = List<Seams>()
  for move in moves {
    before = seams_of(app.plan.outline)
    if move.action is :undo {
      app.undo()
      earlier = history.pop() else before
      expect seams_of(app.plan.outline) == earlier
      continue
    }

    expected = make(edit app, move)
    expect seams_of(app.plan.outline) == expected
    if expected != before { history.push(before) }
  }
}

test "an edit changes just its own seams, and keeps all other pressing by hand" (
  any_plan: AnyPlan,
  moves: [Move; 12],
) {
  check_moves(any_plan.plan(), moves)
}

test "an edit to a busy block changes just its own seams" {
  var rng = random.new(1)
  for plan in busy_plans(40) {
    var moves = List<Move>()
    for draw in rng.bytes(60).chunks(3) {
      action = Action.all[draw[0] % Action.all.size]
      moves.push(Move { action, row: draw[1], other_row: draw[2] })
    }

    check_moves(plan, moves)
  }
}
