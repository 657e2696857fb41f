// Pressing by hand with p and P in the whole program, and what's kept of that in the saved steps.
import ./main { run_with_keys }
import ./outline { Side }
import ./samples { log_cabin, nine_patch, piece_named }
import ./saving
import ./sheet { press_words }
import ./steps_file
import ./window { Window, load_block, saved_text, write_block }

with main

// This has room for all of a Log Cabin's outline.
const tall = (100, 40)
const outward_round = "left. up. right. down."

test "clashes between blocks are still marked after saving and opening, until P takes them away" {
  run_as_written()
  write_block("quilt: 3 x 1\nA\nB\n")
  expect run_with_keys("apsq") == 0
  steps = saved_text()
  expect steps.contains("columns 1 and 2 of row 1.") and steps.contains("columns 2 and 3 of row 1.")

  app = saving.load("block.txt", "block.steps.txt")
  expect app.plan.top.clash_total() == 2 and steps_file.write(app.plan) == steps
  expect run_with_keys("Psq") == 0 and not saved_text().contains("✗")
}

test "a saved plan carries over to a quilt, with its pressing by hand in every block" {
  run_as_written()
  write_block(log_cabin)
  expect run_with_keys("a\x1b[B\x1b[Bpsq") == 0
  before = saving.load("block.txt", "block.steps.txt").plan

  plan = load_block("{log_cabin}quilt: 4 x 5;turn: 0 1 / 3 2").plan
  expect plan.outline == before.outline and plan.top.way_of.size == 20
  id = plan.layout.pieces.find_where(piece => piece.kind is :sewn(seam) and seam.chosen is not none)
    else panic("the choice was lost")
  expect plan.top.ways.all(way => way.side(id) == before.pressing().side(id))
  expect run_with_keys("srq") == 0 and saved_text().lines()[0].ends_with("finishing at 48 × 60 in")
}

test "p turns an outward seam over and makes it mine, which is saved, and P hands it back" {
  run_as_written()
  block = "{log_cabin}press: outward"
  write_block(block)
  expect run_with_keys("asq") == 0
  outward = saved_text()
  var window = Window.open(block, tall)
  expect not window.press_on("B", "").contains("*")
  expect window.press("ps").count("*→ ✓") == 1
  expect press_words(saved_text()) == "right. up. right. down. {outward_round} {outward_round}"

  window = Window.open(block, tall)
  screen = window.press_on("B", "")
  expect screen.count("*") == 1 and screen.contains("*→ ✓")
  expect not window.press("Ps").contains("*") and saved_text() == outward
  expect press_words(saved_text()) == "{outward_round} {outward_round} {outward_round}"
}

test "a saved plan keeps its joins and my pressing when press is added, changed or removed" {
  run_as_written()
  write_block(log_cabin)
  expect run_with_keys("asq") == 0
  var window = Window.open(log_cabin, tall)
  expect window.press_on("L", "ps").contains("*↑ ✓")
  (outline, darker) = (window.app.plan.outline, saved_text())

  for setting in ["press: outward", "press: darker", "press: outward", ""] {
    window = Window.open("{log_cabin}{setting}", tall)
    screen = window.press_on("L", "")
    expect window.app.plan.outline == outline and screen.count("*") == 1 and screen.contains("*↑ ✓")
    expect window.press("s").contains("Replace") and window.press("r").contains("Saved the steps")
    if setting == "press: outward" {
      expect press_words(saved_text()) == "{outward_round} {outward_round} left. up. right. up."
    } else {
      expect saved_text() == darker
    }
  }
}

// Where each block's seams are pressed.
fn pressed_blocks(window: Window) -> List<List<Side?>> {
  top = window.app.plan.top
  top.way_of.map(way => top.ways[way].toward)
}

test "pressing a seam that meets no other leaves the rest of the Log Cabins as they were" {
  run_as_written()
  block = "{log_cabin}press: outward;quilt: 4 x 5"
  write_block(block)
  expect run_with_keys("asq") == 0
  var window = Window.open(block, tall)
  (before, id) = (pressed_blocks(window), piece_named(window.app.plan.layout, "B+A"))

  screen = window.press_on("B", "p")
  expect screen.contains("*→ ✓") and not screen.contains("✗")
  var expected = copy before
  for edit sides in expected { sides[id] = :second }
  expect expected.size == 20 and pressed_blocks(window) == expected
  expect not window.press("p").contains("✗") and pressed_blocks(window) == before
}

test "pressing an outward Nine Patch's last seam leaves clashes only where it meets itself" {
  run_as_written()
  block = "{nine_patch}press: outward\n"
  var alone = Window.open(block), quilt = Window.open(block.replace("blocks: 12", "quilt: 4 x 5"))
  screen = alone.press("ap")
  expect screen.contains("your choice") and not screen.contains("✗")
  expect quilt.press("ap").contains("✗ 15 pressed the same way")
}

test "a block with awkward seams has only its forced clash, with a quilt line or without" {
  run_as_written()
  var window = Window.open("{each("", "quilt: 1 x 1")}\nABC\nDEF\n")
  for (one, other) in [("A", "D"), ("C", "F"), ("C+F", "E"), ("A+D", "C+F+E"), ("A…E", "B")] {
    _ = window.press_on(one, " ")
    _ = window.press_on(other, "\r")
  }

  _ = window.press_on("A+D", "pp")
  _ = window.press_on("A…E", "p")
  expect window.press_on("C+F+E", "ps").contains("✗ 1 pressed the same way")
  expect saved_text().ends_with("\n(((A < D) < ((C + F) > E)) + B)\n")
  plan = window.app.plan
  expect plan.direction(piece_named(plan.layout, "C+F")) == :up
  expect plan.layout.name_of(plan.pressed_toward(0)) == "A…E"
}
