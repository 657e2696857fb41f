// Saving the steps, and loading them again. The tests of when a save asks first are in
// src/saved_steps.tests.
import sim
import system { FakeEnv }
import ./main { run_with_keys }
import ./samples { nine_patch }
import ./window { Window, load_block, saved_text, steps_on_disk, write_block, write_steps }

with main

test "the steps are saved, and the next run carries on from them" {
  run_as_written()
  expect run_with_keys(" \t\rpsq") == 0 and saved_text().ends_with("(A1 > B1)\nB2\nA2\n")
  expect run_with_keys("aqy") == 0 and Stdout.out.contains("Carrying on from")
  expect saved_text().ends_with("((A1 > B1) + (B2 + A2))\n")
  expect io.read_text("block.txt") == "AB\nBA\n"
}

test "steps that can't be read aren't taken to be missing" {
  run_as_written()
  Fs.files["block.steps.txt/inside"] = []
  expect run_with_keys("q") == 1 and Log.lines[0].contains("can't read the saved steps")
}

test "the block's own file can't be used for the steps"
    with Env = FakeEnv { vars: Map(), arguments: ["block.txt", "--out", "block.txt"] } {
  run_as_written()
  expect run_with_keys("") == 1 and Log.lines[0].contains("it isn't a file of sewing steps")
}

test "steps for a different block are left alone" {
  run_as_written()
  expect run_with_keys("asq") == 0
  write_block("AB\n")
  expect run_with_keys("") == 1 and Log.lines[0].contains("its outline doesn't fit this block")
}

test "a note after the outline doesn't stop the plan from loading, and a save asks about it" {
  run_as_written()
  var window = Window.open(nine_patch)
  _ = window.press(each("as", " \t\rs"))
  (outline, steps) = (window.app.plan.outline, saved_text())
  note = each("Buy more navy", "Buy more navy\n", "A1\n\n(2 yards + backing)\n")
  write_steps(steps + note)

  window = Window.open(nine_patch)
  expect window.app.plan.outline == outline
  expect window.press("s").contains("Replace") and saved_text() == steps + note
  expect window.press("r").contains("Saved the steps") and saved_text() == steps
}

test "a note in place of the outline's last line is refused, and left alone" {
  run_as_written()
  write_block(nine_patch)
  expect run_with_keys(" \t\rsq") == 0
  edited = saved_text().replace("\nA5\n", "\nBuy more navy\n")
  write_steps(edited)
  expect run_with_keys("") == 1 and Log.lines[0].contains("its outline doesn't fit this block")
  expect saved_text() == edited
}

test "a save that fails says so, doesn't quit, and leaves the old steps" {
  run_as_written()
  expect run_with_keys("sq") == 0
  before = saved_text()
  Fs.free_bytes = 0
  Stdin.after(2s, "\x03")
  expect run_with_keys("aqy") == 130 and Stdout.out.contains("Not saved")
  expect saved_text() == before
}

test "a file that appears under the steps' name while the program runs isn't replaced" {
  var app = load("block.txt", "block.steps.txt")
  write_steps("shopping list")
  expect not save(edit app, "block.steps.txt", :then_stay)
  expect saved_text() == "shopping list"
}

test "after a crash or a failing disk, the steps file is the old one or the new one, whole" {
  var app = load("block.txt", "block.steps.txt")
  expect save(edit app, "block.steps.txt", :then_stay)
  before = saved_text()
  app.nest_the_rest()
  after = steps_file.write(app.plan)

  was_saved = simulate(() => sim.with_crashes(() => {
    var running = copy app
    save(edit running, "block.steps.txt", :then_stay)
  }))

  Disk.restart(Sim.below(9))
  expect saved_text() == after or (saved_text() == before and not was_saved)
}
