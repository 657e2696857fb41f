// These tests run the real main on a fake terminal. Time is simulated, so waiting takes no time.
import random
import sim
import sockets { FakeSignals }
import system { FakeDisk, FakeEnv, FakeLog, FakeStdin, FakeStdout }
import tasks
import unix { FakeTerminal }
import extra/tui
import ./outline { Side }
import ./samples { log_cabin, nine_patch, piece_named }
import ./sheet { press_words }
import ./steps_file
import ./window { Window, load_block, saved_text, steps_on_disk, write_block, write_steps }

fn disk_with_block() -> FakeDisk {
  var disk = FakeDisk.new()
  disk.files["block.txt"] = copy "AB\nBA\n".bytes
  disk
}

with Env = FakeEnv { vars: Map(), arguments: ["block.txt"] },
  Fs, Disk, FileInfo, FileControl = disk_with_block(),
  Log = FakeLog.new(),
  Signals = FakeSignals.new(),
  Stdin = FakeStdin { input: [], stays_open: true },
  Stdout, Console = FakeStdout.new(),
  Terminal = FakeTerminal.new()

test "q quits, and the terminal is put back" {
  // If the q were lost, the program would rightly keep running.
  run_as_written()
  Stdin.after(2s, "q")
  expect main() == 0 and Terminal.mode is :normal
  expect Stdout.out.contains("A1")
}

test "Ctrl-C isn't a success" {
  run_as_written()
  Stdin.after(1s, "\x03")
  expect main() == 130
}

test "the terminal is put back after SIGTERM" {
  run_as_written()  // If the signal were lost, the program would rightly keep running.
  Signals.after(1s, :term)
  _ = main()
  expect Terminal.mode is :normal and Signals.exit_signal == :term
}

test "it says so if there's no terminal" {
  Terminal.attached = false
  expect main() == 1 and Log.lines.any(line => line.contains("can't use the terminal"))
}

test "a mistake in the block is reported with its line" {
  write_block("AB\nB\n")
  expect main() == 1
  expect Log.lines == ["quilt: block.txt, line 2: this row has 1 square, but the first has 2"]
}

test "a mistake in the settings is reported with the line that's to blame" {
  (lines, message) = each(
    (
      "AB; Square: 2",
      "line 2: the settings are name, units, square, allowance, blocks, press, quilt, turn, "
        + "sashing, cornerstones, border and fabric",
    ),
    ("quilt: 2 x 2; AB; sashing: 1 = red; sashing: 2 = red", "line 4: sashing is set twice"),
    ("quilt: 2 x 2; AB; cornerstones: red", "line 3: cornerstones need sashing"),
    (
      "AB; border: 1 = red; turn: 0",
      "line 2: this needs a quilt, so add a line such as quilt: 3 x 4",
    ),
    (
      "quilt: 1 x 1; AB; border: 1 = red; border: 500000000000000 = red; border: 2 = red",
      "line 4: the quilt is too large to measure",
    ),
  )

  write_block(lines)
  expect main() == 1 and Log.lines == ["quilt: block.txt, {message}"]
}

fn run_with_keys(keys: Str) -> u8 {
  Stdin.after(1s, keys)
  main()
}

test "the steps are saved, and the next run carries on from them" {
  run_as_written()
  expect run_with_keys(" \t\rpsq") == 0 and saved_text().ends_with("(A1 > B1)\nB2\nA2\n")
  expect run_with_keys("aqy") == 0 and Stdout.out.contains("Carrying on from")
  expect saved_text().ends_with("((A1 > B1) + (B2 + A2))\n")
  expect io.read_text("block.txt") == "AB\nBA\n"
}

test "q doesn't ask about steps that were just loaded, but does once they're all unpicked" {
  run_as_written()
  expect run_with_keys(" \t\rsq") == 0

  // The n keeps this from waiting forever if the program does ask.
  expect run_with_keys("qn") == 0 and not Stdout.out.contains("before you quit")
  expect run_with_keys("xqy") == 0 and saved_text().ends_with("\nA1\nB1\nB2\nA2\n")
}

test "the steps for a block in another folder go in the working folder"
    with Env = FakeEnv { vars: Map(), arguments: ["blocks/two.txt"] } {
  run_as_written()
  Fs.files["blocks/two.txt"] = copy "AB\n".bytes
  expect run_with_keys("asq") == 0
    and io.read_text("two.steps.txt").contains("finishing at 4 × 2 in")
}

// Runs the program until it quits, and returns what was on its screen just before that.
fn last_screen(arguments: [Str], keys: Str) -> Text {
  Stdout.out.clear()
  with Env = FakeEnv { vars: Map(), arguments: arguments.map(each => Text(each)) } {
    Stdin.after(2s, "q")
    expect run_with_keys(keys) == 0
  }

  var screen = tui.Pane.new(80, 24, 0)
  _ = screen.push(Stdout.out.cut_bytes("\x1b[?1049l").0)
  screen.frame(0).text()
}

test "-o and --out name the steps file, in place of the usual one" {
  run_as_written()
  Fs.write_file("b.txt", "AB\nBA\n")
  _ = last_screen(["b.txt", "-o", "plan.txt"], "as")
  expect Stdout.out.contains("Saved the steps in plan.txt.")
  expect Fs.files.has("plan.txt") and not Fs.files.has("b.steps.txt")

  expect last_screen(["b.txt", "--out", "plan.txt"], "").contains("all joined")
  expect Stdout.out.contains("Carrying on from plan.txt.")
  expect last_screen(["b.txt"], "").contains("4 loose pieces")
}

test "steps that can't be read aren't taken to be missing" {
  run_as_written()
  Fs.files["block.steps.txt/inside"] = []
  expect run_with_keys("q") == 1 and Log.lines[0].contains("can't read the saved steps")
}

test "quitting offers to bring the steps up to date with an edited block" {
  run_as_written()
  expect run_with_keys("asq") == 0 and saved_text().contains("Make 2: pair")
  write_block("blocks: 10\nAB\nBA\n")
  expect run_with_keys("qyr") == 0 and saved_text().contains("Make 20: pair")
}

test "a save that fails says so, doesn't quit, and leaves the old steps" {
  run_as_written()
  expect run_with_keys("sq") == 0
  before = saved_text()
  Fs.free_bytes = 0
  Stdin.after(2s, "\x03")
  expect run_with_keys("aqy") == 130 and Stdout.out.contains("Not saved")
  expect saved_text() == before
}

test "the block's own file can't be used for the steps"
    with Env = FakeEnv { vars: Map(), arguments: ["block.txt", "--out", "block.txt"] } {
  run_as_written()
  expect main() == 1 and Log.lines[0].contains("it isn't a file of sewing steps")
}

test "steps for a different block are left alone" {
  run_as_written()
  expect run_with_keys("asq") == 0
  write_block("AB\n")
  expect main() == 1 and Log.lines[0].contains("its outline doesn't fit this block")
}

test "a file that appears under the steps' name while the program runs isn't replaced" {
  var app = saving.load("block.txt", "block.steps.txt")
  write_steps("shopping list")
  expect not saving.save(edit app, "block.steps.txt", :then_stay)
  expect saved_text() == "shopping list"
}

test "a save doesn't silently replace the steps of another block with the same file name" {
  run_as_written()
  write_block("name: Wedding quilt\nblocks: 30\nAB\nBA\n")
  expect run_with_keys("apsq") == 0
  wedding_steps = saved_text()

  Fs.files["baby/block.txt"] = copy "name: Baby quilt\nblocks: 4\nAB\nBA\n".bytes
  with Env = FakeEnv { vars: Map(), arguments: ["baby/block.txt"] } {
    Stdin.after(2s, "\x03")
    expect run_with_keys("xs") == 130
  }

  expect saved_text() == wedding_steps and Stdout.out.contains("Wedding quilt: 30")
}

test "a save doesn't silently replace steps that another window has saved since" {
  var idle = saving.load("block.txt", "block.steps.txt")
  var busy = saving.load("block.txt", "block.steps.txt")
  busy.nest_the_rest()
  expect saving.save(edit busy, "block.steps.txt", :then_stay)
  expect not saving.save(edit idle, "block.steps.txt", :then_stay)
  expect saved_text() == steps_file.write(busy.plan)
}

test "after a crash or a failing disk, the steps file is the old one or the new one, whole" {
  var app = saving.load("block.txt", "block.steps.txt")
  expect saving.save(edit app, "block.steps.txt", :then_stay)
  before = saved_text()
  app.nest_the_rest()
  after = steps_file.write(app.plan)

  was_saved = simulate(() => sim.with_crashes(() => {
    var running = copy app
    saving.save(edit running, "block.steps.txt", :then_stay)
  }))

  Disk.restart(Sim.below(9))
  expect saved_text() == after or (saved_text() == before and not was_saved)
}

// One run of the program. `own` is the steps that it may replace without asking, and `left` is the
// file as it loaded or last saved it.
type Run { block: Text, window: Window, own: Text?, left: Text? }

// Runs that share one steps file. `author` is the block that it's for, until it's typed into.
type Sharing {
  runs: List<Run> = [],
  author: Text? = none,
  times_asked: Size = 0,
  times_quit: Size = 0,
}

type Action =
  | open
  | change
  | save_and_agree
  | save_and_refuse
  | type_a_note
  | delete
  | overwrite
  | quit

data Move { action: Action, window: u8, choice: u8 }

// The first three have the same patches, so each can load another's outline.
const rival_blocks: List<Text> = ["AB\nBA", "blocks: 2\nAB\nBA", "square: 3\nAB\nBA", "ABC"]

const shopping = "shopping"
const asks_to_save = "Save the steps before you quit?"

fn Sharing.open(edit self, block: Str) {
  window = Window.open(block) catch _ {
    expect steps_on_disk() is not none and @author != block
    return
  }

  own = if @author == block { steps_on_disk() } else { none }
  expect (window.app.notice is some(:warning(_))) == (own != steps_on_disk())
  @runs.push(Run { block, window, own, left: steps_on_disk() })
}

fn Sharing.save(edit self, at: Size, agrees: Bool) {
  edit run = @runs[at]
  (before, wanted) = (steps_on_disk(), steps_file.write(run.window.app.plan))
  screen = run.window.press("s")
  if before == shopping {
    expect screen.contains("Not saved") and steps_on_disk() == before
    return
  }

  is_asked = screen.contains("Replace")
  expect is_asked == (before is not none and before != run.own and before != wanted)
  if is_asked {
    @times_asked += 1
    run.own = none
    expect steps_on_disk() == before
    expect not run.window.press(if agrees { "r" } else { "\x1b" }).contains("Replace")
  }

  if is_asked and not agrees {
    expect steps_on_disk() == before and not run.window.would_quit()
  } else {
    expect steps_on_disk() == wanted and run.window.would_quit()
    (run.own, run.left, @author) = (wanted, wanted, run.block)
  }
}

// Whether q would quit at once. If not, it has to ask.
fn Window.would_quit(self) -> Bool {
  var trial = Window.of(@app)
  expect trial.press("q").contains(asks_to_save) != trial.session.has_quit()
  trial.session.has_quit()
}

fn Sharing.quit(edit self, at: Size) {
  Run { window, left, .. } = @runs[at]
  plan = window.app.plan
  is_kept = match steps_on_disk() {
    some(steps) => steps == steps_file.write(plan)
    none => plan.layout.pieces.all(piece => piece.kind is :patch(_))
  }

  quits = window.would_quit()
  expect quits == (is_kept and steps_on_disk() == left)
  if quits {
    _ = @runs.remove(at)
    @times_quit += 1
  }
}

fn Sharing.make(edit self, move: Move) {
  if @runs.is_empty() {
    io.remove("block.steps.txt")
    @open(rival_blocks[0])
  }

  at = move.window % @runs.size
  match move.action {
    :open => @open(rival_blocks[move.choice % rival_blocks.size])
    :change => _ = @runs[at].window.press(["a", "p", "x"][move.choice % 3])
    :save_and_agree => @save(at, true)
    :save_and_refuse => @save(at, false)
    :type_a_note => if steps_on_disk() is some(steps) and steps != shopping {
      noted = ["Buy thread.\n{steps}", "{steps}Buy thread.\n"][move.choice % 2]
      write_steps(noted)
      @author = none
    }
    :delete => io.remove("block.steps.txt")
    :overwrite => {
      write_steps(shopping)
      @author = none
    }
    :quit => @quit(at)
  }
}

test "agreeing to replace some steps doesn't cover others that came while it was asking" {
  var sharing = Sharing {}
  for block in rival_blocks[..3] { sharing.open(block) }
  _ = sharing.runs[0].window.press("s")
  expect sharing.runs[1].window.press("s").contains("1 block, finishing at 4 × 4 in")
  _ = sharing.runs[2].window.press("sr")
  expect sharing.runs[1].window.press("r").contains("1 block, finishing at 6 × 6 in")
  expect steps_on_disk() == steps_file.write(sharing.runs[2].window.app.plan)
}

test "windows that save at the same time don't both take the file" {
  var apps = rival_blocks.map(block => load_block(block))

  outcomes = simulate(() => tasks.map(apps, app => {
    var running = copy app
    saving.save(edit running, "block.steps.txt", :then_stay)
  }))

  for at, was_saved in outcomes {
    if was_saved { expect steps_on_disk() == steps_file.write(apps[at].plan) }
  }
}

test "a save asks just when it would lose others' work, and q when it might lose its own" (
  moves: [Move; 16],
) {
  run_as_written()
  var sharing = Sharing {}
  for move in moves { sharing.make(move) }
}

test "busy windows lose none of each other's steps without asking" {
  run_as_written()
  var rng = random.new(1), sharing = Sharing {}
  for draw in rng.bytes(3000).chunks(3) {
    action = Action.all[draw[0] % Action.all.size]
    sharing.make(Move { action, window: draw[1], choice: draw[2] })
  }

  expect sharing.times_asked >= 20 and sharing.times_quit >= 3
}

test "clashes between blocks are still marked after saving and opening, until P takes them away" {
  run_as_written()
  write_block("quilt: 3 x 1\nA\nB\n")
  expect run_with_keys("apsq") == 0
  steps = saved_text()
  expect steps.contains("columns 1 and 2 of row 1.") and steps.contains("columns 2 and 3 of row 1.")

  app = saving.load("block.txt", "block.steps.txt")
  expect app.plan.top.clash_total() == 2 and steps_file.write(app.plan) == steps
  expect run_with_keys("Psq") == 0 and not saved_text().contains("✗")
}

test "a saved plan carries over to a quilt, with its pressing by hand in every block" {
  run_as_written()
  write_block(log_cabin)
  expect run_with_keys("a\x1b[B\x1b[Bpsq") == 0
  before = saving.load("block.txt", "block.steps.txt").plan

  plan = load_block("{log_cabin}quilt: 4 x 5;turn: 0 1 / 3 2").plan
  expect plan.outline == before.outline and plan.top.way_of.size == 20
  id = plan.layout.pieces.find_where(piece => piece.kind is :sewn(seam) and seam.chosen is not none)
    else panic("the choice was lost")
  expect plan.top.ways.all(way => way.side(id) == before.pressing().side(id))
  expect run_with_keys("srq") == 0 and saved_text().lines()[0].ends_with("finishing at 48 × 60 in")
}

test "a mistake in the quilt is reported with its line" {
  write_block("quilt: 3 x 4\nblocks: 10\nAB\n")
  expect main() == 1 and Log.lines == ["quilt: block.txt, line 2: the quilt has 12 blocks"]
}

// This has room for all of a Log Cabin's outline.
const tall = (100, 40)
const outward_round = "left. up. right. down."

test "p turns an outward seam over and makes it mine, which is saved, and P hands it back" {
  run_as_written()
  block = "{log_cabin}press: outward"
  write_block(block)
  expect run_with_keys("asq") == 0
  outward = saved_text()
  var window = Window.open(block, tall)
  expect not window.press_on("B", "").contains("*")
  expect window.press("ps").count("*→ ✓") == 1
  expect press_words(saved_text()) == "right. up. right. down. {outward_round} {outward_round}"

  window = Window.open(block, tall)
  screen = window.press_on("B", "")
  expect screen.count("*") == 1 and screen.contains("*→ ✓")
  expect not window.press("Ps").contains("*") and saved_text() == outward
  expect press_words(saved_text()) == "{outward_round} {outward_round} {outward_round}"
}

test "a saved plan keeps its joins and my pressing when press is added, changed or removed" {
  run_as_written()
  write_block(log_cabin)
  expect run_with_keys("asq") == 0
  var window = Window.open(log_cabin, tall)
  expect window.press_on("L", "ps").contains("*↑ ✓")
  (outline, darker) = (window.app.plan.outline, saved_text())

  for setting in ["press: outward", "press: darker", "press: outward", ""] {
    window = Window.open("{log_cabin}{setting}", tall)
    screen = window.press_on("L", "")
    expect window.app.plan.outline == outline and screen.count("*") == 1 and screen.contains("*↑ ✓")
    expect window.press("s").contains("Replace") and window.press("r").contains("Saved the steps")
    if setting == "press: outward" {
      expect press_words(saved_text()) == "{outward_round} {outward_round} left. up. right. up."
    } else {
      expect saved_text() == darker
    }
  }
}

test "a wrong way to press is reported with its line" {
  write_block("AB\npress: open\n")
  expect main() == 1 and Log.lines == ["quilt: block.txt, line 2: press is darker or outward"]
}

// Where each block's seams are pressed.
fn pressed_blocks(window: Window) -> List<List<Side?>> {
  top = window.app.plan.top
  top.way_of.map(way => top.ways[way].toward)
}

test "pressing a seam that meets no other leaves the rest of the Log Cabins as they were" {
  run_as_written()
  block = "{log_cabin}press: outward;quilt: 4 x 5"
  write_block(block)
  expect run_with_keys("asq") == 0
  var window = Window.open(block, tall)
  (before, id) = (pressed_blocks(window), piece_named(window.app.plan.layout, "B+A"))

  screen = window.press_on("B", "p")
  expect screen.contains("*→ ✓") and not screen.contains("✗")
  var expected = copy before
  for edit sides in expected { sides[id] = :second }
  expect expected.size == 20 and pressed_blocks(window) == expected
  expect not window.press("p").contains("✗") and pressed_blocks(window) == before
}

test "pressing an outward Nine Patch's last seam leaves clashes only where it meets itself" {
  run_as_written()
  block = "{nine_patch}press: outward\n"
  var alone = Window.open(block), quilt = Window.open(block.replace("blocks: 12", "quilt: 4 x 5"))
  screen = alone.press("ap")
  expect screen.contains("your choice") and not screen.contains("✗")
  expect quilt.press("ap").contains("✗ 15 pressed the same way")
}

test "a block with awkward seams has only its forced clash, with a quilt line or without" {
  run_as_written()
  var window = Window.open("{each("", "quilt: 1 x 1")}\nABC\nDEF\n")
  for (one, other) in [("A", "D"), ("C", "F"), ("C+F", "E"), ("A+D", "C+F+E"), ("A…E", "B")] {
    _ = window.press_on(one, " ")
    _ = window.press_on(other, "\r")
  }

  _ = window.press_on("A+D", "pp")
  _ = window.press_on("A…E", "p")
  expect window.press_on("C+F+E", "ps").contains("✗ 1 pressed the same way")
  expect saved_text().ends_with("\n(((A < D) < ((C + F) > E)) + B)\n")
  plan = window.app.plan
  expect plan.direction(piece_named(plan.layout, "C+F")) == :up
  expect plan.layout.name_of(plan.pressed_toward(0)) == "A…E"
}

test "a note after the outline doesn't stop the plan from loading, and a save asks about it" {
  run_as_written()
  var window = Window.open(nine_patch)
  _ = window.press(each("as", " \t\rs"))
  (outline, steps) = (window.app.plan.outline, saved_text())
  note = each("Buy more navy", "Buy more navy\n", "A1\n\n(2 yards + backing)\n")
  write_steps(steps + note)

  window = Window.open(nine_patch)
  expect window.app.plan.outline == outline
  expect window.press("s").contains("Replace") and saved_text() == steps + note
  expect window.press("r").contains("Saved the steps") and saved_text() == steps
}

test "a note in place of the outline's last line is refused, and left alone" {
  run_as_written()
  write_block(nine_patch)
  expect run_with_keys(" \t\rsq") == 0
  edited = saved_text().replace("\nA5\n", "\nBuy more navy\n")
  write_steps(edited)
  expect main() == 1 and Log.lines[0].contains("its outline doesn't fit this block")
  expect saved_text() == edited
}

// Saves a nested Nine Patch, and opens it again.
fn reopened_nine_patch() -> Window {
  var first = Window.open(nine_patch)
  expect first.press("as").contains("Saved the steps")
  Window.open(nine_patch)
}

test "q asks first if there's work to lose" {
  run_as_written()
  var window = Window.open("AB")
  expect window.press("aq").contains(asks_to_save) and not window.session.has_quit()
  expect not window.press("\x1b").contains("before you quit")
  _ = window.press(each("qn", "uq"))
  expect window.session.has_quit() and steps_on_disk() is none
}

test "a note that's typed in while the block is open is replaced only by r, on the way out too" {
  run_as_written()
  var window = Window.open("AB\nBA")
  _ = window.press("as")
  steps = saved_text()
  noted = "Buy thread\n{steps}"
  write_steps(noted)

  question = window.press("s")
  expect question.contains("Replace") and question.contains("  Buy thread")
  expect window.press("y") == question
  expect window.press("\x1b").contains("Not saved.") and steps_on_disk() == noted

  expect window.press("q").contains(asks_to_save)
  expect window.press("y").contains("Replace") and steps_on_disk() == noted
  _ = window.press("r")
  expect window.session.has_quit() and steps_on_disk() == steps
}

test "q asks if the steps file can't be read" {
  run_as_written()
  var window = if each(false, true) { reopened_nine_patch() } else { Window.open("AB") }
  io.remove("block.steps.txt")
  Fs.files["block.steps.txt/inside"] = []
  expect window.press("q").contains(asks_to_save)
  expect window.press("y").contains("Not saved") and not window.session.has_quit()
}

test "q asks if the steps file has been deleted, and y writes it again" {
  run_as_written()
  var window = reopened_nine_patch()
  steps = steps_on_disk()
  io.remove("block.steps.txt")
  expect window.press("q").contains(asks_to_save) and not window.session.has_quit()
  _ = window.press("y")
  expect window.session.has_quit() and steps_on_disk() == steps
}

test "q asks if the steps file has been written over, and stays open if the save is refused" {
  run_as_written()
  var window = reopened_nine_patch()
  write_steps("shopping")
  if each(false, true) { expect window.press("s").contains("Not saved") }
  expect window.press("q").contains(asks_to_save)
  expect window.press("y").contains("Not saved") and not window.session.has_quit()
  expect steps_on_disk() == "shopping" and window.app.plan.layout.loose.size == 1
}

test "q quits at once if the file is untouched, or if there's no file and no join" {
  run_as_written()
  var window = if each(false, true) { reopened_nine_patch() } else { Window.open("AB") }
  _ = window.press("q")
  expect window.session.has_quit()
}
