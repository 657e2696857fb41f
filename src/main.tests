// These tests run the real main on a fake terminal. Time is simulated, so waiting takes no time.
import random
import sim
import sockets { FakeSignals }
import system { FakeDisk, FakeEnv, FakeLog, FakeStdin, FakeStdout }
import tasks
import unix { FakeTerminal }
import extra/tui
import ./outline { Side }
import ./samples { log_cabin, nine_patch }
import ./steps_file

fn disk_with_block() -> FakeDisk {
  var disk = FakeDisk.new()
  disk.files["four.txt"] = copy "AB\nBA\n".bytes
  disk
}

with Env = FakeEnv { vars: Map(), arguments: ["four.txt"] },
  Fs, Disk, FileInfo, FileControl = disk_with_block(),
  Log = FakeLog.new(),
  Signals = FakeSignals.new(),
  Stdin = FakeStdin { input: [], stays_open: true },
  Stdout, Console = FakeStdout.new(),
  Terminal = FakeTerminal.new()

test "q quits, and the terminal is put back" {
  // If the q were lost, the program would rightly keep running.
  run_as_written()
  Stdin.after(2s, "q")
  expect main() == 0 and Terminal.mode is :normal
  expect Stdout.out.contains("A1")
}

test "Ctrl-C isn't a success" {
  run_as_written()
  Stdin.after(1s, "\x03")
  expect main() == 130
}

test "the terminal is put back after SIGTERM" {
  run_as_written()  // If the signal were lost, the program would rightly keep running.
  Signals.after(1s, :term)
  _ = main()
  expect Terminal.mode is :normal and Signals.exit_signal == :term
}

test "it says so if there's no terminal" {
  Terminal.attached = false
  expect main() == 1 and Log.lines.any(line => line.contains("can't use the terminal"))
}

test "a mistake in the block is reported with its line" {
  Fs.files["four.txt"] = copy "AB\nB\n".bytes
  expect main() == 1
  expect Log.lines == ["quilt: four.txt, line 2: this row has 1 square, but the first has 2"]
}

test "a mistake in the settings is reported with the line that's to blame" {
  (lines, message) = each(
    (
      "AB; Square: 2",
      "line 2: the settings are name, units, square, allowance, blocks, press, quilt, turn, "
        + "sashing, cornerstones, border and fabric",
    ),
    ("quilt: 2 x 2; AB; sashing: 1 = red; sashing: 2 = red", "line 4: sashing is set twice"),
    ("quilt: 2 x 2; AB; cornerstones: red", "line 3: cornerstones need sashing"),
    (
      "AB; border: 1 = red; turn: 0",
      "line 2: this needs a quilt, so add a line such as quilt: 3 x 4",
    ),
    (
      "quilt: 1 x 1; AB; border: 1 = red; border: 500000000000000 = red; border: 2 = red",
      "line 4: the quilt is too large to measure",
    ),
  )

  Fs.write_file("four.txt", lines.replace(";", "\n"))
  expect main() == 1 and Log.lines == ["quilt: four.txt, {message}"]
}

fn text_of(name: Str) -> Text {
  (Fs.files.get(name) else panic("there's no {name}")).utf8_lossy()
}

fn run_with_keys(keys: Str) -> u8 {
  Stdin.after(1s, keys)
  main()
}

test "the steps are saved, and the next run carries on from them" {
  run_as_written()
  expect run_with_keys(" \t\rpsq") == 0
    and text_of("four.steps.txt").ends_with("(A1 > B1)\nB2\nA2\n")
  expect run_with_keys("aqy") == 0 and Stdout.out.contains("Carrying on from")
  expect text_of("four.steps.txt").ends_with("((A1 > B1) + (B2 + A2))\n")
  expect text_of("four.txt") == "AB\nBA\n"
}

test "q doesn't ask about steps that were just loaded, but does once they're all unpicked" {
  run_as_written()
  expect run_with_keys(" \t\rsq") == 0

  // The n keeps this from waiting forever if the program does ask.
  expect run_with_keys("qn") == 0 and not Stdout.out.contains("before you quit")
  expect run_with_keys("xqy") == 0 and text_of("four.steps.txt").ends_with("\nA1\nB1\nB2\nA2\n")
}

test "the steps for a block in another folder go in the working folder"
    with Env = FakeEnv { vars: Map(), arguments: ["blocks/two.txt"] } {
  run_as_written()
  Fs.files["blocks/two.txt"] = copy "AB\n".bytes
  expect run_with_keys("asq") == 0 and text_of("two.steps.txt").contains("finishing at 4 × 2 in")
}

// Runs the program until it quits, and returns what was on its screen just before that.
fn last_screen(arguments: [Str], keys: Str) -> Text {
  Stdout.out.clear()
  with Env = FakeEnv { vars: Map(), arguments: arguments.map(each => Text(each)) } {
    Stdin.after(2s, "q")
    expect run_with_keys(keys) == 0
  }

  var screen = tui.Pane.new(80, 24, 0)
  _ = screen.push(Stdout.out.cut_bytes("\x1b[?1049l").0)
  screen.frame(0).text()
}

test "-o and --out name the steps file, in place of the usual one" {
  run_as_written()
  Fs.write_file("b.txt", "AB\nBA\n")
  _ = last_screen(["b.txt", "-o", "plan.txt"], "as")
  expect Stdout.out.contains("Saved the steps in plan.txt.")
  expect Fs.files.has("plan.txt") and not Fs.files.has("b.steps.txt")

  expect last_screen(["b.txt", "--out", "plan.txt"], "").contains("all joined")
  expect Stdout.out.contains("Carrying on from plan.txt.")
  expect last_screen(["b.txt"], "").contains("4 loose pieces")
}

test "steps that can't be read aren't taken to be missing" {
  run_as_written()
  Fs.files["four.steps.txt/inside"] = []
  expect run_with_keys("q") == 1 and Log.lines[0].contains("can't read the saved steps")
}

test "quitting offers to bring the steps up to date with an edited block" {
  run_as_written()
  expect run_with_keys("asq") == 0 and text_of("four.steps.txt").contains("Make 2: pair")
  Fs.write_file("four.txt", "blocks: 10\nAB\nBA\n")
  expect run_with_keys("qyr") == 0 and text_of("four.steps.txt").contains("Make 20: pair")
}

test "a save that fails says so, doesn't quit, and leaves the old steps" {
  run_as_written()
  expect run_with_keys("sq") == 0
  before = text_of("four.steps.txt")
  Fs.free_bytes = 0
  Stdin.after(2s, "\x03")
  expect run_with_keys("aqy") == 130 and Stdout.out.contains("Not saved")
  expect text_of("four.steps.txt") == before
}

test "the block's own file can't be used for the steps"
    with Env = FakeEnv { vars: Map(), arguments: ["four.txt", "--out", "four.txt"] } {
  run_as_written()
  expect main() == 1 and Log.lines[0].contains("it isn't a file of sewing steps")
}

test "steps for a different block are left alone" {
  run_as_written()
  expect run_with_keys("asq") == 0
  Fs.write_file("four.txt", "AB\n")
  expect main() == 1 and Log.lines[0].contains("its outline doesn't fit this block")
}

test "a file that appears under the steps' name while the program runs isn't replaced" {
  var app = saving.load("four.txt", "four.steps.txt")
  Fs.write_file("four.steps.txt", "shopping list")
  expect not saving.save(edit app, "four.steps.txt", :then_stay)
  expect text_of("four.steps.txt") == "shopping list"
}

test "a save doesn't silently replace the steps of another block with the same file name" {
  run_as_written()
  Fs.write_file("four.txt", "name: Wedding quilt\nblocks: 30\nAB\nBA\n")
  expect run_with_keys("apsq") == 0
  wedding_steps = text_of("four.steps.txt")

  Fs.files["baby/four.txt"] = copy "name: Baby quilt\nblocks: 4\nAB\nBA\n".bytes
  with Env = FakeEnv { vars: Map(), arguments: ["baby/four.txt"] } {
    Stdin.after(2s, "\x03")
    expect run_with_keys("xs") == 130
  }

  expect text_of("four.steps.txt") == wedding_steps and Stdout.out.contains("Wedding quilt: 30")
}

test "a save doesn't silently replace steps that another window has saved since" {
  var idle = saving.load("four.txt", "four.steps.txt")
  var busy = saving.load("four.txt", "four.steps.txt")
  busy.nest_the_rest()
  expect saving.save(edit busy, "four.steps.txt", :then_stay)
  expect not saving.save(edit idle, "four.steps.txt", :then_stay)
  expect text_of("four.steps.txt") == steps_file.write(busy.plan)
}

test "after a crash or a failing disk, the steps file is the old one or the new one, whole" {
  var app = saving.load("four.txt", "four.steps.txt")
  expect saving.save(edit app, "four.steps.txt", :then_stay)
  before = text_of("four.steps.txt")
  app.nest_the_rest()
  after = steps_file.write(app.plan)

  was_saved = simulate(() => sim.with_crashes(() => {
    var running = copy app
    saving.save(edit running, "four.steps.txt", :then_stay)
  }))

  Disk.restart(Sim.below(9))
  expect text_of("four.steps.txt") == after
    or (text_of("four.steps.txt") == before and not was_saved)
}

// One run of the program. `own` is the steps that it may replace without asking, and `left` is the
// file as it loaded or last saved it.
type Window { block: Text, app: App, session: ui.Session, own: Text?, left: Text? = none }

// Returns the text on the screen after these keys.
fn Window.press(edit self, keys: Str) -> Text {
  @session.send_keys(keys)
  frame = @session.render((edit provider) => with ui.View = edit provider {
    show(edit @app, "four.steps.txt")
  })

  frame.text()
}

// Windows that share one steps file. `author` is the block that it's for, until it's typed into.
type Desk {
  windows: List<Window> = [],
  author: Text? = none,
  times_asked: Size = 0,
  times_quit: Size = 0,
}

type Action =
  | open
  | change
  | save_and_agree
  | save_and_refuse
  | type_a_note
  | delete
  | overwrite
  | quit

data Move { action: Action, window: u8, choice: u8 }

// The first three have the same patches, so each can load another's outline.
const rival_blocks: List<Text> = ["AB\nBA", "blocks: 2\nAB\nBA", "square: 3\nAB\nBA", "ABC"]

const shopping = "shopping"
const asks_to_save = "Save the steps before you quit?"

fn saved_steps() -> Text? { (try Fs.files.get("four.steps.txt")).utf8_lossy() }

fn Desk.open(edit self, block: Str) {
  Fs.write_file("four.txt", block)
  app = saving.load("four.txt", "four.steps.txt") catch _ {
    expect saved_steps() is not none and @author != block
    return
  }

  own = if @author == block { saved_steps() } else { none }
  expect (app.notice is some(:warning(_))) == (own != saved_steps())
  @windows.push(Window { block, app, session: ui.Session.new((80, 24)), own, left: saved_steps() })
}

fn Desk.save(edit self, at: Size, agrees: Bool) {
  edit window = @windows[at]
  (before, wanted) = (saved_steps(), steps_file.write(window.app.plan))
  screen = window.press("s")
  if before == shopping {
    expect screen.contains("Not saved") and saved_steps() == before
    return
  }

  is_asked = screen.contains("Replace")
  expect is_asked == (before is not none and before != window.own and before != wanted)
  if is_asked {
    @times_asked += 1
    window.own = none
    expect saved_steps() == before
    expect not window.press(if agrees { "r" } else { "\x1b" }).contains("Replace")
  }

  if is_asked and not agrees {
    expect saved_steps() == before and not window.would_quit()
  } else {
    expect saved_steps() == wanted and window.would_quit()
    (window.own, window.left, @author) = (wanted, wanted, window.block)
  }
}

// Whether q would quit at once. If not, it has to ask.
fn Window.would_quit(self) -> Bool {
  var trial = Window { ..self, session: ui.Session.new((80, 24)) }
  expect trial.press("q").contains(asks_to_save) != trial.session.has_quit()
  trial.session.has_quit()
}

fn Desk.quit(edit self, at: Size) {
  window = @windows[at]
  plan = window.app.plan
  is_kept = match saved_steps() {
    some(steps) => steps == steps_file.write(plan)
    none => plan.layout.pieces.all(piece => piece.kind is :patch(_))
  }

  quits = window.would_quit()
  expect quits == (is_kept and saved_steps() == window.left)
  if quits {
    _ = @windows.remove(at)
    @times_quit += 1
  }
}

fn Desk.make(edit self, move: Move) {
  if @windows.is_empty() {
    io.remove("four.steps.txt")
    @open(rival_blocks[0])
  }

  at = move.window % @windows.size
  match move.action {
    :open => @open(rival_blocks[move.choice % rival_blocks.size])
    :change => _ = @windows[at].press(["a", "p", "x"][move.choice % 3])
    :save_and_agree => @save(at, true)
    :save_and_refuse => @save(at, false)
    :type_a_note => if saved_steps() is some(steps) and steps != shopping {
      noted = ["Buy thread.\n{steps}", "{steps}Buy thread.\n"][move.choice % 2]
      Fs.write_file("four.steps.txt", noted)
      @author = none
    }
    :delete => io.remove("four.steps.txt")
    :overwrite => {
      Fs.write_file("four.steps.txt", shopping)
      @author = none
    }
    :quit => @quit(at)
  }
}

test "agreeing to replace some steps doesn't cover others that came while it was asking" {
  var desk = Desk {}
  for block in rival_blocks[..3] { desk.open(block) }
  _ = desk.windows[0].press("s")
  expect desk.windows[1].press("s").contains("1 block, finishing at 4 × 4 in")
  _ = desk.windows[2].press("sr")
  expect desk.windows[1].press("r").contains("1 block, finishing at 6 × 6 in")
  expect saved_steps() == steps_file.write(desk.windows[2].app.plan)
}

test "windows that save at the same time don't both take the file" {
  var apps = rival_blocks.map(block => {
    Fs.write_file("four.txt", block)
    saving.load("four.txt", "four.steps.txt")
  })

  outcomes = simulate(() => tasks.map(apps, app => {
    var running = copy app
    saving.save(edit running, "four.steps.txt", :then_stay)
  }))

  for at, was_saved in outcomes {
    if was_saved { expect saved_steps() == steps_file.write(apps[at].plan) }
  }
}

test "a save asks just when it would lose others' work, and q when it might lose its own" (
  moves: [Move; 16],
) {
  run_as_written()
  var desk = Desk {}
  for move in moves { desk.make(move) }
}

test "busy windows lose none of each other's steps without asking" {
  run_as_written()
  var rng = random.new(1), desk = Desk {}
  for draw in rng.bytes(3000).chunks(3) {
    action = Action.all[draw[0] % Action.all.size]
    desk.make(Move { action, window: draw[1], choice: draw[2] })
  }

  expect desk.times_asked >= 20 and desk.times_quit >= 3
}

test "clashes between blocks are still marked after saving and opening, until P takes them away" {
  run_as_written()
  Fs.write_file("four.txt", "quilt: 3 x 1\nA\nB\n")
  expect run_with_keys("apsq") == 0
  steps = text_of("four.steps.txt")
  expect steps.contains("columns 1 and 2 of row 1.") and steps.contains("columns 2 and 3 of row 1.")

  app = saving.load("four.txt", "four.steps.txt")
  expect app.plan.top.clash_total() == 2 and steps_file.write(app.plan) == steps
  expect run_with_keys("Psq") == 0 and not text_of("four.steps.txt").contains("✗")
}

test "a saved plan carries over to a quilt, with its pressing by hand in every block" {
  run_as_written()
  Fs.write_file("four.txt", log_cabin)
  expect run_with_keys("a\x1b[B\x1b[Bpsq") == 0
  before = saving.load("four.txt", "four.steps.txt").plan

  Fs.write_file("four.txt", "{log_cabin}quilt: 4 x 5\nturn: 0 1 / 3 2\n")
  plan = saving.load("four.txt", "four.steps.txt").plan
  expect plan.outline == before.outline and plan.top.way_of.size == 20
  id = plan.layout.pieces.find_where(piece => piece.kind is :sewn(seam) and seam.chosen is not none)
    else panic("the choice was lost")
  expect plan.top.ways.all(way => way.side(id) == before.pressing().side(id))
  expect run_with_keys("srq") == 0
    and text_of("four.steps.txt").lines()[0].ends_with("finishing at 48 × 60 in")
}

test "a mistake in the quilt is reported with its line" {
  Fs.write_file("four.txt", "quilt: 3 x 4\nblocks: 10\nAB\n")
  expect main() == 1 and Log.lines == ["quilt: four.txt, line 2: the quilt has 12 blocks"]
}

// The way that each of the saved steps says to press.
fn saved_pressing() -> Text {
  start = "Sew one straight seam, and press it "
  text_of("four.steps.txt")
    .lines()
    .filter_map(line => Text(try line.trim().strip_prefix(start)))
    .join(" ")
}

// Opens the saved plan, with the cursor on the named patch.
fn window_at(name: Str) -> Window {
  var app = saving.load("four.txt", "four.steps.txt")
  app.move_to(samples.piece_named(app.plan.layout, name))
  Window { block: text_of("four.txt"), app, session: ui.Session.new((100, 40)), own: none }
}

const outward_round = "left. up. right. down."

test "p turns an outward seam over and makes it mine, which is saved, and P hands it back" {
  run_as_written()
  Fs.write_file("four.txt", "{log_cabin}press: outward\n")
  expect run_with_keys("asq") == 0
  outward = text_of("four.steps.txt")
  var window = window_at("B")
  expect not window.press("").contains("*")
  expect window.press("ps").count("*→ ✓") == 1
  expect saved_pressing() == "right. up. right. down. {outward_round} {outward_round}"

  window = window_at("B")
  screen = window.press("")
  expect screen.count("*") == 1 and screen.contains("*→ ✓")
  expect not window.press("Ps").contains("*") and text_of("four.steps.txt") == outward
  expect saved_pressing() == "{outward_round} {outward_round} {outward_round}"
}

test "a saved plan keeps its joins and my pressing when press is added, changed or removed" {
  run_as_written()
  Fs.write_file("four.txt", log_cabin)
  expect run_with_keys("asq") == 0
  var window = window_at("L")
  expect window.press("ps").contains("*↑ ✓")
  (outline, darker) = (window.app.plan.outline, text_of("four.steps.txt"))

  for setting in ["press: outward", "press: darker", "press: outward", ""] {
    Fs.write_file("four.txt", "{log_cabin}{setting}\n")
    window = window_at("L")
    screen = window.press("")
    expect window.app.plan.outline == outline and screen.count("*") == 1 and screen.contains("*↑ ✓")
    expect window.press("s").contains("Replace") and window.press("r").contains("Saved the steps")
    if setting == "press: outward" {
      expect saved_pressing() == "{outward_round} {outward_round} left. up. right. up."
    } else {
      expect text_of("four.steps.txt") == darker
    }
  }
}

test "a wrong way to press is reported with its line" {
  Fs.write_file("four.txt", "AB\npress: open\n")
  expect main() == 1 and Log.lines == ["quilt: four.txt, line 2: press is darker or outward"]
}

// Where each block's seams are pressed.
fn pressed_blocks(window: Window) -> List<List<Side?>> {
  top = window.app.plan.top
  top.way_of.map(way => top.ways[way].toward)
}

test "pressing a seam that meets no other leaves the rest of the Log Cabins as they were" {
  run_as_written()
  Fs.write_file("four.txt", "{log_cabin}press: outward\nquilt: 4 x 5\n")
  expect run_with_keys("asq") == 0
  var window = window_at("B")
  (before, id) = (pressed_blocks(window), samples.piece_named(window.app.plan.layout, "B+A"))

  screen = window.press("p")
  expect screen.contains("*→ ✓") and not screen.contains("✗")
  var expected = copy before
  for edit block in expected { block[id] = :second }
  expect expected.size == 20 and pressed_blocks(window) == expected
  expect not window.press("p").contains("✗") and pressed_blocks(window) == before
}

fn open_window(block: Str, size: (Int, Int) = (80, 24)) -> Window {
  Fs.write_file("four.txt", block)
  app = saving.load("four.txt", "four.steps.txt")
  Window { block, app, session: ui.Session.new(size), own: none }
}

test "pressing an outward Nine Patch's last seam leaves clashes only where it meets itself" {
  run_as_written()
  block = "{nine_patch}press: outward\n"
  var alone = open_window(block), quilt = open_window(block.replace("blocks: 12", "quilt: 4 x 5"))
  screen = alone.press("ap")
  expect screen.contains("your choice") and not screen.contains("✗")
  expect quilt.press("ap").contains("✗ 15 pressed the same way")
}

// Moves the cursor to the named piece, and presses the keys there.
fn Window.press_on(edit self, name: Str, keys: Str) -> Text {
  @app.move_to(samples.piece_named(@app.plan.layout, name))
  @press(keys)
}

test "a block with awkward seams has only its forced clash, with a quilt line or without" {
  run_as_written()
  var window = open_window("{each("", "quilt: 1 x 1")}\nABC\nDEF\n")
  for (one, other) in [("A", "D"), ("C", "F"), ("C+F", "E"), ("A+D", "C+F+E"), ("A…E", "B")] {
    _ = window.press_on(one, " ")
    _ = window.press_on(other, "\r")
  }

  _ = window.press_on("A+D", "pp")
  _ = window.press_on("A…E", "p")
  expect window.press_on("C+F+E", "ps").contains("✗ 1 pressed the same way")
  expect text_of("four.steps.txt").ends_with("\n(((A < D) < ((C + F) > E)) + B)\n")
  plan = window.app.plan
  expect plan.direction(samples.piece_named(plan.layout, "C+F")) == :up
  expect plan.layout.name_of(plan.pressed_toward(0)) == "A…E"
}

test "a note after the outline doesn't stop the plan from loading, and a save asks about it" {
  run_as_written()
  var window = open_window(nine_patch)
  _ = window.press(each("as", " \t\rs"))
  (outline, steps) = (window.app.plan.outline, text_of("four.steps.txt"))
  note = each("Buy more navy", "Buy more navy\n", "A1\n\n(2 yards + backing)\n")
  Fs.write_file("four.steps.txt", steps + note)

  window = open_window(nine_patch)
  expect window.app.plan.outline == outline
  expect window.press("s").contains("Replace") and text_of("four.steps.txt") == steps + note
  expect window.press("r").contains("Saved the steps") and text_of("four.steps.txt") == steps
}

test "a note in place of the outline's last line is refused, and left alone" {
  run_as_written()
  Fs.write_file("four.txt", nine_patch)
  expect run_with_keys(" \t\rsq") == 0
  edited = text_of("four.steps.txt").replace("\nA5\n", "\nBuy more navy\n")
  Fs.write_file("four.steps.txt", edited)
  expect main() == 1 and Log.lines[0].contains("its outline doesn't fit this block")
  expect text_of("four.steps.txt") == edited
}

// Saves a nested Nine Patch, and opens it again.
fn reopened_nine_patch() -> Window {
  var first = open_window(nine_patch)
  expect first.press("as").contains("Saved the steps")
  open_window(first.block)
}

test "q asks first if there's work to lose" {
  run_as_written()
  var window = open_window("AB")
  expect window.press("aq").contains(asks_to_save) and not window.session.has_quit()
  expect not window.press("\x1b").contains("before you quit")
  _ = window.press(each("qn", "uq"))
  expect window.session.has_quit() and saved_steps() is none
}

test "a note that's typed in while the block is open is replaced only by r, on the way out too" {
  run_as_written()
  var window = open_window("AB\nBA")
  _ = window.press("as")
  steps = text_of("four.steps.txt")
  noted = "Buy thread\n{steps}"
  Fs.write_file("four.steps.txt", noted)

  question = window.press("s")
  expect question.contains("Replace") and question.contains("  Buy thread")
  expect window.press("y") == question
  expect window.press("\x1b").contains("Not saved.") and saved_steps() == noted

  expect window.press("q").contains(asks_to_save)
  expect window.press("y").contains("Replace") and saved_steps() == noted
  _ = window.press("r")
  expect window.session.has_quit() and saved_steps() == steps
}

test "q asks if the steps file can't be read" {
  run_as_written()
  var window = if each(false, true) { reopened_nine_patch() } else { open_window("AB") }
  io.remove("four.steps.txt")
  Fs.files["four.steps.txt/inside"] = []
  expect window.press("q").contains(asks_to_save)
  expect window.press("y").contains("Not saved") and not window.session.has_quit()
}

test "q asks if the steps file has been deleted, and y writes it again" {
  run_as_written()
  var window = reopened_nine_patch()
  steps = saved_steps()
  io.remove("four.steps.txt")
  expect window.press("q").contains(asks_to_save) and not window.session.has_quit()
  _ = window.press("y")
  expect window.session.has_quit() and saved_steps() == steps
}

test "q asks if the steps file has been written over, and stays open if the save is refused" {
  run_as_written()
  var window = reopened_nine_patch()
  Fs.write_file("four.steps.txt", "shopping")
  if each(false, true) { expect window.press("s").contains("Not saved") }
  expect window.press("q").contains(asks_to_save)
  expect window.press("y").contains("Not saved") and not window.session.has_quit()
  expect saved_steps() == "shopping" and window.app.plan.layout.loose.size == 1
}

test "q quits at once if the file is untouched, or if there's no file and no join" {
  run_as_written()
  var window = if each(false, true) { reopened_nine_patch() } else { open_window("AB") }
  _ = window.press("q")
  expect window.session.has_quit()
}
