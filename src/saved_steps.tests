// When a save and q ask first: in single cases, and then against a model of several windows.
import io
import random
import system { FakeEnv }
import tasks
import ./main { run_with_keys }
import ./samples { nine_patch }
import ./saving
import ./window { Window, load_block, saved_text, steps_on_disk, write_block, write_steps }

with main

const shopping = "shopping"
const asks_to_save = "Save the steps before you quit?"

test "a save doesn't silently replace the steps of another block with the same file name" {
  run_as_written()
  write_block("name: Wedding quilt\nblocks: 30\nAB\nBA\n")
  expect run_with_keys("apsq") == 0
  wedding_steps = saved_text()

  Fs.files["baby/block.txt"] = copy "name: Baby quilt\nblocks: 4\nAB\nBA\n".bytes
  with Env = FakeEnv { vars: Map(), arguments: ["baby/block.txt"] } {
    Stdin.after(2s, "\x03")
    expect run_with_keys("xs") == 130
  }

  expect saved_text() == wedding_steps and Stdout.out.contains("Wedding quilt: 30")
}

test "a save doesn't silently replace steps that another window has saved since" {
  var idle = saving.load("block.txt", "block.steps.txt")
  var busy = saving.load("block.txt", "block.steps.txt")
  busy.nest_the_rest()
  expect saving.save(edit busy, "block.steps.txt", :then_stay)
  expect not saving.save(edit idle, "block.steps.txt", :then_stay)
  expect saved_text() == steps_file.write(busy.plan)
}

test "a note that's typed in while the block is open is replaced only by r, on the way out too" {
  run_as_written()
  var window = Window.open("AB\nBA")
  _ = window.press("as")
  steps = saved_text()
  noted = "Buy thread\n{steps}"
  write_steps(noted)

  question = window.press("s")
  expect question.contains("Replace") and question.contains("  Buy thread")
  expect window.press("y") == question
  expect window.press("\x1b").contains("Not saved.") and steps_on_disk() == noted

  expect window.press("q").contains(asks_to_save)
  expect window.press("y").contains("Replace") and steps_on_disk() == noted
  _ = window.press("r")
  expect window.session.has_quit() and steps_on_disk() == steps
}

// Saves a nested Nine Patch, and opens it again.
fn reopened_nine_patch() -> Window {
  var first = Window.open(nine_patch)
  expect first.press("as").contains("Saved the steps")
  Window.open(nine_patch)
}

test "q quits at once if the file is untouched, or if there's no file and no join" {
  run_as_written()
  var window = if each(false, true) { reopened_nine_patch() } else { Window.open("AB") }
  _ = window.press("q")
  expect window.session.has_quit()
}

test "q asks first if there's work to lose" {
  run_as_written()
  var window = Window.open("AB")
  expect window.press("aq").contains(asks_to_save) and not window.session.has_quit()
  expect not window.press("\x1b").contains("before you quit")
  _ = window.press(each("qn", "uq"))
  expect window.session.has_quit() and steps_on_disk() is none
}

test "q doesn't ask about steps that were just loaded, but does once they're all unpicked" {
  run_as_written()
  expect run_with_keys(" \t\rsq") == 0

  // The n keeps this from waiting forever if the program does ask.
  expect run_with_keys("qn") == 0 and not Stdout.out.contains("before you quit")
  expect run_with_keys("xqy") == 0 and saved_text().ends_with("\nA1\nB1\nB2\nA2\n")
}

test "quitting offers to bring the steps up to date with an edited block" {
  run_as_written()
  expect run_with_keys("asq") == 0 and saved_text().contains("Make 2: pair")
  write_block("blocks: 10\nAB\nBA\n")
  expect run_with_keys("qyr") == 0 and saved_text().contains("Make 20: pair")
}

test "q asks if the steps file can't be read" {
  run_as_written()
  var window = if each(false, true) { reopened_nine_patch() } else { Window.open("AB") }
  io.remove("block.steps.txt")
  Fs.files["block.steps.txt/inside"] = []
  expect window.press("q").contains(asks_to_save)
  expect window.press("y").contains("Not saved") and not window.session.has_quit()
}

test "q asks if the steps file has been deleted, and y writes it again" {
  run_as_written()
  var window = reopened_nine_patch()
  steps = steps_on_disk()
  io.remove("block.steps.txt")
  expect window.press("q").contains(asks_to_save) and not window.session.has_quit()
  _ = window.press("y")
  expect window.session.has_quit() and steps_on_disk() == steps
}

test "q asks if the steps file has been written over, and stays open if the save is refused" {
  run_as_written()
  var window = reopened_nine_patch()
  write_steps("shopping")
  if each(false, true) { expect window.press("s").contains("Not saved") }
  expect window.press("q").contains(asks_to_save)
  expect window.press("y").contains("Not saved") and not window.session.has_quit()
  expect steps_on_disk() == "shopping" and window.app.plan.layout.loose.size == 1
}

// One run of the program. `own` is the steps that it may replace without asking, and `left` is the
// file as it loaded or last saved it.
type Run { block: Text, window: Window, own: Text?, left: Text? }

// Runs that share one steps file. `author` is the block that it's for, until it's typed into.
type Sharing {
  runs: List<Run> = [],
  author: Text? = none,
  times_asked: Size = 0,
  times_quit: Size = 0,
}

type Action =
  | open
  | change
  | save_and_agree
  | save_and_refuse
  | type_a_note
  | delete
  | overwrite
  | quit

data Move { action: Action, window: u8, choice: u8 }

// The first three have the same patches, so each can load another's outline.
const rival_blocks: List<Text> = ["AB\nBA", "blocks: 2\nAB\nBA", "square: 3\nAB\nBA", "ABC"]

fn Sharing.open(edit self, block: Str) {
  window = Window.open(block) catch _ {
    expect steps_on_disk() is not none and @author != block
    return
  }

  own = if @author == block { steps_on_disk() } else { none }
  expect (window.app.notice is some(:warning(_))) == (own != steps_on_disk())
  @runs.push(Run { block, window, own, left: steps_on_disk() })
}

fn Sharing.save(edit self, at: Size, agrees: Bool) {
  edit run = @runs[at]
  (before, wanted) = (steps_on_disk(), steps_file.write(run.window.app.plan))
  screen = run.window.press("s")
  if before == shopping {
    expect screen.contains("Not saved") and steps_on_disk() == before
    return
  }

  is_asked = screen.contains("Replace")
  expect is_asked == (before is not none and before != run.own and before != wanted)
  if is_asked {
    @times_asked += 1
    run.own = none
    expect steps_on_disk() == before
    expect not run.window.press(if agrees { "r" } else { "\x1b" }).contains("Replace")
  }

  if is_asked and not agrees {
    expect steps_on_disk() == before and not run.window.would_quit()
  } else {
    expect steps_on_disk() == wanted and run.window.would_quit()
    (run.own, run.left, @author) = (wanted, wanted, run.block)
  }
}

// Whether q would quit at once. If not, it has to ask.
fn Window.would_quit(self) -> Bool {
  var trial = Window.of(@app)
  expect trial.press("q").contains(asks_to_save) != trial.session.has_quit()
  trial.session.has_quit()
}

fn Sharing.quit(edit self, at: Size) {
  Run { window, left, .. } = @runs[at]
  plan = window.app.plan
  is_kept = match steps_on_disk() {
    some(steps) => steps == steps_file.write(plan)
    none => plan.layout.pieces.all(piece => piece.kind is :patch(_))
  }

  quits = window.would_quit()
  expect quits == (is_kept and steps_on_disk() == left)
  if quits {
    _ = @runs.remove(at)
    @times_quit += 1
  }
}

fn Sharing.make(edit self, move: Move) {
  if @runs.is_empty() {
    io.remove("block.steps.txt")
    @open(rival_blocks[0])
  }

  at = move.window % @runs.size
  match move.action {
    :open => @open(rival_blocks[move.choice % rival_blocks.size])
    :change => _ = @runs[at].window.press(["a", "p", "x"][move.choice % 3])
    :save_and_agree => @save(at, true)
    :save_and_refuse => @save(at, false)
    :type_a_note => if steps_on_disk() is some(steps) and steps != shopping {
      noted = ["Buy thread.\n{steps}", "{steps}Buy thread.\n"][move.choice % 2]
      write_steps(noted)
      @author = none
    }
    :delete => io.remove("block.steps.txt")
    :overwrite => {
      write_steps(shopping)
      @author = none
    }
    :quit => @quit(at)
  }
}

test "agreeing to replace some steps doesn't cover others that came while it was asking" {
  var sharing = Sharing {}
  for block in rival_blocks[..3] { sharing.open(block) }
  _ = sharing.runs[0].window.press("s")
  expect sharing.runs[1].window.press("s").contains("1 block, finishing at 4 × 4 in")
  _ = sharing.runs[2].window.press("sr")
  expect sharing.runs[1].window.press("r").contains("1 block, finishing at 6 × 6 in")
  expect steps_on_disk() == steps_file.write(sharing.runs[2].window.app.plan)
}

test "windows that save at the same time don't both take the file" {
  var apps = rival_blocks.map(block => load_block(block))
  outcomes = simulate(() => tasks.map(apps, app => {
    var running = copy app
    saving.save(edit running, "block.steps.txt", :then_stay)
  }))

  for at, was_saved in outcomes {
    if was_saved { expect steps_on_disk() == steps_file.write(apps[at].plan) }
  }
}

test "a save asks just when it would lose others' work, and q when it might lose its own" (
  moves: [Move; 16],
) {
  run_as_written()
  var sharing = Sharing {}
  for move in moves { sharing.make(move) }
}

test "busy windows lose none of each other's steps without asking" {
  run_as_written()
  var rng = random.new(1), sharing = Sharing {}
  for draw in rng.bytes(3000).chunks(3) {
    action = Action.all[draw[0] % Action.all.size]
    sharing.make(Move { action, window: draw[1], choice: draw[2] })
  }

  expect sharing.times_asked >= 20 and sharing.times_quit >= 3
}
