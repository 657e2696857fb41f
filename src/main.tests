// Starting and ending the real main: its command line, its messages and its terminal.
import system { FakeEnv }
import extra/tui
import ./window { write_block }

with main

// Returns the exit code.
pub fn run_with_keys(keys: Str) -> u8 {
  Stdin.after(1s, keys)
  main()
}

test "q quits, and the terminal is put back" {
  // If the q were lost, the program would rightly keep running.
  run_as_written()
  Stdin.after(2s, "q")
  expect main() == 0 and Terminal.mode is :normal
  expect Stdout.out.contains("A1")
}

test "Ctrl-C isn't a success" {
  run_as_written()
  Stdin.after(1s, "\x03")
  expect main() == 130
}

test "the terminal is put back after SIGTERM" {
  run_as_written()  // If the signal were lost, the program would rightly keep running.
  Signals.after(1s, :term)
  _ = main()
  expect Terminal.mode is :normal and Signals.exit_signal == :term
}

test "it says so if there's no terminal" {
  Terminal.attached = false
  expect main() == 1 and Log.lines.any(line => line.contains("can't use the terminal"))
}

test "a mistake in the block is reported with its line" {
  write_block("AB\nB\n")
  expect main() == 1
  expect Log.lines == ["quilt: block.txt, line 2: this row has 1 square, but the first has 2"]
}

test "a mistake in the quilt is reported with its line" {
  write_block("quilt: 3 x 4\nblocks: 10\nAB\n")
  expect main() == 1 and Log.lines == ["quilt: block.txt, line 2: the quilt has 12 blocks"]
}

test "a wrong way to press is reported with its line" {
  write_block("AB\npress: open\n")
  expect main() == 1 and Log.lines == ["quilt: block.txt, line 2: press is darker or outward"]
}

test "a mistake in the settings is reported with the line that's to blame" {
  (lines, message) = each(
    (
      "AB; Square: 2",
      "line 2: the settings are name, units, square, allowance, blocks, press, quilt, turn, "
        + "sashing, cornerstones, border and fabric",
    ),
    ("quilt: 2 x 2; AB; sashing: 1 = red; sashing: 2 = red", "line 4: sashing is set twice"),
    ("quilt: 2 x 2; AB; cornerstones: red", "line 3: cornerstones need sashing"),
    (
      "AB; border: 1 = red; turn: 0",
      "line 2: this needs a quilt, so add a line such as quilt: 3 x 4",
    ),
    (
      "quilt: 1 x 1; AB; border: 1 = red; border: 500000000000000 = red; border: 2 = red",
      "line 4: the quilt is too large to measure",
    ),
  )

  write_block(lines)
  expect main() == 1 and Log.lines == ["quilt: block.txt, {message}"]
}

test "the steps for a block in another folder go in the working folder"
    with Env = FakeEnv { vars: Map(), arguments: ["blocks/two.txt"] } {
  run_as_written()
  Fs.files["blocks/two.txt"] = copy "AB\n".bytes
  expect run_with_keys("asq") == 0
    and io.read_text("two.steps.txt").contains("finishing at 4 × 2 in")
}

// Runs the program until it quits, and returns what was on its screen just before that.
fn last_screen(arguments: [Str], keys: Str) -> Text {
  Stdout.out.clear()
  with Env = FakeEnv { vars: Map(), arguments: arguments.map(each => Text(each)) } {
    Stdin.after(2s, "q")
    expect run_with_keys(keys) == 0
  }

  var screen = tui.Pane.new(80, 24, 0)
  _ = screen.push(Stdout.out.cut_bytes("\x1b[?1049l").0)
  screen.frame(0).text()
}

test "-o and --out name the steps file, in place of the usual one" {
  run_as_written()
  Fs.write_file("b.txt", "AB\nBA\n")
  _ = last_screen(["b.txt", "-o", "plan.txt"], "as")
  expect Stdout.out.contains("Saved the steps in plan.txt.")
  expect Fs.files.has("plan.txt") and not Fs.files.has("b.steps.txt")

  expect last_screen(["b.txt", "--out", "plan.txt"], "").contains("all joined")
  expect Stdout.out.contains("Carrying on from plan.txt.")
  expect last_screen(["b.txt"], "").contains("4 loose pieces")
}
