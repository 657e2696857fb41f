// Types into the built program, PROGRAM, on a terminal of its own, and checks what it draws and
// saves.
import exec
import io
import net
import settings
import tasks
import extra/tui

// Plays the program's output on `screen`, which is a terminal emulator, until that shows `text`.
fn wait_for(terminal: net.Conn, edit screen: tui.Pane, text: Str) {
  while not screen.frame(0).text().contains(text) {
    output = tasks.limit_waits(30s, () => terminal.next()) catch _ { none }
    _ = screen.push(output else panic("it didn't show {text}, but {screen.frame(0).text()}"))
  }
}

// Each turn is some keys, and what the screen should then show.
fn run_and_quit(turns: [(Str, Str)]) {
  program = settings.program("PROGRAM") else panic("PROGRAM isn't set")
  options = exec.Start {
    input: :terminal,
    output: :terminal,
    rows: 24,
    columns: 80,
    input_permit: exec.any_input(),
  }

  :started(child) = exec.start("{program} block.txt", options) else panic("it didn't start")
  terminal = Exec.stream(child, :input) else panic("it has no terminal")
  var screen = tui.Pane.new(80, 24, 0)
  wait_for(terminal, edit screen, "Outline")
  for (keys, expected) in turns {
    terminal.add(keys.bytes)
    wait_for(terminal, edit screen, expected)
  }

  terminal.add("q".bytes)

  // Read to the end, since it can't end while the terminal's buffer is full.
  while tasks.limit_waits(30s, () => terminal.next()) is not none {}
  if not exec.wait_for_end(child) is :exited(0) { panic("it didn't end cleanly") }
}

fn check_saved(text: Str) {
  if not io.read_text("block.steps.txt").contains(text) { panic("the steps don't say {text}") }
}

fn main() {
  io.save("block.txt", "blocks: 6\nAB\nBA\n")
  run_and_quit([(" \t\r", "pair A1+B1"), ("s", "Saved the steps")])
  run_and_quit([("", "3 loose pieces"), ("as", "Saved the steps")])
  check_saved("Make 12: pair")

  // A checkerboard of 65,536 patches, which is far more than any quilt has.
  io.remove("block.steps.txt")
  io.save("block.txt", "{"AB".repeat(128)}\n{"BA".repeat(128)}\n".repeat(128))
  run_and_quit([("a", "all joined"), ("v", "Cut 32768"), ("s", "Saved the steps")])
  run_and_quit([("", "all joined")])
  check_saved("Make 32768: pair")
  check_saved("16. Make 1: block")

  // The most blocks, with nearly the most patches. Each has a seam that runs from side to side.
  io.remove("block.steps.txt")
  io.save("block.txt", "quilt: 30 x 30\nborder: 4 = red\n{"ABABABABA\nBABABABAB\n".repeat(4)}")
  run_and_quit([
    ("a", "all joined"),
    ("p", "✗ 870 pressed the same way"),
    ("w", "Whole top, 548 × 488 in"),
    ("s", "Saved the steps"),
  ])
  check_saved("Cut 32400: fabric A")
  check_saved("between columns 29 and 30 of row 30.")
  check_saved("It should measure 548 1/2 × 488 1/2 in.")

  // Pressed outward, it has just the same clashes.
  io.remove("block.steps.txt")
  io.save("block.txt", "press: outward\nquilt: 30 x 30\n{"ABABABABA\nBABABABAB\n".repeat(4)}")
  run_and_quit([("a", "all joined"), ("p", "✗ 870 pressed the same way"), ("s", "Saved the steps")])

  // The most patches, in blocks that are turned.
  io.remove("block.steps.txt")
  grid = "{"AB".repeat(8)}\n{"BA".repeat(8)}\n".repeat(8)
  io.save("block.txt", "quilt: 16 x 16\nturn: 0 1 3 / 2 0 1\n{grid}")
  run_and_quit([("a", "all joined"), ("w", "Whole top, 512 × 512 in"), ("s", "Saved the steps")])
  check_saved("Cut 32768: fabric A")
  check_saved("It should measure 512 1/2 × 512 1/2 in.")

  // The same again, pressed outward.
  io.remove("block.steps.txt")
  io.save("block.txt", "press: outward\nquilt: 16 x 16\nturn: 0 1 3 / 2 0 1\n{grid}")
  run_and_quit([("a", "all joined"), ("w", "Whole top, 512 × 512 in"), ("s", "Saved the steps")])
  check_saved("Cut 32768: fabric A")
  if io.read_text("block.steps.txt").contains("✗") { panic("some seams clash") }

  // The largest block, pressed outward.
  io.remove("block.steps.txt")
  io.save("block.txt", "press: outward\n{"{"AB".repeat(128)}\n{"BA".repeat(128)}\n".repeat(128)}")
  run_and_quit([("a", "all joined"), ("s", "Saved the steps")])
  check_saved("Make 32768: pair")

  // It opens again with a note at the end of its steps.
  io.append_lines("block.steps.txt", "Buy more navy\n")
  run_and_quit([("", "all joined"), ("s", "Replace"), ("r", "Saved the steps")])
}
