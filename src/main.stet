// quilt BLOCK [--out STEPS]
//
// Loads a quilt block, and lets the quilter plan the order in which it's pieced.
import cli
import io
import screen_io { ScreenIo }
import terminal
import extra/term_ui as ui
import ./app { App }
import ./saving
import ./view

// Plans the piecing order of the quilt block that's drawn in the file BLOCK.
data Options {
  block: cli.File,
  out: cli.File?,  // where the sewing steps are saved (NAME.steps.txt for NAME.txt)
}

Options is cli.Cli { block as "BLOCK", out as "-o --out STEPS" }

// How long the program has to finish after a signal such as SIGTERM.
const time_to_stop = 5s

// For blocks/star.txt, the usual place is star.steps.txt in the working folder.
fn steps_path(options: Options) -> Path {
  if options.out is some(file) { return file.path() }
  (whole, last) = options.block.text().cut_last('/')
  "./{(last else whole).trim_suffix(".txt")}.steps.txt"
}

// Shows the view, and then carries out any request that it made.
pub fn show(edit app: App, steps: Path) {
  view.show(edit app)
  request = app.request.take() else return
  match request {
    :save(after) => if saving.save(edit app, steps, after) and after is :then_quit { ui.quit() }
    :quit => if saving.is_safe_to_quit(app, steps) { ui.quit() } else { app.screen = :leaving }
  }
}

// Takes over the terminal, runs the view until it ends, and then puts the terminal back.
fn run_on_screen(edit app: App, steps: Path) -> ui.Ending {
  (ending, received) = terminal.full_screen(time_to_stop, screen => with ScreenIo = screen.io() {
    ui.run(edit app, (edit draft, edit provider) => with ui.View = edit provider {
      show(edit draft, steps)
    })
  })

  // If a signal stopped the program, it exits by that signal once main has returned.
  if received is some(signal) { Signals.exit_with_signal(signal) }
  ending
}

fn main() -> u8 {
  options = cli.read<Options>("quilt") catch e { return cli.report(e) }
  steps = steps_path(options)
  var app = saving.load(options.block.path(), steps) catch failure {
    return io.report(1, "quilt: {failure.message}")
  }

  ending = run_on_screen(edit app, steps) catch e {
    return io.report(1, "quilt: can't use the terminal: {e}")
  }

  match ending {
    :quit => 0
    :interrupted => 130  // as a shell reports Ctrl-C
  }
}
