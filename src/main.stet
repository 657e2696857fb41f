// quilt BLOCK
//
// Loads a quilt block, and lets the quilter plan the order in which it's pieced.
import cli
import io
import screen_io { ScreenIo }
import system
import terminal
import extra/term_ui as ui
import ./app { App }
import ./block
import ./outline { Outline }
import ./plan { Plan }
import ./view

// Plans the piecing order of the quilt block that's drawn in the file BLOCK.
data Options { block: cli.File }

Options is cli.Cli { block as "BLOCK" }

type Failure { message: LogLine }

// How long the program has to finish after a signal such as SIGTERM.
const time_to_stop = 5s

fn load(file: cli.File) -> App {
  text = io.read_text(file.path()) catch e { fail Failure { message: "can't read the block: {e}" } }
  loaded = block.read(text) catch mistake {
    fail Failure { message: "{file}, line {mistake.line}: {system.unquoted_line(mistake.message)}" }
  }

  outline = Outline.new(loaded.drawing.patches.size)
  App.new(Plan.new(Frozen.of(loaded), outline))
}

// Takes over the terminal, runs the view until it ends, and then puts the terminal back.
fn run_on_screen(edit app: App) -> ui.Ending {
  (ending, received) = terminal.full_screen(time_to_stop, screen => with ScreenIo = screen.io() {
    ui.run(edit app, (edit draft, edit provider) => with ui.View = edit provider {
      view.show(edit draft)
    })
  })

  // If a signal stopped the program, it exits by that signal once main has returned.
  if received is some(signal) { Signals.exit_with_signal(signal) }
  ending
}

fn main() -> u8 {
  options = cli.read<Options>("quilt") catch e { return cli.report(e) }
  var app = load(options.block) catch failure { return io.report(1, "quilt: {failure.message}") }
  ending = run_on_screen(edit app) catch e {
    return io.report(1, "quilt: can't use the terminal: {e}")
  }

  match ending {
    :quit => 0
    :interrupted => 130  // as a shell reports Ctrl-C
  }
}
