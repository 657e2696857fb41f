// Loads the block and any steps that were saved for it, and saves the steps. No other module uses
// files.
import io
import system
import ./app { App }
import ./block
import ./outline { Outline }
import ./plan { Plan }
import ./steps_file { Problem }

pub data Failure { message: LogLine }

pub fn load(block_path: Path, steps_path: Path) -> App {
  text = io.read_text(block_path) catch e { fail Failure { message: "can't read the block: {e}" } }
  loaded = Frozen.of(block.read(text)) catch mistake {
    message = "{block_path.display()}, line {mistake.line}: {mistake.message}"
    fail Failure { message: system.unquoted_line(message) }
  }

  saved = io.read(steps_path) catch e {
    if e.reason is not :missing { fail Failure { message: "can't read the saved steps: {e}" } }
    return App.new(Plan.new(loaded, Outline.new(loaded.drawing.patches.size)))
  }

  plan = steps_file.read(loaded, saved) catch problem {
    advice: LogLine = "Move it away, or name another file with --out"
    fail Failure { message: "can't use {steps_path.display()}: {problem.message}. {advice}" }
  }

  var app = App.new(plan)
  app.saved = Frozen.of(saved)
  app.notice = :news("Carrying on from {steps_path.display()}.")
  app
}

// Returns whether it worked, and tells the quilter either way.
pub fn save(edit app: App, path: Path) -> Bool {
  contents = steps_file.write(app.plan).into_bytes()
  io.update(path, had => {
    // Something else may have taken the name since the program started.
    if had is some(old_contents) and not steps_file.is_steps(old_contents) {
      fail Problem.not_steps
    }

    contents
  }) catch e {
    app.notice = :warning(match e {
      Problem(problem) => "Not saved over {path.display()}: {problem.message}."
      io.Error(reason) => "Not saved: {reason.unquoted()}."
    })

    return false
  }

  app.saved = Frozen.of(contents)
  app.notice = :news("Saved the steps in {path.display()}.")
  true
}
