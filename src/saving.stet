// Loads the block and any steps that were saved for it, and saves the steps. No other module uses
// files.
import io
import system
import ./app { AfterSave, App }
import ./block
import ./outline { Outline }
import ./plan { Plan }
import ./saved_steps { Found, SavedSteps }
import ./steps_file { Problem }

pub data Failure { message: LogLine }

// The file holds steps that a save can't replace without asking.
type OtherSteps { contents: List<u8> }

pub fn load(block_path: Path, steps_path: Path) -> App {
  text = io.read_text(block_path) catch e { fail Failure { message: "can't read the block: {e}" } }
  loaded = Frozen.of(block.read(text)) catch mistake {
    message = "{block_path.display()}, line {mistake.line}: {mistake.message}"
    fail Failure { message: system.unquoted_line(message) }
  }

  saved = io.read(steps_path) catch e {
    if e.reason is not :missing { fail Failure { message: "can't read the saved steps: {e}" } }
    return App.new(Plan.new(loaded, Outline.new(loaded.drawing.patches.size)))
  }

  plan = steps_file.read(loaded, saved) catch problem {
    advice: LogLine = "Move it away, or name another file with --out"
    fail Failure { message: "can't use {steps_path.display()}: {problem.message}. {advice}" }
  }

  var app = App.new(plan)
  is_own = steps_file.write(app.plan).bytes == saved[..]
  app.saved = SavedSteps.of(saved, is_own)
  start = "Carrying on from {steps_path.display()}"
  app.notice = if is_own {
    :news("{start}.")
  } else {
    :warning("{start}, but it's for another block, or it or the block has been edited.")
  }

  app
}

// Returns whether it worked, and tells the quilter either way, or asks her if it may go ahead.
pub fn save(edit app: App, path: Path, after: AfterSave) -> Bool {
  contents = steps_file.write(app.plan).into_bytes()
  io.update(path, had => {
    // The file may have been changed or replaced since it was last seen.
    if had is some(found) and found != contents[..] and not app.saved.may_replace(found) {
      if not steps_file.is_steps(found) { fail Problem.not_steps }
      fail OtherSteps { contents: found }
    }

    contents
  }) catch e {
    match e {
      OtherSteps(other) => app.ask_to_replace(other.contents, after)
      Problem(problem) => app.warn("Not saved over {path.display()}: {problem.message}.")
      io.Error(reason) => app.warn("Not saved: {reason.unquoted()}.")
    }

    return false
  }

  app.saved = SavedSteps.of(contents, are_own: true)
  app.notice = :news("Saved the steps in {path.display()}.")
  true
}

pub fn is_safe_to_quit(app: App, path: Path) -> Bool {
  app.saved.is_safe_to_quit(app.plan, () => look_at(path))
}

fn look_at(path: Path) -> Found {
  contents = io.read(path) catch e {
    return if e.reason is :missing { :missing } else { :unreadable }
  }

  :holding(contents)
}
