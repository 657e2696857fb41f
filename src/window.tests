// The program in a window that tests can type into, and its two files on a fake disk.
import system { FakeDisk }
import extra/term_ui as ui
import ./app { App }
import ./main
import ./samples { piece_named }
import ./saving

with Fs, Disk, FileInfo, FileControl = FakeDisk.new()

// The text may have a ; for each line break.
pub fn write_block(text: Str) { Fs.write_file("block.txt", text.replace(";", "\n")) }

pub fn write_steps(text: Str) { Fs.write_file("block.steps.txt", text) }

// The steps file's text, if there is one.
pub fn steps_on_disk() -> Text? { (try Fs.files.get("block.steps.txt")).utf8_lossy() }

pub fn saved_text() -> Text { steps_on_disk() else panic("no steps are saved") }

// Loads the block with any steps that are saved, as the program does when it starts.
pub fn load_block(text: Str) -> App {
  write_block(text)
  saving.load("block.txt", "block.steps.txt")
}

pub data Window { app: App, session: ui.Session }

pub fn Window.of(take app: App, size: (Int, Int) = (80, 24)) -> Window {
  Window { app, session: ui.Session.new(size) }
}

pub fn Window.open(text: Str, size: (Int, Int) = (80, 24)) -> Window {
  Window.of(load_block(text), size)
}

// Returns the text on the screen after these keys.
pub fn Window.press(edit self, keys: Str) -> Text {
  @session.send_keys(keys)
  frame = @session.render((edit provider) => with ui.View = edit provider {
    main.show(edit @app, "block.steps.txt")
  })

  frame.text()
}

// Moves the cursor to the named piece, and presses the keys there.
pub fn Window.press_on(edit self, name: Str, keys: Str) -> Text {
  @app.move_to(piece_named(@app.plan.layout, name))
  @press(keys)
}
