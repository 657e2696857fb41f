// What the screen shows, and what each key does.
import extra/term_ui as ui
import ./app { App }

pub fn show(edit app: App) {
  patches = app.block.drawing.patches
  ui.panel("Outline", () => {
    app.selected =
      ui.list("outline", patches.size, app.selected, row => { ui.label(patches[row].name) })
  })

  if ui.is_pressed(:char('q'), help: "quit") { ui.quit() }
  ui.key_help()
}
