// What the screen shows, and what each key does.
import extra/term_ui as ui
import ./app { App }
import ./block { Block }

pub fn show(edit app: App) {
  count = app.block.drawing.patches.size
  ui.panel("Outline", () => {
    app.selected = ui.list("outline", count, app.selected, row => patch_row(app.block, row))
  })

  if ui.is_pressed(:char('q'), help: "quit") { ui.quit() }
  ui.key_help()
}

fn patch_row(block: Block, index: Size) {
  patch = block.drawing.patches[index]
  size = block.ruler.size_text(block.ruler.cut_size(patch.rect))
  ui.label("{patch.name}  {block.fabrics[block.fabric_of(index)].name}, cut {size}")
}
