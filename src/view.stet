// What the screen shows, and what each key does.
import extra/term_ui as ui
import extra/tui { Style }
import ./app { AfterSave, App }
import ./batches { PlacedBlock }
import ./layout { Layout, PieceId, Seam }
import ./picture { Focus }
import ./plan { Plan }
import ./top_picture { TopPicture }

const good = Style { color: :green }
const bad = Style { color: :red, bold: true }
const caution = Style { color: :yellow, bold: true }
const muted = Style { dim: true }

// Past this many levels the outline slides left, so that deep rows stay in view.
const levels_in_view = 6

table Shortcut | keys: Str | meaning: Str {
  cursor       | "↑ ↓"     | "move through the outline"
  fold         | "← →"     | "fold or unfold a unit"
  pick         | "Space"   | "pick a piece, or put it down"
  next         | "Tab"     | "go to the next piece that fits the picked one"
  join         | "Enter"   | "join the picked piece to this one"
  auto         | "a"       | "nest all the rest with straight seams"
  unpick       | "x"       | "unpick this seam"
  flip         | "p"       | "press this seam the other way, and keep it so (*)"
  release      | "P"       | "let the program choose this seam's pressing"
  undo         | "u"       | "undo"
  steps        | "v"       | "view the cutting list and sewing steps"
  top          | "w"       | "see the whole quilt top"
  save         | "s"       | "save the steps"
  quit         | "q"       | "quit"
}

pub fn show(edit app: App) {
  // A notice lasts until the next key.
  ui.intercept_keys(_ => {
    app.notice = none
    false
  })

  heading(app.plan)
  match app.screen {
    :steps(lines) => steps_screen(edit app, lines)
    :top(blocks, scroll) => top_screen(edit app, blocks, scroll)
    else => outline_screen(edit app)
  }

  if ui.is_pressed(:char('s')) { app.request = :save(:then_stay) }
  if ui.is_pressed(:char('q')) { app.request = :quit }

  if app.screen is :help { help_dialog(edit app) }
  if app.screen is :leaving { leaving_dialog(edit app) }
  if app.screen is :replacing(first_line, after) { replacing_dialog(edit app, first_line, after) }
}

fn steps_screen(edit app: App, lines: Frozen<List<Text>>) {
  ui.panel("Sewing steps", () => ui.scroll_list("steps", lines.size, at => {
    is_warning =
      lines[at].trim_start().starts_with("! ") or lines[at].trim_start().starts_with("✗ ")
    ui.text(lines[at], style: if is_warning { bad } else { Style {} })
  }))

  status_line(app, "↑ ↓ scroll  v back  s save  q quit")
  if ui.is_pressed(:char('v')) or ui.is_pressed(:escape) { app.screen = :outline }
}

fn top_screen(edit app: App, blocks: Frozen<List<PlacedBlock>>, scroll: (Int, Int)) {
  plan = app.plan
  block = plan.layout.block
  quilt = block.quilt else panic("there's no top without a quilt")
  size = quilt.finished_size(block.ruler.finished_size(block.drawing.bounds()))
  ui.panel("Whole top, {block.ruler.size_text(size)}", () => ui.with_size((columns, rows) => {
    top = TopPicture.new(plan, quilt, blocks, (columns, rows))
    most = (max(top.size().0 - columns, 0), max(top.size().1 - rows, 0))

    // The terminal may have grown since the last key.
    shown = (min(scroll.0, most.0), min(scroll.1, most.1))
    ui.canvas((edit frame) => top.draw(edit frame, shown))
    if scroll_keys(shown, most, rows) is some((column, row)) {
      app.screen = :top(blocks, (column.clamp(0, most.0), row.clamp(0, most.1)))
    }
  }))

  ui.label("1↑ is a block's batch, and where its top points. ✗ is a clash.")
  status_line(app, "↑ ↓ ← → PgUp PgDn Home End scroll  Esc back  s save  q quit")
  if ui.is_pressed(:char('w')) or ui.is_pressed(:escape) { app.screen = :outline }
}

// Returns where a key asks to scroll to, which may be past an edge.
fn scroll_keys(from: (Int, Int), most: (Int, Int), page: Int) -> (Int, Int)? {
  (column, row) = from
  if ui.is_pressed(:left) { return (column - 2, row) }
  if ui.is_pressed(:right) { return (column + 2, row) }
  if ui.is_pressed(:up) { return (column, row - 1) }
  if ui.is_pressed(:down) { return (column, row + 1) }
  if ui.is_pressed(:page_up) { return (column, row - page) }
  if ui.is_pressed(:page_down) { return (column, row + page) }
  if ui.is_pressed(:home) { return (0, 0) }
  if ui.is_pressed(:end) { return most }
  none
}

fn outline_screen(edit app: App) {
  ui.row(() => {
    ui.panel("Outline", width: :percent(42), () => outline_list(edit app))
    ui.panel(
      "Block",
      () => ui.canvas((edit frame) => picture.draw(edit frame, app.plan, focus(app))),
    )
  })

  ui.column(height: :fixed(2), () => details(app))
  more = if app.plan.layout.block.quilt is none {
    "s save  ? all keys"
  } else {
    "w top  s save  ? keys"
  }

  status_line(app, "Space pick  Enter join  a auto  p press  v steps  {more}  q quit")
  outline_keys(edit app)
}

fn outline_keys(edit app: App) {
  if ui.is_pressed(:left) { app.fold() }
  if ui.is_pressed(:right) { app.unfold() }
  if ui.is_pressed(:char(' ')) { app.toggle_pick() }
  if ui.is_pressed(:escape) { app.drop_pick() }
  if ui.is_pressed(:tab) { app.next_loose() }
  if ui.is_pressed(:enter) { app.join() }
  if ui.is_pressed(:char('a')) { app.nest_the_rest() }
  if ui.is_pressed(:char('x')) { app.unpick() }
  if ui.is_pressed(:char('p')) { app.flip_pressing() }
  if ui.is_pressed(:char('P')) { app.release_pressing() }
  if ui.is_pressed(:char('u')) { app.undo() }
  if ui.is_pressed(:char('v')) { app.open_steps() }
  if ui.is_pressed(:char('w')) { app.open_top() }
  if ui.is_pressed(:char('?')) { app.screen = :help }
}

fn heading(plan: Plan) {
  ui.row(gap: 2, () => {
    ui.label(plan.layout.block.name, style: Style { bold: true }, width: :fill)
    if plan.awkward_count() > 0 {
      ui.label("! {plan.awkward_count()} not straight", style: bad)
    }

    clashes = plan.top.clash_total()
    if clashes > 0 { ui.label("✗ {clashes} pressed the same way", style: bad) }
    if plan.layout.loose.size > 1 {
      ui.label("{plan.layout.loose.size} loose pieces")
      if not plan.stuck.is_empty() { ui.label("{plan.stuck.size} stuck", style: caution) }
    } else {
      ui.label("✓ all joined", style: good)
    }
  })
}

fn outline_list(edit app: App) {
  row = ui.list("outline", app.rows.size, app.cursor, at => outline_row(app, app.rows[at]))
  app.move_to(row)
}

fn outline_row(app: App, id: PieceId) {
  layout = app.plan.layout
  piece = layout.pieces[id]
  slide = max(layout.pieces[app.selected()].depth - levels_in_view, 0)
  indent = "  ".repeat(max(piece.depth - slide, 0))
  title = match piece.kind {
    :patch(patch) =>
      "· {layout.name_of(id)} {layout.block.fabrics[layout.block.fabric_of(patch)].name}"
    :sewn(_) => "{if app.is_folded(id) { "▸" } else { "▾" }} {layout.noun(id)} {layout.name_of(id)}"
  }

  ui.row(gap: 1, () => {
    ui.label("{indent}{title}", width: :fill)
    if app.picked == id {
      ui.label("picked", style: Style { color: :cyan, bold: true })
    } else if app.fits(id) {
      ui.label("fits", style: good)
    } else if app.plan.stuck.has(id) {
      ui.label("stuck", style: caution)
    }

    if piece.kind is :sewn(seam) {
      if app.plan.top.clash_count(id) > 0 { ui.label("✗", style: bad) }
      ui.label(
        "{if seam.chosen is none { "" } else { "*" }}{app.plan.direction(id)?.arrow else " "}"
      )
      if seam.edge is none { ui.label("!", style: bad) } else { ui.label("✓", style: good) }
    }
  })
}

// While a piece is picked, the picture shows the seam that Enter would sew.
fn focus(app: App) -> Focus {
  if app.picked is some(picked) {
    return Focus { piece: picked, partner: app.selected_loose() }
  }

  match app.plan.layout.pieces[app.selected()].kind {
    :patch(_) => Focus { piece: app.selected() }
    :sewn(seam) => Focus { piece: seam.first, partner: seam.second }
  }
}

fn details(app: App) {
  layout = app.plan.layout
  if app.picked is some(picked) { return join_preview(layout, picked, app.selected_loose()) }

  id = app.selected()
  (block, piece) = (layout.block, layout.pieces[id])
  cut_size = block.ruler.size_text(block.ruler.cut_size(piece.bounds))
  match piece.kind {
    :patch(patch) => {
      finished = block.ruler.size_text(block.ruler.finished_size(piece.bounds))
      ui.label("Patch {layout.name_of(id)}, in {block.fabrics[block.fabric_of(patch)].name}.")
      ui.label("Cut it {cut_size}, to finish at {finished}.")
    }
    :sewn(seam) => {
      seam_verdict(layout, seam, cut_size)
      pressing_verdict(app.plan, id)
    }
  }
}

fn pressing_verdict(plan: Plan, id: PieceId) {
  toward = plan.layout.name_of(plan.pressed_toward(id))
  press =
    "Press toward {toward}{if plan.layout.seam(id).chosen is none { "" } else { ", your choice" }}."
  clashes = plan.top.clash_count(id)
  meetings = plan.pressing().meetings.count(meeting => meeting.has(id))
  if clashes > 0 and plan.layout.block.quilt is not none {
    places = clashes.with_noun("place", "places")
    ui.label("✗ {press} It clashes in {places} in the quilt.", style: bad)
  } else if clashes > 0 {
    ui.label(
      "✗ {press} It meets {clashes.with_noun("seam", "seams")} pressed the same way.",
      style: bad,
    )
  } else if plan.top.junctions.any(junction => junction.has(id)) {
    ui.label("  {press} It lies opposite each seam it meets in the quilt.")
  } else if meetings > 0 {
    ui.label("  {press} It lies opposite the {meetings.with_noun("seam", "seams")} it meets.")
  } else {
    ui.label("  {press}")
  }
}

fn seam_verdict(layout: Layout, seam: Seam, cut_size: Str) {
  join = "{layout.name_of(seam.first)} to {layout.name_of(seam.second)}"
  if seam.edge is not none {
    ui.label("✓ {join}: one straight seam. Measures {cut_size}.", style: good)
  } else if seam.corners.is_empty() {
    ui.label("! {join}: not straight, as they don't share one complete edge.", style: bad)
  } else {
    corners = seam.corners.size.with_noun("inside corner", "inside corners")
    ui.label("! {join}: not straight, with {corners}.", style: bad)
  }
}

fn join_preview(layout: Layout, picked: PieceId, other: PieceId) {
  (name, other_name) = (layout.name_of(picked), layout.name_of(other))
  if other == picked {
    ui.label("Picked {name}. Go to a neighbor, or press Tab for one that fits.")
  } else if not layout.are_touching(picked, other) {
    ui.label("{name} doesn't touch {other_name}.")
  } else if layout.shared_edge(picked, other) is not none {
    ui.label("✓ Enter joins {name} to {other_name} with one straight seam.", style: good)
  } else {
    ui.label("! {name} and {other_name} don't share one complete edge.", style: bad)
  }
}

fn status_line(app: App, keys: Str) {
  match app.notice {
    some(:news(message)) => ui.text(message, style: Style { bold: true })
    some(:warning(message)) => ui.text(message, style: caution)
    none => ui.label(keys, style: muted)
  }
}

fn help_dialog(edit app: App) {
  ui.dialog("help", "Keys", width: :fixed(64), () => {
    for shortcut in Shortcut.all { ui.label(" {shortcut.keys.pad_end(7)}{shortcut.meaning}") }
    ui.label(" Esc closes this.", style: muted)
    if ui.is_pressed(:escape) or ui.is_pressed(:char('?')) or ui.is_pressed(:char('q')) {
      app.screen = :outline
    }
  })
}

fn leaving_dialog(edit app: App) {
  ui.dialog("leaving", "Save the steps before you quit?", () => {
    if ui.is_pressed(:char('y'), help: "save") { app.request = :save(:then_quit) }
    if ui.is_pressed(:char('n'), help: "don't save") { ui.quit() }
    if ui.is_pressed(:escape, help: "go back") { app.screen = :outline }
    ui.key_help()
  })
}

// The key to agree isn't y, so that a double press in the dialog before this can't answer it.
fn replacing_dialog(edit app: App, first_line: Str, after: AfterSave) {
  ui.dialog("replacing", "Replace what's in the steps file?", width: :fixed(64), () => {
    ui.text("It's from another block or window, or it or the block has been edited. It begins:")
    ui.label("  {first_line}", style: caution)
    ui.text("To keep it, go back, move that file away, and save again.")
    if ui.is_pressed(:char('r'), help: "replace it") { app.agree_to_replace(after) }
    if ui.is_pressed(:escape, help: "go back") {
      app.screen = :outline
      app.warn("Not saved.")
    }

    ui.key_help()
  })
}
