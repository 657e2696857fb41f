// The state of the interface, and what the quilter can do to it. There are no ports here.
import ./batches { Batches, PlacedBlock }
import ./layout { PieceId }
import ./nesting
import ./outline { Outline, Side }
import ./plan { Plan }
import ./saved_steps { SavedSteps }
import ./sheet

pub type Notice = news(Text) | warning(Text)

pub type Screen =
  | outline
  | help
  | steps(Frozen<List<Text>>)
  | top(blocks: Frozen<List<PlacedBlock>>, scroll: (Int, Int))
  | leaving
  | replacing(first_line: Text, AfterSave)

// What the view asks for when a key needs the steps file, which it can't reach itself.
pub type Request = save(AfterSave) | quit

pub type AfterSave = then_stay | then_quit

type Earlier { outline: Frozen<Outline>, selected: PieceId }

pub type App {
  pub readonly plan: Frozen<Plan>,
  // The pieces that the outline shows, and which of those rows the cursor is on.
  pub readonly rows: List<PieceId> = [],
  pub readonly cursor: Size = 0,
  // The loose piece that's waiting to be joined to another.
  pub readonly picked: PieceId? = none,
  pub screen: Screen = :outline,
  pub notice: Notice? = none,
  pub request: Request? = none,
  pub saved: SavedSteps = SavedSteps.no_file(),
  folded: Set<Size> = Set(),
  history: List<Earlier> = [],
}

pub fn App.new(take plan: Plan) -> App {
  var app = App { plan: Frozen.of(plan) }
  app.show(0)
  app
}

pub fn App.selected(self) -> PieceId { @rows[@cursor] }

// The loose piece that the cursor is on, or inside.
pub fn App.selected_loose(self) -> PieceId {
  @plan.layout.loose[@plan.layout.place_of(@selected()).loose]
}

pub fn App.move_to(edit self, row: Size) {
  require row < @rows.size

  @cursor = row
}

// A PieceId changes with the outline, so a fold is stored by the first patch of the unit's second
// part, which no other unit shares.
fn App.fold_key(self, id: PieceId) -> Size? {
  :sewn(seam) = @plan.layout.pieces[id].kind else return none
  @plan.layout.patches(seam.second)[0]
}

pub fn App.is_folded(self, id: PieceId) -> Bool { @fold_key(id) is some(key) and @folded.has(key) }

// Lists the rows again, with the cursor on this piece, or on the folded unit that hides it.
fn App.show(edit self, selected: PieceId) {
  @rows.clear()
  var hidden_end = 0
  for id in 0..@plan.layout.pieces.size {
    if @plan.layout.pieces[id].start < hidden_end { continue }
    if id <= selected { @cursor = @rows.size }
    if @is_folded(id) { hidden_end = @plan.layout.pieces[id].end }
    @rows.push(id)
  }
}

// Folds the selected unit. If there's nothing to fold, goes out to the unit that holds it.
pub fn App.fold(edit self) {
  id = @selected()
  if @fold_key(id) is some(key) and not @folded.has(key) {
    @folded.add(key)
    @show(id)
  } else if @plan.layout.pieces[id].parent is some(parent) {
    @show(parent)
  }
}

pub fn App.unfold(edit self) {
  key = @fold_key(@selected()) else return
  _ = @folded.swap_remove(key)
  @show(@selected())
}

fn App.set_outline(edit self, take outline: Outline) {
  @plan = Frozen.of(Plan.new(@plan.layout.block, outline))
  @picked = none
}

// Every edit comes through here, so that it can be undone. Follow it with `show`.
fn App.change(edit self, take outline: Outline) {
  @history.push(Earlier { outline: Frozen.of(@plan.outline), selected: @selected() })
  @set_outline(outline)
}

pub fn App.undo(edit self) {
  earlier = @history.pop() else return @warn("There's nothing to undo.")
  @set_outline(earlier.outline)
  @show(earlier.selected)
}

pub fn App.warn(edit self, message: Str) { @notice = :warning(message) }

pub fn App.toggle_pick(edit self) {
  @picked = if @picked == @selected_loose() { none } else { @selected_loose() }
}

pub fn App.drop_pick(edit self) { @picked = none }

// Whether this is a loose piece that would join the picked one by a straight seam.
pub fn App.fits(self, id: PieceId) -> Bool {
  @picked is some(picked)
    and @plan.layout.pieces[id].parent is none
    and @plan.layout.are_touching(id, picked)
    and @plan.layout.shared_edge(picked, id) is not none
}

// Goes to the next loose piece, or with one picked, to the next that fits it.
pub fn App.next_loose(edit self) {
  loose = @plan.layout.loose
  current = @plan.layout.place_of(@selected()).loose
  for step in 1..=loose.size {
    id = loose[(current + step) % loose.size]
    if @picked is none or @fits(id) { return @show(id) }
  }

  @warn("No loose piece shares a complete edge with the picked one.")
}

pub fn App.join(edit self) {
  picked = @picked else return @warn("Pick a piece with Space first, then go to its neighbor.")
  other = @selected_loose()
  layout = @plan.layout
  if other == picked { return @warn("Go to another piece to join it to this one.") }
  if not layout.are_touching(picked, other) {
    return @warn("{layout.name_of(picked)} and {layout.name_of(other)} don't touch.")
  }

  was_stuck = @plan.stuck.has(picked) or @plan.stuck.has(other)
  earlier = layout.place_of(min(picked, other)).loose
  var outline = @plan.outline
  outline.join(earlier, layout.place_of(max(picked, other)).loose)
  @change(outline)

  id = @plan.layout.loose[earlier]
  if @fold_key(id) is some(key) { _ = @folded.swap_remove(key) }
  @show(id)
  if @plan.layout.seam(id).edge is none {
    @warn("That join isn't straight. Press u to undo it.")
  } else if @plan.stuck.has(id) and not was_stuck {
    @warn("That join is straight, but it forces an inside corner later. Press u to undo.")
  }
}

pub fn App.nest_the_rest(edit self) {
  if @plan.layout.loose.size == 1 { return @warn("Everything is joined already.") }
  outline = nesting.nest_the_rest(@plan.layout, @plan.outline)
  if outline.loose.size < @plan.outline.loose.size {
    @change(outline)
    @show(0)
  }

  if not @plan.stuck.is_empty() {
    @warn("The stuck pieces need an inside corner or a partial seam. Join them by hand.")
  }
}

// The selected unit, or for a patch, the unit that it's first sewn into.
pub fn App.selected_seam(self) -> PieceId? {
  piece = @plan.layout.pieces[@selected()]
  if piece.kind is :sewn(_) { @selected() } else { piece.parent }
}

pub fn App.unpick(edit self) {
  id = @selected_seam() else return @warn("That patch isn't sewn to anything.")
  patch = @plan.layout.patches(id)[0]
  place = @plan.layout.place_of(id)
  var outline = @plan.outline
  outline.unpick(place)
  @change(outline)
  @show(@plan.layout.loose[@plan.layout.place_of(@plan.layout.piece_of(patch)).loose])
  if not place.path.is_empty() {
    later = place.path.size.with_noun("later seam", "later seams")
    @notice = :news("Unpicked it, and {later} that held it. Press u to undo.")
  }
}

// Presses the selected seam the other way, and keeps it so.
pub fn App.flip_pressing(edit self) {
  id = @selected_seam() else return @warn("That patch has no seam to press yet.")
  @press(id, @plan.pressing().side(id).other())
}

pub fn App.release_pressing(edit self) {
  id = @selected_seam() else return @warn("That patch has no seam to press yet.")
  if @plan.layout.seam(id).chosen is none {
    return @warn("You haven't pressed that seam yourself.")
  }

  @press(id, none)
}

fn App.press(edit self, id: PieceId, side: Side?) {
  var outline = @plan.outline
  outline.press(@plan.layout.place_of(id), side)
  @change(outline)
  @show(id)
}

pub fn App.open_steps(edit self) { @screen = :steps(Frozen.of(sheet.lines(@plan))) }

pub fn App.open_top(edit self) {
  if @plan.layout.block.quilt is none {
    return @warn("To see the whole top, add a line such as quilt: 3 x 4 to the block's file.")
  }

  @screen = :top(Frozen.of(Batches.new(@plan).placed), (0, 0))
}

pub fn App.ask_to_replace(edit self, take contents: List<u8>, after: AfterSave) {
  @screen = :replacing(contents.cut('\n').0.trim().utf8_lossy(), after)
  @saved.ask_about(contents)
}

pub fn App.agree_to_replace(edit self, after: AfterSave) {
  @saved.agree()
  @screen = :outline
  @request = :save(after)
}
