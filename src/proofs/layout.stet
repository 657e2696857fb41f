// What's true of a layout while it's being built, and why its lookups are right.
part of layout

spec fn Draft.is_in_step(self) -> Bool {
  @units.size == @pieces.size and @rects.size == @patch_order.size
}

spec fn Draft.is_finished(self, id: Int, drawn: [Patch]) -> Bool {
  0 <= id < @pieces.size
    and id < @units.size
    and stands_for(@pieces[id], @units[id], @units)
    and is_as_drawn(@pieces[id], @units[id], drawn)
    and spans(@pieces[id], @patch_order, patches_in(@units[id]))
    and spans(@pieces[id], @rects, rects_in(@units[id], drawn))
}

spec fn Draft.extends(self, earlier: Draft) -> Bool {
  earlier.pieces.is_prefix_of(@pieces)
    and earlier.units.is_prefix_of(@units)
    and earlier.patch_order.is_prefix_of(@patch_order)
    and earlier.rects.is_prefix_of(@rects)
}
