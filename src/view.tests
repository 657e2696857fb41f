import ./block

test "the outline starts with every patch loose" {
  var app = App.new(block.read("AB\nBA")), session = ui.Session.new((80, 24))
  frame = session.render((edit provider) => with ui.View = edit provider { show(edit app) })
  expect ["A1", "B1", "B2", "A2"].all(name => frame.text().contains(name))
  expect frame.text().contains("B1  fabric B, cut 2 1/2 × 2 1/2 in")
}
