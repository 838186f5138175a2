// A Session runs the view with no terminal.

test "the screen lists the lands and their laws" {
  var session = ui.Session.new((80, 24))
  frame = session.render((edit provider) => with ui.View = edit provider { show() })
  expect frame.text().contains("Khard: oldest of the royal house")
}
