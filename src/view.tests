// A Session runs the view with no terminal.

test "old words are shown beside their modern forms" {
  var session = ui.Session.new((40, 10))
  frame = session.render((edit provider) => with ui.View = edit provider { show(["kira"]) })
  expect frame.text().contains("kira → cira")
}
