fn render(edit session: ui.Session, edit game: App) -> Frame {
  session.render((edit provider) => with ui.View = edit provider { show(edit game) })
}

// Returns the text on the screen after these keys are typed.
fn screen_after(typed: Str) -> Text {
  var game = App.new(), session = ui.Session.new((80, 24))
  session.send_keys(typed)
  render(edit session, edit game).text()
}

test "the screen names the page and counts the snips" {
  expect screen_after("").contains("The Pond")
  expect screen_after(" dddd ").contains("Snips 2")
}

test "a screen of any size shows the girl, or else asks for more room" (width: u8, height: u8) {
  var game = App.new(), session = ui.Session.new((Int(width), Int(height)))
  text = render(edit session, edit game).text()
  expect text.contains("♀") == (width >= 80 and height >= 24)
  if width >= 30 and height >= 1 { expect text.contains("♀") != text.contains("enlarge") }
}
