import extra/tui

fn render(edit session: ui.Session, edit game: App) -> tui.Frame {
  session.render((edit provider) => with ui.View = edit provider { show(edit game) })
}

// Returns the text on the screen after these keys are typed.
fn screen_after(typed: Str) -> Text {
  var game = App.new(), session = ui.Session.new((80, 24))
  session.send_keys(typed)
  render(edit session, edit game).text()
}

test "the screen names the page and counts the snips" {
  expect screen_after("").contains("The Pond")
  expect screen_after(" dddd ").contains("Snips 2")
}
