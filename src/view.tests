import ./solutions

fn render(edit session: ui.Session, edit game: App) -> Frame {
  session.render((edit provider) => with ui.View = edit provider { show(edit game) })
}

// Returns the text on the screen after these keys are typed.
fn screen_after(typed: Str) -> Text {
  var game = App.new(), session = ui.Session.new((80, 24))
  session.send_keys(typed)
  render(edit session, edit game).text()
}

test "the screen names the page and counts the snips" {
  expect screen_after("").contains("The Pond")
  expect screen_after(" dddd ").contains("Snips 2")
}

test "a screen of any size shows the girl, or else asks for more room" (width: u8, height: u8) {
  var game = App.new(), session = ui.Session.new((Int(width), Int(height)))
  text = render(edit session, edit game).text()
  expect text.contains("♀") == (width >= 80 and height >= 24)
  if width >= 30 and height >= 1 { expect text.contains("♀") != text.contains("enlarge") }
}

test "the draft is shown for this snip and those after it" {
  expect screen_after("nnnn").contains("Draft calm  then →→  then ←←")
  expect screen_after("nnnn ").contains("Draft →→  then ←←  then calm")
}

test "cutting through the pond brings a warning, and then strands her" {
  to_the_edge = " dddd".repeat(6)
  expect screen_after(to_the_edge).contains("doesn't lead home yet")
  expect not screen_after(to_the_edge).contains("►")
  expect screen_after(to_the_edge + "d").contains("no way home")
}

test "going round the pond opens a way home, and par earns a star" {
  out = "2f dddwd1 dddd dddd2 ddd1 dddd2f ddd "
  expect screen_after(out).contains("by a green arrow") and screen_after(out).count("►") == 1
  expect screen_after(out + "ddd").contains("by a green arrow")
  expect screen_after(out + "ddds").contains("Step off the edge!")
  expect screen_after(out + "dddd").contains("drifts away")

  ending = screen_after(solutions.all[0])
  expect ending.contains("Home in 7 snips! That's par.") and ending.contains("★ ○")
}

test "the key that closes the help does nothing else" {
  expect screen_after("?").contains("Cut a way out")
  expect screen_after(each("? ", "?x", "??")) == screen_after("")
}
