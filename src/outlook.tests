import ./pages { Page }
import ./scissors { Scissors }
import ./sheet { Sheet }

test "at the far edge she's told what's below her, and it turns out to be so" {
  (picture, mood, before, after) = each(
    ("F".repeat(24), Mood.good, "a way home from right here", "walk her home"),
    ("FF", Mood.bad, "doesn't lead home yet", "no way home"),
    ("~F", Mood.bad, "water below her", "Splash!"),
    (".F", Mood.bad, "no ground below her", "drifts away"),
  )
  var journey = Journey.new(Page {
    ..pages.all[0],
    forest: Sheet.from_picture(picture),
    gate_row: 0,
    home_row: 0,
  })

  for _ in 0..grid.width {
    _ = journey.snip(Scissors { shape: :strip })
    journey.walk(:right)
  }

  expect message(journey, false).text.contains(before) and message(journey, false).mood == mood
  journey.walk(:right)
  expect message(journey, false).text.contains(after) and message(journey, false).mood == mood
}
