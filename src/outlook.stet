// How the journey stands, and what to tell the player about it.
import ./crossing
import ./grid { Spot }
import ./journey { Journey }
import ./paper { Ground }

pub type Mood = calm | good | bad
pub data Message { mood: Mood, text: Text }

// The spots on the far edge from which she could drop and get home, as the offcuts lie now.
pub fn good_drops(journey: Journey) -> List<Spot> {
  leading_home(journey).keys().filter(spot => spot.is_on_far_edge())
}

fn leading_home(journey: Journey) -> Set<Spot> {
  crossing.spots_leading_home(journey.offcuts, journey.page.home_row)
}

pub fn message(journey: Journey, is_book_finished: Bool) -> Message {
  match journey.place {
    :above(spot) if spot.is_on_far_edge() and leading_home(journey).has(spot) =>
      say(:good, "There's a way home from right here. Step off the edge!")
    :gate | :above(_) if not good_drops(journey).is_empty() =>
      say(:good, "The offcuts make a way home. Leave the forest by a green arrow.")
    :above(spot) if spot.is_on_far_edge() =>
      say(:bad, warning(crossing.ground_at(journey.offcuts, spot)))
    :gate | :above(_) => say(:calm, journey.page.advice)
    :below(spot) if leading_home(journey).has(spot) =>
      say(:good, "She's down. Now walk her home across the offcuts.")
    :below(_) => say(:bad, "There's no way home from here. Press u to go back to the forest.")
    :soaked(_) => say(:bad, "Splash! A paper girl can't swim. Press u to take that back.")
    :fallen(_) =>
      say(:bad, "There's no ground here, and she drifts away. Press u to take that back.")
    :home if is_book_finished =>
      say(:good, "{verdict(journey)} She has come home from every page. The End.")
    :home =>
      say(:good, "Home in {journey.snips} snips! {verdict(journey)} Press n to turn the page.")
  }
}

fn say(mood: Mood, text: Str) -> Message { Message { mood, text } }

table warning(below: Ground?) -> Str {
  none         => "One more step right and she drops, but there's no ground below her."
  some(:water) => "One more step right and she drops, but there's water below her."
  some(_)      => "One more step right and she drops, but that ground doesn't lead home yet."
}

fn verdict(journey: Journey) -> Text {
  par = journey.page.par
  if journey.snips < par {
    "That beats par."
  } else if journey.snips == par {
    "That's par."
  } else {
    "It can be done in {par}."
  }
}
