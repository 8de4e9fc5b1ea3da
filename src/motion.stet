// What's in the air. A motion only changes the picture: the game has already moved on, so no key
// has to wait for one.
import ./grid { Offset }
import ./journey { Place }
import ./sheet { Sheet }

pub const tick = 30ms

pub data Flutter { beneath: Sheet, pieces: List<Sheet>, gust: Offset }
pub type Celebration = page_won | book_won
pub type Subject = paper(Flutter) | girl(from: Place) | confetti(Celebration)

pub type Motion {
  pub readonly subject: Subject,
  ticks: Size,
  elapsed: Size = 0,
  followed_by: Celebration? = none,
} where elapsed < ticks

pub fn of_paper(take flutter: Flutter) -> Motion { Motion { subject: :paper(flutter), ticks: 24 } }

// Returns none unless she has dropped or slid.
pub fn of_girl(from: Place, to: Place) -> Motion? {
  ticks = match (from, to) {
    (:above(_), :below(_) | :soaked(_) | :fallen(_)) => 16
    (:below(start), :below(end) | :soaked(end)) =>
      (end.column - start.column).abs() + (end.row - start.row).abs()
    (:below(start), :home) => start.column + 1
    else => return none
  }

  if ticks > 1 { Motion { subject: :girl(from), ticks } } else { none }
}

pub fn of_homecoming(from: Place, celebration: Celebration) -> Motion {
  slide = of_girl(from, :home) else return of_confetti(celebration)
  Motion { ..slide, followed_by: celebration }
}

fn of_confetti(celebration: Celebration) -> Motion {
  Motion { subject: :confetti(celebration), ticks: if celebration == :book_won { 90 } else { 36 } }
}

// From 0 at the start, toward 1.
pub fn Motion.progress(self) -> F64 { F64(@elapsed) / F64(@ticks) }

// Returns none once it's over.
pub fn Motion.advanced(self) -> Motion? {
  if @elapsed + 1 < @ticks { return Motion { ..self, elapsed: @elapsed + 1 } }
  of_confetti(try @followed_by)
}
