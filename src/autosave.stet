// Saves the game as it's played. That's a task of its own, so that no key waits for the disk.
import tasks
import ./app { App }
import ./shelf { OpenBook }

// The least time from the start of one save to the start of the next.
const interval = 200ms

// How long Ctrl-Z waits for a stalled disk, before it suspends the game anyway.
const time_to_catch_up = 5s

const changed = tasks.Notify.new()
pub const warning_changed = tasks.Notify.new()

// What the view and the saving task tell each other.
pub shared port Autosave = Outbox {
  open,
  close,
  is_open,
  offer,
  has_offer,
  begin_save,
  end_save,
  should_warn,
  is_behind,
}

default Autosave = Outbox {}

pub type Outbox {
  has_saver: Bool = false,  // With no book there's never one, and so nothing to wait for.
  offered: App? = none,
  is_saving: Bool = false,
  is_warning: Bool = false,  // from a failed save until one succeeds
}

pub fn Outbox.open(edit self) { @has_saver = true }

pub fn Outbox.close(edit self) {
  @has_saver = false
  changed.wake_all()
}

pub fn Outbox.is_open(self) -> Bool { @has_saver }

pub fn Outbox.offer(edit self, take game: App) {
  @offered = game
  changed.wake_all()
}

pub fn Outbox.has_offer(self) -> Bool { @offered is not none }

pub fn Outbox.begin_save(edit self) -> App? {
  @is_saving = true
  @offered.take()
}

pub fn Outbox.end_save(edit self, is_saved: Bool) {
  was_warning = @is_warning
  @is_warning = not is_saved
  if @is_warning != was_warning { warning_changed.wake_all() }
  @is_saving = false
  changed.wake_all()
}

pub fn Outbox.should_warn(self) -> Bool { @is_warning }

pub fn Outbox.is_behind(self) -> Bool { @has_saver and (@has_offer() or @is_saving) }

// Waits until saving this game has been tried, unless the disk is stuck.
pub fn catch_up(game: App) {
  Autosave.offer(game)
  _ = changed.wait_until(time_to_catch_up, () => not Autosave.is_behind())
}

// Saves the games that `play` offers. Once it has returned, a save that's under way is finished,
// but no other is begun, so the caller has to make the last one.
pub fn during<R: Owned>(edit book: OpenBook, play: concurrent fn() -> R) -> R {
  Autosave.open()
  (_, outcome) = tasks.all(
    () => save_offers(edit book),
    () => {
      outcome = play()
      Autosave.close()  // This is what ends `save_offers`.
      outcome
    },
  )

  outcome
}

// Saves the latest game that's offered, until the outbox is closed or this task is canceled.
fn save_offers(edit book: OpenBook) {
  while changed.wait_until(() => Autosave.has_offer() or not Autosave.is_open()) {
    if not Autosave.is_open() or tasks.is_canceled() { return }
    game = Autosave.begin_save() else panic("only this task takes an offer")
    _ = tasks.all(
      () => Autosave.end_save(try_to_save(edit book, game)),
      () => changed.wait_until(interval, () => not Autosave.is_open()),
    )
  }
}

// Why a save failed is only reported for the last try, once the terminal is put back.
fn try_to_save(edit book: OpenBook, game: App) -> Bool {
  book.save(game) catch _ { return false }
  true
}
