// Saves the game as it's played. That's a task of its own, so that no key waits for the disk.
import tasks
import ./app { App }
import ./shelf { OpenBook }

// The least time from the start of one save to the start of the next.
const interval = 200ms

const changed = tasks.Notify.new()
pub const warning_changed = tasks.Notify.new()

// What the view and the saving task tell each other.
pub shared port Autosave = Outbox {
  offer,
  close,
  is_closed,
  has_offer,
  begin_save,
  end_save,
  has_failed,
  is_behind,
}

default Autosave = Outbox {}

pub type Outbox {
  offered: App? = none,
  is_saving: Bool = false,
  did_last_save_fail: Bool = false,
  is_over: Bool = false,
}

pub fn Outbox.offer(edit self, take game: App) {
  @offered = game
  changed.wake_all()
}

pub fn Outbox.close(edit self) {
  @is_over = true
  changed.wake_all()
}

pub fn Outbox.is_closed(self) -> Bool { @is_over }

pub fn Outbox.has_offer(self) -> Bool { @offered is not none }

pub fn Outbox.begin_save(edit self) -> App? {
  @is_saving = true
  @offered.take()
}

pub fn Outbox.end_save(edit self, is_saved: Bool) {
  if @did_last_save_fail == is_saved { warning_changed.wake_all() }
  @did_last_save_fail = not is_saved
  @is_saving = false
  changed.wake_all()
}

pub fn Outbox.has_failed(self) -> Bool { @did_last_save_fail }

pub fn Outbox.is_behind(self) -> Bool { not @is_over and (@has_offer() or @is_saving) }

// Waits until saving this game has been tried, unless the disk is stuck.
pub fn catch_up(game: App) {
  Autosave.offer(game)
  _ = changed.wait_until(5s, () => not Autosave.is_behind())
}

// Saves the latest game that's offered, until the outbox is closed or this task is canceled.
pub fn run(edit book: OpenBook) {
  while changed.wait_until(() => Autosave.has_offer() or Autosave.is_closed()) {
    if Autosave.is_closed() or tasks.is_canceled() { return }
    game = Autosave.begin_save() else panic("only this task takes an offer")
    _ = tasks.all(
      () => Autosave.end_save(try_to_save(edit book, game)),
      () => changed.wait_until(interval, () => Autosave.is_closed()),
    )
  }
}

// Why a save failed is only reported for the last try, once the terminal is put back.
fn try_to_save(edit book: OpenBook, game: App) -> Bool {
  book.save(game) catch _ { return false }
  true
}
