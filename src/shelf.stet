// Where books are kept: finding one, keeping other games out of it, and replacing it whole.
import file_details
import io
import settings
import ./app { App }
import ./book { Flaw }
import ./ownership { Fingerprint, Ownership, Sighting, fingerprint }

pub type Reason =
  | no_home
  | in_use
  | flawed(Flaw)
  | unreadable(io.Error)
  | uncreatable(io.Error)
  | unlockable(io.Error)

pub data Refusal { name: Text, reason: Reason }

pub Refusal is Shown {
  fn text(self) -> LogLine { "can't open the book {@name}: {explain(@reason)}" }
}

fn explain(reason: Reason) -> LogLine {
  match reason {
    :no_home => "it has no home, since neither XDG_STATE_HOME nor HOME is set"
    :in_use => "it's open in another game"
    :flawed(:not_a_book) => "it isn't a book"
    :flawed(:damaged) => "it's damaged"
    :unreadable(e) => "it can't be read ({e.reason})"
    :uncreatable(e) => "it can't be created ({e.reason})"
    :unlockable(e) => "its lock can't be created ({e.reason})"
  }
}

fn refusal(path: Path, take reason: Reason) -> Refusal { Refusal { name: path.display(), reason } }

// How long a save waits for another game's, which can only happen if the lock was deleted.
const time_to_take_turns = 5s

// No other game can open the book until this is dropped, or the program ends.
pub type OpenBook {
  path: Path,  // where its name led when it was opened
  lock: io.Lock,
  known: Ownership = Ownership.new(),
}

pub fn usual_path() -> Path {
  folder = usual_folder()
    else fail Refusal { name: "~/.local/state/offcut-country/book", reason: :no_home }
  path: Path = "{folder}/book"
  io.make_folders(folder) catch e { fail refusal(path, :uncreatable(e)) }
  path
}

fn usual_folder() -> Path? {
  settings.path("XDG_STATE_HOME/offcut-country")
    else settings.path("HOME/.local/state/offcut-country")
}

pub fn open(path: Path) -> (OpenBook, App) {
  // Opening writes no book but one that it has locked, and has found missing or empty.
  claim before OpenBook.save(_, _) { io.lock returned _ and last contents_of returned none }
  claim never uses files except [files.read, io.lock, OpenBook.save]
  claim if succeeds { io.lock returned _ }

  // This first look keeps a lock from being left beside a file that's none of ours.
  _ = contents_of(path)
  (real_path, lock) = find_and_lock(path)
  var opened = OpenBook { path: real_path, lock }
  if contents_of(real_path) is some(saved) {
    game = book.decode(saved) catch flaw { fail refusal(path, :flawed(flaw)) }
    opened.known.note_saved(fingerprint(saved))
    return (opened, game)
  }

  opened.save(App.new()) catch e { fail refusal(path, :uncreatable(e)) }
  (opened, App.new())
}

// Returns none if the file is missing or empty. Of a file that isn't a book, which might be huge,
// it reads only the start.
fn contents_of(path: Path) -> List<u8>? {
  {
    file = file_details.open_regular_file(path)
    if file.read_exact(0, 1) is none { return none }
    if file.read_exact(0, book.first_line.size) != book.first_line.bytes {
      fail refusal(path, :flawed(:not_a_book))
    }

    file.read_all()
  } catch io.Error(e) {
    if e.reason == :missing { return none }
    fail refusal(path, :unreadable(e))
  }
}

// A save replaces the book's file, so the lock is on another. It's beside the real book, so that a
// link leads to the same lock. That file is never removed, and means nothing unless it's locked.
fn find_and_lock(path: Path) -> (Path, io.Lock) {
  {
    real_path = follow_links(path)
    (real_path, io.lock("{real_path}.offcut-lock", 0s))
  } catch e {
    fail refusal(path, if e.reason == :busy { :in_use } else { :unlockable(e) })
  }
}

// Follows the links to a file and to its folders. Unlike `io.real_path`, this leaves a relative
// path relative, so it still works if the working folder is renamed.
fn follow_links(path: Path) -> Path fails io.Error {
  file = file_details.resolve_link(path)
  (some(folder), some(name)) = (file.parent(), file.name()) else return file

  // Some links, such as those in /proc, can only be followed by the system.
  real_folder = follow_links(folder) catch io.Error { reason: :denied, .. } { return file }
  if real_folder.display() == folder.display() { return file }
  real_file: Path = "{real_folder}/{name}"
  real_file.any_links()
}

// Whatever happens, the file has either this game or what it had before. Fails with `:changed` if
// there's play to save, and the file is neither empty nor this game's own.
pub fn OpenBook.save(edit self, game: App) {
  claim never uses files except [files.read, io.update]
  claim if succeeds { io.update never failed }

  saved = book.encode(game)
  latest = fingerprint(saved)
  if @known.has_safely_saved(latest) and not @is_known_to_be_vacant() { return }
  @replace_own_book(saved, latest) catch e {
    @known.note_failure()
    fail e
  }

  @known.note_saved(latest)
}

// A book that can't even be looked for is taken to be there still.
fn OpenBook.is_known_to_be_vacant(self) -> Bool {
  seen = glance_at(@path) catch _ { return false }
  @known.judge(seen) == :vacant
}

fn OpenBook.replace_own_book(edit self, saved: List<u8>, version: Fingerprint) {
  // What's plainly another file isn't read, since it might be huge, or a pipe.
  if @known.judge(glance_at(@path)) == :foreign { fail io.error(@path, :changed) }
  io.update(@path, wait: time_to_take_turns, contents => {
    seen: Sighting = if contents is some(found) { :contents(fingerprint(found)) } else { :missing }
    if @known.judge(seen) is not (:vacant | :own) { fail io.error(@path, :changed) }
    @known.note_writing(version)
    saved
  }) catch e {
    @known.note_what_was_left(@look_closely()) catch _ {}  // `e` is the failure to report.
    fail e
  }
}

// Looks at a file without reading it.
fn glance_at(path: Path) -> Sighting {
  stat = io.stat(path) else return :missing
  if stat.kind == :file { :unread(stat.size) } else { :not_a_file }
}

// Reads the file, unless its size is enough to judge it by.
fn OpenBook.look_closely(self) -> Sighting {
  file = file_details.open_regular_file(@path)
  seen: Sighting = :unread(file.size())
  if @known.judge(seen) == :undecided { :contents(fingerprint(file.read_all())) } else { seen }
}
