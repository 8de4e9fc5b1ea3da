// Where books are kept: finding one, keeping other games out of it, and replacing it whole.
import file_details
import io
import settings
import sha256
import ./app { App }
import ./book { Flaw }

pub type Reason =
  | no_home
  | in_use
  | flawed(Flaw)
  | unreadable(io.Error)
  | uncreatable(io.Error)
  | unlockable(io.Error)

pub data Refusal { name: Text, reason: Reason }

pub Refusal is Shown {
  fn text(self) -> LogLine { "can't open the book {@name}: {explain(@reason)}" }
}

fn explain(reason: Reason) -> LogLine {
  match reason {
    :no_home => "it has no home, since neither XDG_STATE_HOME nor HOME is set"
    :in_use => "it's open in another game"
    :flawed(:not_a_book) => "it isn't a book"
    :flawed(:damaged) => "it's damaged"
    :unreadable(e) => "it can't be read ({e.reason})"
    :uncreatable(e) => "it can't be created ({e.reason})"
    :unlockable(e) => "its lock can't be created ({e.reason})"
  }
}

fn refusal(path: Path, take reason: Reason) -> Refusal { Refusal { name: path.display(), reason } }

// How long a save waits for another game's, which can only happen if the lock was deleted.
const time_to_take_turns = 5s

// Stands for a file's contents, so that failed saves don't each keep a copy of the book.
data Fingerprint { size: Size, digest: [u8; 32] }

fn fingerprint(contents: [u8]) -> Fingerprint {
  Fingerprint { size: contents.size, digest: sha256.sha256(contents) }
}

// No other game can open the book until this is dropped, or the program ends.
pub type OpenBook {
  path: Path,  // where its name led when it was opened
  lock: io.Lock,

  // What this game last read or wrote there. After a failed save, it may be any one of several.
  own: List<Fingerprint> = [],
  did_last_save_fail: Bool = false,
}

pub fn usual_path() -> Path {
  folder = usual_folder()
    else fail Refusal { name: "~/.local/state/offcut-country/book", reason: :no_home }
  path: Path = "{folder}/book"
  io.make_folders(folder) catch e { fail refusal(path, :uncreatable(e)) }
  path
}

fn usual_folder() -> Path? {
  settings.path("XDG_STATE_HOME/offcut-country")
    else settings.path("HOME/.local/state/offcut-country")
}

pub fn open(path: Path) -> (OpenBook, App) {
  // Opening writes no book but one that it has locked, and has found missing or empty.
  claim before OpenBook.save(_, _) { io.lock returned _ and last contents_of returned none }
  claim never uses files except [files.read, io.lock, OpenBook.save]
  claim if succeeds { io.lock returned _ }

  // This first look keeps a lock from being left beside a file that's none of ours.
  _ = contents_of(path)
  (real_path, lock) = find_and_lock(path)
  var opened = OpenBook { path: real_path, lock }
  if contents_of(real_path) is some(saved) {
    game = book.decode(saved) catch flaw { fail refusal(path, :flawed(flaw)) }
    opened.own = [fingerprint(saved)]
    return (opened, game)
  }

  opened.save(App.new()) catch e { fail refusal(path, :uncreatable(e)) }
  (opened, App.new())
}

// Returns none if the file is missing or empty. Of a file that isn't a book, which might be huge,
// it reads only the start.
fn contents_of(path: Path) -> List<u8>? {
  {
    file = file_details.open_regular_file(path)
    if file.read_exact(0, 1) is none { return none }
    if file.read_exact(0, book.first_line.size) != book.first_line.bytes {
      fail refusal(path, :flawed(:not_a_book))
    }

    file.read_all()
  } catch io.Error(e) {
    if e.reason == :missing { return none }
    fail refusal(path, :unreadable(e))
  }
}

// A save replaces the book's file, so the lock is on another. It's beside the real book, so that a
// link leads to the same lock. That file is never removed, and means nothing unless it's locked.
fn find_and_lock(path: Path) -> (Path, io.Lock) {
  {
    real_path = follow_links(path)
    (real_path, io.lock("{real_path}.offcut-lock", 0s))
  } catch e {
    fail refusal(path, if e.reason == :busy { :in_use } else { :unlockable(e) })
  }
}

// Follows the links to a file and to its folders. Unlike `io.real_path`, this leaves a relative
// path relative, so it still works if the working folder is renamed.
fn follow_links(path: Path) -> Path fails io.Error {
  file = file_details.resolve_link(path)
  (some(folder), some(name)) = (file.parent(), file.name()) else return file

  // Some links, such as those in /proc, can only be followed by the system.
  real_folder = follow_links(folder) catch io.Error { reason: :denied, .. } { return file }
  if real_folder.display() == folder.display() { return file }
  real_file: Path = "{real_folder}/{name}"
  real_file.any_links()
}

// Whatever happens, the file has either this game or what it had before. Fails with `:changed` if
// there's play to save, and the file is neither empty nor this game's own.
pub fn OpenBook.save(edit self, game: App) {
  claim never uses files except [files.read, io.update]
  claim if succeeds { io.update never failed }

  saved = book.encode(game)
  latest = fingerprint(saved)
  if @own == [latest] and not @did_last_save_fail and not @is_gone() { return }

  @did_last_save_fail = true

  // What's plainly another file isn't read, since it might be huge, or a pipe.
  if io.stat(@path) is some(stat) and not @could_replace(stat) { fail io.error(@path, :changed) }
  io.update(@path, wait: time_to_take_turns, contents => {
    if contents is some(found) and not found.is_empty() and not @own.has(fingerprint(found)) {
      fail io.error(@path, :changed)
    }

    @own.push_unique(latest)  // A save can fail after it has replaced the file.
    saved
  }) catch e {
    @note_what_was_left()
    fail e
  }

  @own = [latest]
  @did_last_save_fail = false
}

// Whether the file is known to be missing or empty.
fn OpenBook.is_gone(self) -> Bool {
  found = io.stat(@path) catch _ { return false }
  stat = found else return true
  stat.kind == :file and stat.size == 0
}

fn OpenBook.could_replace(self, stat: io.Stat) -> Bool {
  stat.kind == :file and (stat.size == 0 or @own.any(own => own.size == stat.size))
}

// If the file doesn't show what a failed save left, any of the possibilities may yet turn up.
fn OpenBook.note_what_was_left(edit self) {
  contents = contents_of(@path) catch _ { return }
  left = fingerprint(contents else return)
  if @own.has(left) { @own = [left] }
}
