import system { FakeDisk, FakeEnv }

with Env = FakeEnv.new(), Fs, Disk, FileInfo, FileControl = FakeDisk.new()

fn on_page(page: Int) -> App {
  var game = App.new()
  game.run(:turn_page(page))
  game
}

fn reason_against(path: Path) -> Reason? {
  _ = open(path) catch e { return e.reason }
  none
}

test "a missing or empty file is a new book, which keeps what's saved in it" {
  if each(true, false) { Fs.files["a"] = [] }
  var (opened, game) = open("a")
  expect game == App.new() and book.decode(io.read("a")) == game
  opened.save(on_page(3))
  _ = take opened
  expect open("a").1 == on_page(3)
  expect io.list_names(".") == ["a", "a.offcut-lock"]
}

test "an open book is refused by any of its names, even after it's saved" {
  file_details.make_symlink("a", "link")
  var (opened, _) = open(if each(true, false) { "a" } else { "link" })
  opened.save(on_page(1))
  expect reason_against("a") == :in_use and reason_against("link") == :in_use
  expect reason_against("/here/a") == :in_use and reason_against("b") is none
  _ = take opened
  expect open("a").1 == on_page(1)
}

test "a file that isn't a book is left as it was, with nothing beside it" {
  text = each("shopping list", "\n", "a much longer shopping list than that")
  io.save("list", text)
  expect reason_against("list") == :flawed(:not_a_book)
  expect io.read_text("list") == text and io.list_names(".") == ["list"]
}

test "a damaged book is left as it was" {
  saved = concat([book.encode(on_page(1)), "x"])
  io.save("a", saved)
  expect reason_against("a") == :flawed(:damaged) and io.read("a") == saved
}

test "a book that can't be read or created is refused" {
  io.make_folders("folder")
  io.save("private", book.encode(on_page(1)))
  file_details.chmod("private", 0)
  expect reason_against("private") is some(:unreadable(_))
  expect reason_against("folder") is some(:unreadable(_))
  expect reason_against("/dev/null") is some(:unreadable(_))
  expect reason_against("missing/a") is some(:unlockable(_))
  Fs.free_bytes = 0
  expect reason_against("a") is some(:uncreatable(_)) and not io.exists("a")
}

test "a full disk doesn't keep a book from being opened, or left unchanged" {
  _ = open("a")
  Fs.free_bytes = 0
  var (opened, game) = open("a")
  opened.save(game)
  expect opened.save(on_page(1)) fails io.Error { reason: :full, .. }
}

test "wherever a save fails, the book is whole, and going back to the old game is saved" {
  var (opened, game) = open("a")
  Fs.failing_changes = [each(0..8)]
  opened.save(on_page(1)) catch _ {}
  expect [game, on_page(1)].has(book.decode(io.read("a")))
  Fs.failing_changes = []
  opened.save(game)
  expect book.decode(io.read("a")) == game
}

test "wherever the power fails in a save, the book opens as it was before or after" {
  var (opened, _) = open("a")
  opened.save(on_page(1))
  Disk.power_loss_after = each(0..8)
  opened.save(on_page(2)) catch _ {}
  _ = take opened
  Disk.restart(each(0..10))
  expect [on_page(1), on_page(2)].has(open("a").1)
}

test "the usual book is under XDG_STATE_HOME, or if that's unset or empty, under HOME" {
  Env.vars["HOME"] = "/home/ann"
  if each(true, false) { Env.vars["XDG_STATE_HOME"] = "" }
  _ = open(usual_path())
  expect io.exists("/home/ann/.local/state/offcut-country/book")
  Env.vars["XDG_STATE_HOME"] = "/deep/state"
  _ = open(usual_path())
  expect io.exists("/deep/state/offcut-country/book")
}

test "with neither XDG_STATE_HOME nor HOME, the usual book has no home" {
  if each(true, false) { Env.vars["HOME"] = "" }
  expect usual_path() fails Refusal { reason: :no_home, .. }
}

fn files_in(folder: Path) -> List<(Text, List<u8>)> {
  io.list_names(folder).map(name => (copy name, io.read("{folder}/{name}")))
}

test "wherever its links are pointed afterward, a save changes just the book that was opened" {
  // Each of these names leads to mine/book by these links, of which the first is then changed.
  routes: List<(Path, List<(Path, Path)>, Path)> = [
    ("link", [("link", "mine/book")], "theirs/book"),
    ("/here/link", [("link", "/here/mine/book")], "/here/theirs/book"),
    ("link", [("link", "second"), ("second", "mine/book")], "theirs/book"),
    ("link", [("second", "mine/book"), ("link", "second")], "theirs/book"),
    ("folder/book", [("folder", "mine/")], "theirs/"),
    ("link", [("folder", "mine"), ("link", "folder/book")], "theirs"),
    ("up/mine/book", [("up", "/here"), ("other/mine", "/here/theirs")], "other"),
  ]
  (name, links, new_target) = routes[each(0..routes.size)]
  for folder in ["mine", "theirs", "other"] { io.make_folders("./{folder}") }
  for (link, target) in links { file_details.make_symlink(target, link) }
  if each(true, false) { io.save("mine/book", book.encode(on_page(1))) }
  var (opened, _) = open(name)

  // Their book may be missing, empty or just like mine, so its contents can't be what protects it.
  theirs: List<List<u8>?> = [none, [], io.read("mine/book"), book.encode(on_page(2))]
  if theirs[each(0..theirs.size)] is some(contents) { io.save("theirs/book", contents) }
  before = files_in("theirs")
  io.remove(links[0].0)
  file_details.make_symlink(new_target, links[0].0)

  opened.save(on_page(3))
  expect files_in("theirs") == before and book.decode(io.read("mine/book")) == on_page(3)
}

type FewPages = Int where 0 <= it <= 2
type StepOfSave = Int where 0 <= it <= 8

type Happening =
  | save(FewPages)
  | failing_save(FewPages, StepOfSave)
  | delete
  | empty
  | put_book(FewPages)
  | put_text
  | back_up
  | restore

fn bytes_of(path: Path) -> List<u8> {
  io.read(path) catch io.Error { reason: :missing, .. } { [] }
}

test "whatever happens to its file, a game replaces what it last left there, and nothing else" (
  happenings: List<Happening>,
) {
  var (opened, _) = open("a")
  var last_left = io.read("a"), backup = io.read("a")

  // If no book is there after a save fails, what it left may have been moved away, and come back.
  var may_come_back = List<List<u8>>()
  for happening in happenings.first_items(30) {
    match happening {
      :delete => io.remove("a")
      :empty => io.save("a", "")
      :put_book(page) => io.save("a", book.encode(on_page(page)))
      :put_text => io.save("a", "shopping list")
      :back_up => backup = bytes_of("a")
      :restore => io.save("a", backup)
      :save(page) | :failing_save(page, _) => {
        (before, wanted) = (bytes_of("a"), book.encode(on_page(page)))
        if before != last_left and may_come_back.has(before) { return }  // No game could tell.
        if happening is :failing_save(_, step) { Fs.failing_changes = [step] }
        var is_saved = true
        opened.save(on_page(page)) catch _ { is_saved = false }
        Fs.failing_changes = []

        after = bytes_of("a")
        if not before.is_empty() and before != last_left {
          expect after == before
          if wanted != last_left { expect not is_saved }
        } else if happening is :save(_) or is_saved {
          expect is_saved and after == wanted
        }

        if after != before { last_left = after }
        if after.is_empty() { may_come_back.push(wanted) }
        if is_saved { may_come_back.clear() }
      }
    }
  }
}

test "what a failed save left is the game's own, even if the disk was then away for a while" {
  var (opened, _) = open("a")
  Fs.failing_calls = [each(0..40)]
  Fs.failing_calls.grow_by(100, 0)
  opened.save(on_page(1)) catch _ {}
  opened.save(on_page(2)) catch _ {}
  Fs.failing_calls = []
  opened.save(on_page(3))
  expect book.decode(io.read("a")) == on_page(3)
}

test "a folder or a pipe in the book's place counts as an outside change" {
  var (opened, game) = open("a")
  io.remove("a")
  if each(true, false) { io.make_folders("a") } else { file_details.make_pipe("a", 0o600) }
  opened.save(game)
  expect opened.save(on_page(1)) fails io.Error { reason: :changed, .. }
}

test "wherever a save failed, the next try survives a power cut" {
  var (opened, _) = open("a")
  Fs.failing_changes = [each(0..10)]
  opened.save(on_page(1)) catch _ {}
  Fs.failing_changes = []
  opened.save(on_page(1))
  _ = take opened
  Disk.restart(each(0..10))
  expect open("a").1 == on_page(1)
}
