// A book as it's saved: a line that says what it is, its contents, and a checksum of both.
import bytes { Bytes }
import crc
import ./app { App }
import ./attempt { Progress }

pub const first_line = "The Offcut Country, book 1\n"

pub type Flaw = not_a_book | damaged

data Contents { open_page: Size, pages: List<Progress> }
Contents is Bytes { is_saved = true }

pub fn encode(game: App) -> List<u8> {
  seal(Contents { open_page: game.open_page, pages: game.attempts.map(page => page.progress()) })
}

fn seal(contents: Contents) -> List<u8> {
  var saved = concat([first_line, bytes.encode(contents)])
  saved.put_be32(crc.crc32(0, saved))
  saved
}

pub fn decode(saved: [u8]) -> App {
  claim if succeeds { result.has_the_real_pages() }

  if not saved.starts_with(first_line) { fail Flaw.not_a_book }
  end = saved.size - 4
  if end < first_line.size or saved.be32(end) != crc.crc32(0, saved[..end]) { fail Flaw.damaged }
  contents = bytes.try_decode<Contents>(saved[first_line.size..end]) else fail Flaw.damaged
  App.resume(contents.open_page, contents.pages) else fail Flaw.damaged
}
