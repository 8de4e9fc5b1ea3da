// Puts together keys that arrive in pieces, as over a slow connection. The library waits only 50 ms
// for the rest of some keys, and then reads it as typing, so the D that ends a left arrow would
// cut.
import screen_io { ScreenIo }
import tasks

// Esc counts as a key of its own after this long, though it may yet turn out to have begun another.
const escape_delay = 50ms

// A pause this long can't be told from typing.
const longest_pause = 1s

const escape: u8 = 0x1b
const escape_key = "\x1b[27u"  // a spelling of Esc that can't be the start of another key
const paste_marks: List<Text> = ["\x1b[200~", "\x1b[201~"]

// Stands between the terminal and the library, and passes on no key until it's whole.
pub data WholeKeys {}

pub WholeKeys is ScreenIo {
  forward size, palette, is_full_screen, hold, release, draw, write, wait_for_resize, suspend

  fn read(self, max_bytes: Size) -> ScreenIo.read {
    loop {
      ready = Pieces.take_ready(max_bytes)
      if not ready.is_empty() { return :bytes(ready) }
      match tasks.limit_waits(Pieces.time_left(Clock.monotonic()), () => ScreenIo.read(max_bytes)) {
        :bytes(input) => Pieces.receive(input, Clock.monotonic())
        :timed_out if not tasks.is_canceled() => Pieces.time_out()
        :canceled if not tasks.is_canceled() => {}  // The time ran out before it could look.
        other => return other
      }
    }
  }
}

// The library cancels a read whenever it has something to draw, so the pieces are kept here.
pub shared port Pieces = Joiner { receive, time_left, time_out, take_ready }
default Pieces = Joiner {}

pub type Joiner {
  ready: List<u8> = [],
  unfinished: List<u8> = [],  // from the Esc that began it, or with Alt there may be two
  has_counted_as_escape: Bool = false,
  last_input: MonotonicTime? = none,
}

pub fn Joiner.receive(edit self, input: [u8], now: MonotonicTime) {
  @last_input = now
  for byte in input { @add(byte) }
}

fn Joiner.add(edit self, byte: u8) {
  if @unfinished.last() == escape {
    if byte is '[' | 'O' { return @unfinished.push(byte) }
    if byte != escape or @has_counted_as_escape { @finish() }
  } else if not @unfinished.is_empty() {
    if byte is ' '..='~' {
      @unfinished.push(byte)

      // rxvt ends some keys with $, and the Linux console begins some with two brackets.
      if byte is '@'..='~' | '$' and not @unfinished.ends_with("\x1b[[") { @finish() }
      return
    }

    @forget()
  }

  if byte == escape { @unfinished.push(byte) } else { @ready.push(byte) }
}

// A key whose Esc may have closed the help does no more. But a paste has to begin and end.
fn Joiner.finish(edit self) {
  if not @has_counted_as_escape or paste_marks.any(mark => @unfinished.ends_with(mark)) {
    @ready.extend(@unfinished)
  }

  @forget()
}

fn Joiner.forget(edit self) {
  @unfinished.clear()
  @has_counted_as_escape = false
}

fn Joiner.is_holding_escape(self) -> Bool {
  @unfinished.last() == escape and not @has_counted_as_escape
}

// How long to wait for input before calling `time_out`. There's always time to look, since the rest
// of a key may have come while the game was busy.
pub fn Joiner.time_left(self, now: MonotonicTime) -> Duration {
  if @unfinished.is_empty() { return forever }
  since = @last_input else panic("only input begins a key")
  max(since + (if @is_holding_escape() { escape_delay } else { longest_pause }) - now, 5ms)
}

pub fn Joiner.time_out(edit self) {
  if not @is_holding_escape() { return @forget() }
  @ready.extend(escape_key)
  @has_counted_as_escape = true
}

pub fn Joiner.take_ready(edit self, max_bytes: Size) -> List<u8> {
  rest = @ready.split_off(min(max_bytes, @ready.size))
  replace(edit @ready, rest)
}
