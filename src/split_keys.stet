// Puts together keys that arrive in pieces, as over a slow connection. The library waits only 50 ms
// for the rest of some keys, and then reads it as typing, so the D that ends a left arrow would
// cut.
import screen_io { ScreenIo }
import tasks

// Esc counts as a key of its own after this long, though it may yet turn out to have begun another.
const escape_delay = 50ms

// A pause this long can't be told from typing.
const longest_pause = 1s

const escape: u8 = 0x1b
const escape_key = "\x1b[27u"  // a spelling of Esc that can't be the start of another key
const paste_marks: List<Text> = ["\x1b[200~", "\x1b[201~"]

// Stands between the terminal and the library, and passes on no key until it's whole.
pub data WholeKeys {}

pub WholeKeys is ScreenIo {
  forward size, palette, is_full_screen, hold, release, draw, write, wait_for_resize, suspend

  fn read(self, max_bytes: Size) -> ScreenIo.read {
    loop {
      ready = Pieces.take_ready(max_bytes)
      if not ready.is_empty() { return :bytes(ready) }
      match tasks.limit_waits(Pieces.time_left(Clock.monotonic()), () => ScreenIo.read(max_bytes)) {
        :bytes(input) => Pieces.receive(input, Clock.monotonic())
        :timed_out if not tasks.is_canceled() => Pieces.time_out()
        :canceled if not tasks.is_canceled() => {}  // The time ran out before it could look.
        other => return other
      }
    }
  }
}

// The library cancels a read whenever it has something to draw, so the pieces are kept here.
pub shared port Pieces = Joiner { receive, time_left, time_out, take_ready }
default Pieces = Joiner {}

// A long key is an Esc, or with Alt two, and then a sequence such as `[D`. It's spent once its Esc
// has been passed on alone. That may have closed the help, so the rest of it must do nothing more.
type State = between_keys | after_escape | in_sequence | after_spent_escape | in_spent_sequence

pub type Joiner {
  ready: List<u8> = [],
  state: State = :between_keys,
  held: List<u8> = [],  // the key so far
  last_input: MonotonicTime? = none,
}

pub fn Joiner.receive(edit self, input: [u8], now: MonotonicTime) {
  @last_input = now
  for byte in input { @add(byte) }
}

fn Joiner.add(edit self, byte: u8) {
  match @state {
    :between_keys => @begin_key(byte)
    :after_escape if byte == escape => @hold(byte, :after_escape)
    :after_escape if begins_sequence(byte) => @hold(byte, :in_sequence)
    :after_spent_escape if begins_sequence(byte) => @hold(byte, :in_spent_sequence)
    :in_sequence if is_printable(byte) => {
      @held.push(byte)
      if is_whole(@held) { @pass_on_held() }
    }
    :in_spent_sequence if is_printable(byte) => {
      @held.push(byte)

      // A paste has to begin and end, however slowly its marks arrive.
      if is_paste_mark(@held) { @pass_on_held() } else if is_whole(@held) { @drop_held() }
    }

    // This is Alt with an ordinary key, which the library can read.
    :after_escape => {
      @pass_on_held()
      @ready.push(byte)
    }

    // What's held will never be finished, and this byte begins something else.
    :in_sequence | :after_spent_escape | :in_spent_sequence => {
      @drop_held()
      @begin_key(byte)
    }
  }
}

fn Joiner.begin_key(edit self, byte: u8) {
  if byte == escape { @hold(byte, :after_escape) } else { @ready.push(byte) }
}

fn begins_sequence(byte: u8) -> Bool { byte is '[' | 'O' }

fn is_printable(byte: u8) -> Bool { byte is ' '..='~' }

// By the standard, a sequence's numbers and punctuation come before @ in ASCII, and any later byte
// ends it. But rxvt ends some keys with $, and the Linux console begins some with two brackets.
fn is_whole(key: [u8]) -> Bool {
  key.last() is some('@'..='~' | '$') and not key.ends_with("\x1b[[")
}

fn is_paste_mark(key: [u8]) -> Bool { paste_marks.any(mark => key.ends_with(mark)) }

fn Joiner.hold(edit self, byte: u8, next: State) {
  @held.push(byte)
  @state = next
}

fn Joiner.pass_on_held(edit self) {
  @ready.extend(@held)
  @drop_held()
}

fn Joiner.drop_held(edit self) {
  @held.clear()
  @state = :between_keys
}

// How long to wait for input before calling `time_out`. There's always time to look, since the rest
// of a key may have come while the game was busy.
pub fn Joiner.time_left(self, now: MonotonicTime) -> Duration {
  patience = match @state {
    :between_keys => return forever
    :after_escape => escape_delay
    :in_sequence | :after_spent_escape | :in_spent_sequence => longest_pause
  }

  since = @last_input else panic("only input begins a key")
  max(since + patience - now, 5ms)
}

pub fn Joiner.time_out(edit self) {
  if @state != :after_escape { return @drop_held() }
  @ready.extend(escape_key)
  @state = :after_spent_escape
}

pub fn Joiner.take_ready(edit self, max_bytes: Size) -> List<u8> {
  rest = @ready.split_off(min(max_bytes, @ready.size))
  replace(edit @ready, rest)
}
