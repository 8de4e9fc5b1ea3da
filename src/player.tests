// A player for tests, who types at the real view and reads the screen that it draws. The places,
// marks and colors are written out again here, so that a slip in the drawing can't change both.
import colors { ColorSupport }
import extra/term_ui as ui
import extra/tui { Color, Frame, Style }
import ./app { App }
import ./grid { Spot }
import ./journey { Journey }
import ./letters
import ./paper { Paper }
import ./view

pub type Player { pub readonly game: App, session: ui.Session }

// Starts the game on an 80 by 24 screen, and turns to a page.
pub fn Player.new(page: Size) -> Player {
  var player = Player.with_size(80, 24)
  player.press("n".repeat(page))
  player
}

// Nothing has been drawn yet, so the first keys are typed ahead.
pub fn Player.with_size(columns: Int, rows: Int) -> Player {
  Player { game: App.new(), session: ui.Session.new((columns, rows)) }
}

pub fn Player.journey(self) -> Journey { @game.attempt().journey }

pub fn Player.has_quit(self) -> Bool { @session.has_quit() }

pub fn Player.resize(edit self, columns: Int, rows: Int) { @session.resize((columns, rows)) }

pub fn Player.press(edit self, keys: Str) {
  @session.send_keys(keys)
  _ = @render(:true_color)
}

// Lets the animation go on by this many pictures, or until it ends.
pub fn Player.wait(edit self, ticks: Int) {
  for _ in 0..ticks { @game.advance_motion() }
}

pub fn Player.let_everything_land(edit self) { letters.let_everything_land(edit @game) }

pub fn Player.look(edit self, palette: ColorSupport = :true_color) -> Screen {
  Screen.new(@render(palette))
}

// The text of each screen that the view's own timer brings, until nothing is moving.
pub fn Player.film(edit self) -> List<Text> {
  var screens = List<Text>()
  loop {
    screens.push(@look().text)
    @session.advance(@session.next_timeout() else return screens)
  }
}

fn Player.render(edit self, palette: ColorSupport) -> Frame {
  edit game = @game
  @session.render((edit provider) => with ui.View = edit provider { view.show(edit game, palette) })
}

// A new game's player, who has typed these keys. Whatever they threw in the air is still there.
pub fn player_just_after(keys: Str) -> Player {
  var player = Player.with_size(80, 24)
  player.press(keys)
  player
}

pub fn text_just_after(keys: Str) -> Text {
  var player = player_just_after(keys)
  player.look().text
}

pub fn landed_screen_after(keys: Str) -> Screen {
  var player = player_just_after(keys)
  player.let_everything_land()
  player.look()
}

pub type Screen { pub readonly text: Text, lines: List<List<(Char, Style)>> }

pub fn Screen.new(frame: Frame) -> Screen {
  Screen {
    text: frame.text(),
    lines: frame.runs()
      .map(runs => runs.flat_map(run => run.text.char_list().map(char => (char, run.style)))),
  }
}

pub fn Screen.text_at(self, column: Int, row: Int, size: Int) -> Text {
  @lines[row][column..column + size].map(((char, _)) => "{char}").join("")
}

// The column and the row of each place where `text` is, in reading order.
pub fn Screen.places_of(self, text: Str) -> List<(Int, Int)> {
  var places = List<(Int, Int)>()
  wanted = text.char_list()
  for row, line in @lines {
    chars = line.map(((char, _)) => char)
    for column in 0..=chars.size - wanted.size {
      if chars[column..column + wanted.size] == wanted { places.push((column, row)) }
    }
  }

  places
}

// What a cell of either sheet looks like.
pub type Sight =
  | bare
  | forest(Paper)
  | ground(Paper)
  | to_be_cut(Paper)
  | to_come_loose(Paper)
  | to_land(Paper)
  | girl
  | unknown(Text)

pub fn Screen.above(self, spot: Spot) -> Sight { @sight_at(4 + 2 * spot.column, 2 + spot.row) }

pub fn Screen.below(self, spot: Spot) -> Sight { @sight_at(4 + 2 * spot.column, 13 + spot.row) }

// A cell only counts as a paper if both its color and its marks are that paper's.
pub fn Screen.sight_at(self, column: Int, row: Int) -> Sight {
  (text, style) = (@text_at(column, row, 2), @lines[row][column].1)
  if @lines[row][column + 1].1 != style { return :unknown(text) }
  if text == "· " { return :bare }
  if text.contains("♀") { return :girl }
  for paper in Paper.all {
    (color, pale, print, texture, landing) = look_of(paper)
    if style.reverse {
      // Blue paper has the same marks as the water that it becomes.
      if style.color == color and is_made_of(text, texture) and row >= 13 { return :ground(paper) }
      if style.color == color and is_made_of(text, print) { return :forest(paper) }
    } else {
      if style.background == color and text == "╳╳" { return :to_be_cut(paper) }
      if style.background == color and text == "↓↓" { return :to_come_loose(paper) }
      if style.color == pale and text == landing { return :to_land(paper) }
    }
  }

  :unknown(text)
}

fn is_made_of(text: Str, marks: Str) -> Bool {
  not text.is_blank() and text.trim().chars.all(char => marks.chars.has(char))
}

// A paper's color, that of its landing place, and its marks in the forest, as ground and as a
// landing place.
table look_of(paper: Paper) -> (Color, Color, Str, Str, Str) {
  :pine      => (:rgb(18, 92, 36), :rgb(100, 149, 112), "^", `",`, "▒▒")
  :fern      => (:rgb(44, 140, 46), :rgb(117, 180, 119), "»", `",`, "▒▒")
  :moss      => (:rgb(122, 186, 80), :rgb(168, 210, 141), ".:", `",`, "▒▒")
  :gold      => (:rgb(222, 178, 60), :rgb(233, 204, 128), "°*", `",`, "▒▒")
  :bark      => (:rgb(135, 95, 42), :rgb(177, 151, 116), "|¦", `",`, "▒▒")
  :birch     => (:rgb(240, 244, 246), :rgb(245, 247, 249), "=-", "/", "▒/")
  :newsprint => (:rgb(204, 212, 218), :rgb(221, 227, 230), "thean", "/", "▒/")
  :sky       => (:rgb(84, 156, 218), :rgb(143, 190, 230), "~", "~", "▒≈")
  :ink       => (:rgb(42, 78, 164), :rgb(116, 139, 195), "≈~", "~", "▒≈")
}
