// How one cell looks. A cell is two columns of the terminal, which makes it nearly square.
import extra/tui { Color, Frame, Style }
import ./grid { Spot }
import ./paper { Ground, Paper }

pub data Tile { text: Text, style: Style }

pub const wood = Color.rgb(176, 132, 88)
pub const red = Color.rgb(214, 48, 58)
pub const cream = Color.rgb(255, 246, 224)
pub const green = Color.rgb(140, 226, 110)
pub const faint = Color.rgb(150, 142, 134)
pub const desk = Color.rgb(20, 18, 22)

pub const heading = Style { ..on_desk(cream), bold: true }
pub const alarm = Style { color: cream, background: red, bold: true }

pub fn on_desk(color: Color) -> Style { Style { color, background: desk } }

// These are chosen so that greens stay green on a terminal with only 256 or 16 colors.
table rgb(paper: Paper) -> (u8, u8, u8) {
  :pine      => (18, 92, 36)
  :fern      => (44, 140, 46)
  :moss      => (122, 186, 80)
  :gold      => (222, 178, 60)
  :bark      => (135, 95, 42)
  :birch     => (240, 244, 246)
  :newsprint => (204, 212, 218)
  :sky       => (84, 156, 218)
  :ink       => (42, 78, 164)
}

// What's printed on each paper. Without color, this is all that tells them apart.
table prints(paper: Paper) -> [Str; 3] {
  :pine      => ["^ ", " ^", "^^"]
  :fern      => ["» ", " »", "»»"]
  :moss      => [". ", " :", ".:"]
  :gold      => ["° ", " *", "°*"]
  :bark      => ["||", "|¦", "¦|"]
  :birch     => ["= ", " =", "=-"]
  :newsprint => ["th", "e ", "an"]
  :sky       => ["~ ", " ~", "~~"]
  :ink       => ["≈ ", " ≈", "~≈"]
}

table texture(ground: Ground) -> [Str; 3] {
  :grass => ["\" ", " \"", ",\""]
  :ice   => ["/ ", " /", "//"]
  :water => ["~ ", " ~", "~~"]
}

fn color_of(paper: Paper) -> Color {
  (r, g, b) = rgb(paper)
  :rgb(r, g, b)
}

// Mixes a paper's color with this much gray.
fn mixed(paper: Paper, gray: Int, percent: Int) -> Color {
  (r, g, b) = rgb(paper)
  :rgb(mix(r, gray, percent), mix(g, gray, percent), mix(b, gray, percent))
}

fn mix(from: Int, to: Int, percent: Int) -> u8 { u8(from + (to - from) * percent / 100) }

// Paper is drawn in reverse video, so that it's still solid on a terminal with no colors.
fn solid(paper: Paper) -> Style {
  print = if paper is :pine | :ink | :sky { mixed(paper, 255, 22) } else { mixed(paper, 0, 28) }
  Style { color: color_of(paper), background: print, reverse: true }
}

// With only 16 colors, a shade of a paper comes out as the paper's own color, which hides its
// print.
pub fn darken_prints(edit screen: Frame) {
  var lines = screen.runs()
  for row, edit runs in lines {
    for edit run in runs {
      if run.style.reverse { run.style.background = desk }
    }

    screen.put_row(0, row, runs)
  }
}

// Picks one of three prints for a spot, with no pattern that catches the eye.
fn grain(spot: Spot) -> Size {
  (spot.column * spot.column * 5 + spot.row * 11 + spot.column * spot.row) % 7 % 3
}

pub fn forest(paper: Paper, spot: Spot) -> Tile {
  Tile { text: prints(paper)[grain(spot)], style: solid(paper) }
}

pub fn ground(paper: Paper, spot: Spot) -> Tile {
  Tile { text: texture(paper.ground)[grain(spot)], style: solid(paper) }
}

// For the legend. Among words, the white papers' prints would read as more words, so those are
// hatched as ice.
pub fn sample(paper: Paper) -> Tile {
  text = if paper.ground == :ice { texture(:ice)[2] } else { prints(paper)[0] }
  Tile { text, style: solid(paper) }
}

pub fn bare() -> Tile {
  Tile { text: "· ", style: Style { color: :rgb(72, 66, 72), background: :rgb(40, 36, 42) } }
}

fn marked(paper: Paper, mark: Str) -> Tile {
  color = if paper is :pine | :fern | :bark | :ink { cream } else { desk }
  Tile { text: mark, style: Style { color, background: color_of(paper), bold: true } }
}

pub fn to_be_cut(paper: Paper) -> Tile { marked(paper, "╳╳") }

pub fn to_come_loose(paper: Paper) -> Tile { marked(paper, "↓↓") }

// Where a piece would land. It's half there, and shows which ground it would be.
pub fn ghost(paper: Paper) -> Tile {
  text = match paper.ground {
    :grass => "▒▒"
    :ice => "▒/"
    :water => "▒≈"
  }

  Tile { text, style: Style { color: mixed(paper, 255, 35), background: desk } }
}

pub fn girl(text: Str) -> Tile {
  Tile { text, style: Style { color: cream, background: red, bold: true } }
}
