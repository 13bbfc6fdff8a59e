// How the valley's cells look. Each is two characters wide, which makes it about square. The
// characters alone tell them apart, for a terminal with no colors.
import extra/tui { Color, Style }
import ./calendar { Day }
import ./grid { Spot }
import ./memory { Memory }
import ./site { Kind, Site }
import ./valley { Cell, Ground }

// Colors are written as 0xRRGGBB.
pub data Tile { glyphs: Text, ink: u32, paper: u32, is_bold: Bool = false, is_dim: Bool = false }

pub fn color(hex: u32) -> Color { :rgb(u8.wrap(hex >> 16), u8.wrap(hex >> 8), u8.wrap(hex)) }

pub fn Tile.style(self) -> Style {
  Style { color: color(@ink), background: color(@paper), bold: @is_bold, dim: @is_dim }
}

table ground_tile(ground: Ground, is_alternate: Bool) -> Tile {
  :meadow   | false => Tile { glyphs: ". ", ink: 0x9cc46a, paper: 0x4c7c1a }
  :meadow   | true  => Tile { glyphs: " ,", ink: 0x9cc46a, paper: 0x4c7c1a }
  :forest   | false => Tile { glyphs: "♠ ", ink: 0x4fa35a, paper: 0x0c4814 }
  :forest   | true  => Tile { glyphs: " ♠", ink: 0x3c8a50, paper: 0x0c4814 }
  :river    | false => Tile { glyphs: "~ ", ink: 0x9fd4f5, paper: 0x2563a0 }
  :river    | true  => Tile { glyphs: " ~", ink: 0x9fd4f5, paper: 0x2563a0 }
  :shallows | _     => Tile { glyphs: "::", ink: 0xd8ecf5, paper: 0x5590b5 }
  :trail    | _     => Tile { glyphs: "··", ink: 0xd6b98a, paper: 0x84602a }
  :cabin    | _     => Tile { glyphs: "[]", ink: 0xffffff, paper: 0x9c3d2e, is_bold: true }
  :rock     | _     => Tile { glyphs: "/\\", ink: 0xa9adb5, paper: 0x50535c }
  :den      | _     => Tile { glyphs: "()", ink: 0xffe2b0, paper: 0x5a3a1e, is_bold: true }
}

// A site with food has its symbol twice, in bright colors.
pub table ripe_tile(kind: Kind) -> Tile {
  :bee_tree    => Tile { glyphs: "YY", ink: 0x3a2600, paper: 0xffcf33, is_bold: true }
  :beehive     => Tile { glyphs: "HH", ink: 0x3a2600, paper: 0xffcf33, is_bold: true }
  :berry_patch => Tile { glyphs: "%%", ink: 0x30061a, paper: 0xff5c9a, is_bold: true }
  :garden      => Tile { glyphs: "&&", ink: 0x30061a, paper: 0xff5c9a, is_bold: true }
  :fish_run    => Tile { glyphs: ">>", ink: 0x06283d, paper: 0x6ff0e6, is_bold: true }
  :pond        => Tile { glyphs: "OO", ink: 0x06283d, paper: 0x6ff0e6, is_bold: true }
}

// The second character of a site says how things stood there on that day.
spec fn is_picture_of_site(glyphs: Str, place: Site, day: Day) -> Bool {
  symbol = ripe_tile(place.kind).glyphs[0]
  food = place.kind.food
  is_ripe = place.meals > 0 and food.first_day <= day <= food.last_day
  glyphs.size == 2 and glyphs[0] == symbol and match place.protection {
    :fenced => glyphs[1] == '#'
    :staked => glyphs[1] == '|'
    :open => glyphs[1] == if day < place.clean_from { '!' } else if is_ripe { symbol } else { ' ' }
  }
}

// These are the characters for the cell as it was on that day.
pub spec fn is_picture_of(glyphs: Str, cell: Cell, day: Day) -> Bool {
  opaque
  if cell.site is some(place) {
    is_picture_of_site(glyphs, place, day)
  } else if cell.trunk_years > 0 {
    glyphs == if cell.ground is :river | :shallows { "==" } else { "XX" }
  } else {
    glyphs == ground_tile(cell.ground, false).glyphs
      or glyphs == ground_tile(cell.ground, true).glyphs
  }
}

fn site_tile(place: Site, day: Day) -> Tile {
  ripe = ripe_tile(place.kind)
  symbol = ripe.glyphs[..1]
  if place.protection is :fenced { return Tile { ..fence, glyphs: "{symbol}#" } }

  mark = if place.protection is :staked {
    "|"
  } else if place.shows_damage(day) {
    "!"
  } else if place.has_food(day) {
    symbol
  } else {
    " "
  }

  colors = if place.has_food(day) {
    ripe
  } else {
    Tile { ..ripe, ink: ripe.paper, paper: 0x1c1c20 }
  }

  Tile { ..colors, glyphs: "{symbol}{mark}" }
}

pub fn tile_for(cell: Cell, spot: Spot, day: Day) -> Tile {
  claim is_picture_of(result.glyphs, cell, day)

  if cell.site is some(place) { return site_tile(place, day) }
  if cell.is_bridge() { return bridge }
  if cell.has_trunk() { return trunk }

  // An uneven mix of each ground's two tiles keeps it from looking like wallpaper.
  ground_tile(cell.ground, spot * spot % 11 < 4)
}

// Mixes `percent` of the second color into the first.
fn blend(from: u32, to: u32, percent: Int) -> u32 {
  var mixed: u32 = 0
  for shift in [16, 8, 0] {
    channel =
      (Int(from >> shift & 0xff) * (100 - percent) + Int(to >> shift & 0xff) * percent) / 100
    mixed |= u32(channel) << shift
  }

  mixed
}

const faded_ink = 0xa08c6c
const faded_paper = 0x261e16

// A memory fades to sepia as it ages, but stays legible. Food and home stay the most vivid.
pub fn remembered(memory: Memory, spot: Spot, days_ago: Int) -> Tile {
  claim is_picture_of(result.glyphs, memory.cell, memory.day)

  tile = tile_for(memory.cell, spot, memory.day)
  percent = 30 + days_ago / 3
  if memory.cell.is_food_or_home() {
    return Tile { ..tile, paper: blend(tile.paper, faded_paper, percent / 2), is_bold: false }
  }

  Tile {
    glyphs: tile.glyphs,
    ink: blend(tile.ink, faded_ink, percent),
    paper: blend(tile.paper, faded_paper, percent),
    is_dim: true,
  }
}

const trunk = Tile { glyphs: "XX", ink: 0xe08a3c, paper: 0x3a1f0c, is_bold: true }
const bridge = Tile { glyphs: "==", ink: 0xf0b070, paper: 0x2563a0, is_bold: true }
pub const fence = Tile { glyphs: "##", ink: 0xb01818, paper: 0xc8c8c8, is_bold: true }
pub const unknown = Tile { glyphs: "  ", ink: 0x000000, paper: 0x08080a }

// She takes up just the right half of a cell, so that a site's symbol still shows.
pub const cub = Tile { glyphs: "b", ink: 0x2b1708, paper: 0xf0a868, is_bold: true }
pub const keeper = Tile { glyphs: "@ ", ink: 0xffffff, paper: 0xe03a20, is_bold: true }
pub const mother = Tile { glyphs: "B ", ink: 0x2b1708, paper: 0xfff1d6, is_bold: true }

// A mark changes a cell's style, and keeps its characters. It brings its own colors, since it
// wouldn't show in a blank cell's.
pub const cursor_mark = Style {
  color: color(0xd9a0ff),
  background: color(0x14001f),
  bold: true,
  reverse: true,
}

pub const way_mark = Style { color: color(0xffffff), background: color(0x6a3d9a), underline: true }
