// The page that explains the game.
import extra/tui { Frame, Style }
import ./site { Kind }
import ./tiles { Tile }
import ./valley { Cell }

const introduction = """
  You have one summer to fatten up and get back to the den. Next year you'll be
  your cub, with only the map she saw and the skills she watched you use.
  Call her if she's playing: she sees little then, and learns nothing.

  Raiding a farm leaves damage for some days. If the keeper comes by while it
  shows, he fences that place for good. A meal or two may go unnoticed.
  """

const keys = """
  arrows, wasd or hjkl  walk        space  eat       c  call the cub   .  wait
  tab  see the cub's map            z  sleep in the den                q  quit
  x  look at the map, where n jumps to the next place     f  find the next meal
  g  go to the place you're looking at, or go on after a stop    esc  end a look
  """

pub fn draw(edit page: Frame) {
  page.put(0, 0, "What the Cub Saw", Style { bold: true })
  put_lines(edit page, 1, introduction)
  put_legend(edit page, 0, "Food (doubled when ready)", foods())
  put_legend(edit page, 30, "Ground", grounds())
  put_legend(edit page, 56, "Others", others())
  put_lines(edit page, 19, keys)
}

fn foods() -> List<(Tile, Text)> {
  Kind.all.map(
    kind => (
      tiles.ripe_tile(kind),
      "{if kind.is_farmed { "farm" } else { "wild" }} {kind.title}, {kind.food.kilos} kg",
    )
  )
}

fn grounds() -> List<(Tile, Text)> {
  [
    (sample(Cell { ground: :meadow }), "meadow"),
    (sample(Cell { ground: :trail }), "trail"),
    (sample(Cell { ground: :shallows }), "ford"),
    (sample(Cell { ground: :forest }), "forest, slow"),
    (sample(Cell { ground: :river }), "river, slower"),
    (sample(Cell { ground: :rock }), "rock, no way through"),
    (sample(Cell { ground: :trail, trunk_years: 1 }), "fallen tree, likewise"),
    (sample(Cell { ground: :river, trunk_years: 1 }), "log bridge"),
  ]
}

fn others() -> List<(Tile, Text)> {
  hive = tiles.ripe_tile(:beehive)
  [
    (Tile { ..tiles.mother, glyphs: "Bb" }, "you and your cub"),
    (sample(Cell { ground: :den }), "your den"),
    (tiles.keeper, "the keeper"),
    (sample(Cell { ground: :cabin }), "his cabin"),
    (Tile { ..hive, glyphs: "H!" }, "damage shows"),
    (Tile { ..hive, glyphs: "H|" }, "found, and staked out"),
    (Tile { ..tiles.fence, glyphs: "H#" }, "fenced"),
  ]
}

fn sample(cell: Cell) -> Tile { tiles.tile_for(cell, 0, 1) }

fn put_lines(edit page: Frame, top: Int, text: Str) {
  for index, line in text.lines() { page.put(0, top + index, line, Style {}) }
}

fn put_legend(edit page: Frame, column: Int, title: Str, entries: [(Tile, Text)]) {
  page.put(column, 9, title, Style { bold: true })
  for index, (tile, meaning) in entries {
    page.put(column, 10 + index, tile.glyphs, tile.style())
    page.append(" {meaning}", Style {})
  }
}
