test "ground fades with age, and keeps its symbols to the oldest age there is" {
  memory = Memory { cell: Cell { ground: :forest }, day: 1 }
  ages = [0, 30, 90, 179].map(days => remembered(memory, 0, days))
  expect ages.all(
    tile => tile.glyphs == tile_for(memory.cell, 0, 1).glyphs and tile.ink != tile.paper
  )
  expect Set.of(ages.map(tile => tile.paper)).size == 4
}
