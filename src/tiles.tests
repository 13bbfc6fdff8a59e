test "ground fades with age, and keeps its symbols to the oldest age there is" {
  memory = Memory { cell: Cell { ground: :forest }, day: 1 }
  ages = [0, 30, 90, 179].map(days => remembered(memory, 0, days))
  expect ages.all(
    tile => tile.glyphs == tile_for(memory.cell, 0, 1).glyphs and tile.ink != tile.paper
  )
  expect Set.of(ages.map(tile => tile.paper)).size == 4
}

test "a remembered site looks as it did on the day that it was seen" {
  (day, glyphs, ink) =
    each((7, "Y ", 0xffcf33), (8, "YY", 0x3a2600), (35, "YY", 0x3a2600), (36, "Y ", 0xffcf33))
  memory = Memory { cell: Cell { ground: :meadow, site: Site.new(:bee_tree) }, day: Day(day) }
  tile = remembered(memory, 0, days_ago: each(0, 100))
  expect tile.glyphs == glyphs and tile.ink == ink
}

test "the characters alone tell all the grounds, sites and creatures apart" {
  is_alternate = each(false, true)
  grounds = Ground.all.map(ground => ground_tile(ground, is_alternate))
  all = grounds + Kind.all.map(kind => ripe_tile(kind)) + [trunk, bridge, unknown, keeper, mother]
  expect Set.of(all.map(tile => copy tile.glyphs.trim())).size == all.size
}
