import colors { ColorSupport }
import ./sketch { Fate, site_that_is }

test "ground fades with age, and keeps its symbols to the oldest age there is" {
  memory = Memory { cell: Cell { ground: :forest }, day: 1 }
  ages = [0, 30, 90, 179].map(days => remembered(memory, 0, days))
  expect ages.all(
    tile => tile.glyphs == tile_for(memory.cell, 0, 1).glyphs and tile.ink != tile.paper
  )
  expect Set.of(ages.map(tile => tile.paper)).size == 4
}

test "a remembered site looks as it did on the day that it was seen" {
  (day, glyphs, ink) =
    each((7, "Y ", 0xffcf33), (8, "YY", 0x3a2600), (35, "YY", 0x3a2600), (36, "Y ", 0xffcf33))
  memory = Memory { cell: Cell { ground: :meadow, site: Site.new(:bee_tree) }, day: Day(day) }
  tile = remembered(memory, 0, days_ago: each(0, 100))
  expect tile.glyphs == glyphs and tile.ink == ink
}

test "the characters alone tell all the grounds, sites and creatures apart" {
  is_alternate = each(false, true)
  grounds = Ground.all.map(ground => ground_tile(ground, is_alternate))
  all = grounds + Kind.all.map(kind => ripe_tile(kind)) + [trunk, bridge, unknown, keeper, mother]
  expect Set.of(all.map(tile => copy tile.glyphs.trim())).size == all.size
}

fn Tile.is_visible_with(self, palette: ColorSupport) -> Bool {
  var screen = tui.Pane.new(4, 1, 0)
  _ = screen.push(tui.format_runs([tui.Run { text: "x", style: @style() }], palette))
  shown = screen.frame(0).runs()[0][0].style
  shown.color != shown.background
}

test "with 256 colors or more, no cell's symbol fades into its background" {
  palette = each(ColorSupport.ansi256, ColorSupport.true_color)
  var cells = Ground.all.flat_map(ground => [Cell { ground }, Cell { ground, trunk_years: 1 }])
  for kind in Kind.all {
    for fate in Fate.all {
      cells.push(Cell { ground: :meadow, site: site_that_is(fate, kind) })
    }
  }

  // These two spots have a ground's two tiles, and each food is ripe on one of these days.
  (spot, day) = each((Spot(0), Day(20)), (Spot(2), Day(60)))
  for cell in cells {
    expect tile_for(cell, spot, day).is_visible_with(palette)
    for days_ago in 0..180 {
      expect remembered(Memory { cell, day }, spot, days_ago).is_visible_with(palette)
    }
  }
}
