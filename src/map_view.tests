import ./memory { Chart }
import ./sketch { summer_in, valley_of, waking_in }

test "a memory from this summer is as old as the days since" {
  var season = summer_in(["D%......"])
  for _ in 0..6 { _ = season.act(:walk(:east)) }
  while season.day() < 60 { _ = season.act(:call) }

  mothers = season.mother.seen.memories[1] else panic("she walked over it")
  cubs = season.cub.map.memories[1] else panic("so did the cub")
  expect mothers.day == 2 and mother_tile(season, 1) == tiles.remembered(mothers, 1, days_ago: 58)
  expect cubs.day == 2 and cub_tile(season, 1) == tiles.remembered(cubs, 1, days_ago: 58)
}

test "an inherited memory goes on aging, but not during the winter" {
  land = valley_of(["D......."])
  var map = Chart.blank()
  map.look(land, 7, 0, 30)
  season = waking_in(land, map)
  expect mother_tile(season, 7)
    == tiles.remembered(Memory { cell: land.cells[7], day: 30 }, 7, days_ago: 61)
}
