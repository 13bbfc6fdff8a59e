import ./keyboard { map_in, press }
import ./memory { Chart }
import ./sketch { app_in, summer_in, valley_of, waking_in }

test "a memory from this summer is as old as the days since" {
  var summer = summer_in(["D%......"])
  for _ in 0..6 { _ = summer.act(:walk(:east)) }
  while summer.day() < 60 { _ = summer.act(:call) }

  mothers = summer.mother.seen.memories[1] else panic("she walked over it")
  cubs = summer.cub.map.memories[1] else panic("so did the cub")
  expect mothers.day == 2 and mother_tile(summer, 1) == tiles.remembered(mothers, 1, days_ago: 58)
  expect cubs.day == 2 and cub_tile(summer, 1) == tiles.remembered(cubs, 1, days_ago: 58)
}

test "an inherited memory goes on aging, but not during the winter" {
  land = valley_of(["D......."])
  var map = Chart.blank()
  map.look(land, 7, 0, 30)
  summer = waking_in(land, map)
  expect mother_tile(summer, 7)
    == tiles.remembered(Memory { cell: land.cells[7], day: 30 }, 7, days_ago: 61)
}

test "the map shows what she sees or has seen, and nothing else" {
  var state = app_in(["Y.D.........H"])
  start = press(edit state, "")
  expect start.contains("Y ") and not start.contains(",H")
  later = press(edit state, "ddddddd")
  expect later.contains("Y ") and later.contains(",H")

  // Honey is in season now, but she remembers the tree as it was.
  ripe = press(edit state, ".".repeat(20))
  expect ripe.contains("HH") and not ripe.contains("YY")
}

test "a raid shows its damage, then stakes, and next year a fence" {
  var state = app_in(["DH" + ".".repeat(37) + "C"], fat: 80)
  raid = press(edit state, "d" + ".".repeat(26) + " ")
  expect raid.contains("Damage shows for 5 days.") and not raid.contains("@")
  expect press(edit state, "cdd").contains("H!")
  visit = press(edit state, "c".repeat(8))
  expect visit.contains("H|") and visit.contains("@")
  spring = press(edit state, "aaaz\r")
  expect spring.contains("hammering") and spring.contains("H#")
  expect press(edit state, "d").contains("A fence.")
}

test "a stake that no bear saw is on neither map, this year or next" {
  var state = app_in(["D....H" + ".".repeat(33) + "C"], fat: 80)
  _ = press(edit state, "dcdcdcdcd" + ".".repeat(15) + "c acacacacac")
  expect state.family.summer.land.cells[5].site?.protection == :staked

  // Hers, the cub's, the cub's in winter, and the daughter's. The calls keep the cub from straying.
  for keys in ["", "\t", "c".repeat(270), "\r"] {
    map = map_in(press(edit state, keys))
    expect map.contains("H!") and not map.contains("H|") and not map.contains("H#")
  }

  expect state.family.summer.land.cells[5].is_fenced()
}

test "a cub who was out when the snow fell is in the den on the winter's map" {
  var state = app_in(["D..."], fat: 80)
  while state.family.summer.cub.spot == 0 { state.act(:wait) }
  winter = press(edit state, each("z", ".").repeat(270))
  expect state.family.summer.cub.spot != 0 and winter.contains("curls round her cub in the den")
  expect map_in(winter).starts_with("Bb")
}
