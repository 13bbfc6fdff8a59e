// Sleeping early, with z.
import ./app { App }
import ./keyboard { map_in, press, valley_4_until_bedtime }
import ./sketch { app_in, expect_same_summer }

test "z sleeps only in the den, and only with enough fat" {
  (fat, keys) = each((79, ""), (100, "d"))
  var state = app_in(["D."], fat)
  _ = press(edit state, keys)
  before = copy state.family.summer
  expect press(edit state, "z").contains("You can only sleep in the den, with 80 kg of fat.")
  expect_same_summer(state.family.summer, before)
}

test "the keeper finds a raid while the bears sleep, as he does while they wait" {
  var sleeper = app_in(["DH" + ".".repeat(37) + "C"], fat: 80)
  _ = press(edit sleeper, "d" + ".".repeat(26) + " a")
  expect sleeper.family.summer.land.cells[1].site?.protection == :open
  var waiter = copy sleeper
  bedtime = copy sleeper.family.summer
  expect press(edit sleeper, "z").lines()[0] == press(edit waiter, ".".repeat(270)).lines()[0]
  (a, b) = (sleeper.family.summer, waiter.family.summer)
  expect a.land == b.land and (a.cub, a.mother) == (bedtime.cub, bedtime.mother)
  expect a.land.cells[1].site?.protection == :staked
}

test "in valley 4, a cub who's at play maps nothing more once her mother sleeps" {
  var state = App.new(4)
  bedtime = press(edit state, valley_4_until_bedtime)
  expect bedtime.contains("Day 42/90") and bedtime.contains("81/80 kg")
  expect bedtime.contains("Cub is playing") and bedtime.contains("Her map: 21%")
  young = copy state.family.summer.cub
  expect press(edit state, "z").contains("Sedge has seen 21% of the valley.")
  _ = press(edit state, "\r")
  daughter = state.family.summer.mother
  expect daughter.inherited == young.map and daughter.skills == young.skills
}

test "sleeping refreshes no memory, even beside the den, though waiting does" {
  (keys, glyphs) = each(("z", "Bb> "), (".", "Bb>>"))
  var state = app_in(["Df"], fat: 80)
  expect press(edit state, ".".repeat(129)).contains("Day 44/90")

  // For a bear who only waits, that brings the fish into season.
  expect map_in(press(edit state, "\t" + keys.repeat(33))).starts_with(glyphs)
  expect state.family.summer.cub.map.memories[1]?.day == if keys == "z" { 44 } else { 55 }
}

test "a hive that's staked out during her sleep is remembered as damaged, until it's seen again" {
  var state = app_in(["D...H" + ".".repeat(34) + "C"], fat: 80)
  _ = press(edit state, "dddd" + "c".repeat(17) + " aaaa")
  expect state.family.summer.land.cells[4].site?.protection == :open
  expect map_in(press(edit state, "z")).contains("H!")
  expect map_in(press(edit state, "\r")).contains("H!")
  expect state.family.summer.land.cells[4].is_fenced()
  expect map_in(press(edit state, "d")).contains("H#")
}
