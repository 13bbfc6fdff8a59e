import random
import ./app { App }
import ./family { Family }
import ./grid { Direction }
import ./keyboard { press }
import ./memory { Chart }
import ./onlooker
import ./sketch { app_in, map_of, summer_in, valley_of, waking_in }
import ./valley { Valley }
import ./winter
import ./words

fn Summer.go(edit self, direction: Direction, steps: Int) {
  for _ in 0..steps { _ = @act(:walk(direction)) }
}

// She waits where she is until she's warned.
fn Summer.turns_left_at_warning(edit self) -> Int {
  while not is_warning_due(self) { _ = @act(:wait) }
  270 - @turn
}

// The den is at the west end of a straight way, which has `midpoint` 10 cells along. A slow way
// round, out of sight of that cell, joins it after `length` cells, and takes 25 turns more.
fn two_ways(length: Size, midpoint: Str) -> Valley {
  straight = "D{".".repeat(9)}{midpoint}{".".repeat(length - 10)}"
  sides = "~{"^".repeat(length - 1)}~"
  round = "{"T".repeat(17)}{".".repeat(length - 16)}"
  valley_of([straight, sides, round])
}

// She has walked the slow way to where the two join. If she remembers the midpoint, she remembers
// all of the straight way.
fn after_going_round(length: Size, remembered: Str?, real: Str) -> Summer {
  map = remembered.map(midpoint => map_of(two_ways(length, midpoint), day: 1, cells: length + 1))
  var summer = waking_in(two_ways(length, real), map else Chart.blank())
  summer.go(:south, 2)
  summer.go(:east, length)
  summer.go(:north, 2)
  summer
}

test "a fallen tree that she hasn't seen doesn't bring the warning forward" {
  (real, real_turns) = each((".", 20), ("X", 45))
  var summer = after_going_round(20, remembered: ".", real: real)
  expect onlooker.fewest_turns(
    onlooker.real_cells(summer.land),
    summer.mother.spot,
    summer.land.den,
  ) == real_turns
  expect summer.mother.turns_home(summer.land.den) == 20
  expect summer.turns_left_at_warning() == 39 and summer.day() == 78
}

test "her way home takes each cell as she remembers it, whatever is there now" {
  (remembered, way_home) = each((".", 36), ("=", 36), ("T", 37), ("~", 38), ("X", 61))
  var summer = after_going_round(36, remembered, real: each(".", "~", "X"))
  expect summer.turns_left_at_warning() == way_home + 6
}

test "her way home crosses no blank cell" {
  var summer = after_going_round(36, remembered: none, real: ".")
  expect summer.turns_left_at_warning() == 61 + 6
}

test "what she has seen this summer replaces what she remembered" {
  (remembered, real, way_home) = each((".", "X", 61), ("X", ".", 36))
  var summer = after_going_round(36, remembered, real)
  summer.go(:west, 23)
  summer.go(:east, 23)
  expect summer.turns_left_at_warning() == way_home + 6
}

test "a bear who turns back as soon as she's warned gets home, even from a swim downriver" {
  var summer = summer_in(["D" + each(".", "T", "~").repeat(39)])
  for _ in 0..each(190..196) { _ = summer.act(:wait) }
  while not is_warning_due(summer) { summer.go(:east, 1) }
  summer.go(:west, summer.mother.spot)
  expect summer.is_in_den() and not summer.is_over()
}

test "wherever she roams with an old map, her way home is the quickest that it shows" (seed: u32) {
  first = Family.new(seed).summer
  var land = copy first.land, rng = random.new(seed)
  for _ in 0..3 { winter.pass(edit land, edit rng) }
  var summer = waking_in(land, first.mother.inherited)
  while not summer.is_over() {
    // She goes on until something stops her.
    summer.go(Direction.all[rng.below(4)], rng.between(1, 12)) catch _ {}
    known = onlooker.known_cells(summer)
    expect summer.mother.turns_home(land.den)
      == onlooker.fewest_turns(known, summer.mother.spot, land.den)
  }
}

test "from day 78, a bear who's out is told to go home" {
  var state = app_in(["D."])
  expect not press(edit state, "d" + ".".repeat(229)).contains("Snow is coming")
  warning = press(edit state, ".")
  expect warning.contains("Day 78/90") and warning.contains("you'll need 20 kg more")
  expect not press(edit state, "a").contains("Snow is coming")
}

test "a bear who lingers at the fish run is told to go home" {
  var state = app_in(["Df"])
  screen = press(edit state, "d" + ".".repeat(260))
  expect screen.contains("Day 88/90") and screen.contains("Snow is coming")
}

test "in valley 25, a bear at the far berry patch is warned in time to get home" {
  var state = App.new(25)
  state.is_showing_cubs_map = each(false, true)
  expect press(edit state, "ssssssaaaasaaassaaaaaawwaaaaawawwawwww").contains("A berry patch.")
  expect state.family.summer.mother.turns_home(state.family.summer.land.den) == 40
  expect not press(edit state, ".".repeat(183)).contains("Snow is coming")

  warned = press(edit state, ".")
  expect warned.contains("Day 75/90") and state.family.summer.turn == 270 - 46
  expect warned.lines()[23] == "Snow is coming. Get back to the den (), or you'll need 20 kg more."

  home = press(edit state, "ssssddsdssddddssddddddwdddddwdwdwwwwww")
  expect state.family.summer.is_in_den()
  expect home.contains("Day 89/90") and not home.contains("Snow is coming")
}

test "the snow warning keeps the bottom line while looking" {
  var state = app_in(["D."])
  expect press(edit state, "d" + ".".repeat(230) + "x").lines()[23].starts_with("Snow is coming")
}

test "from day 78, a bear who's out is warned of the snow, wherever she is and whatever she does" {
  place = each(".", "T", "~", "C", "Y", "%", "f", "H", "G", "P")
  var state = app_in(["D{place}"], fat: each(0, 80))
  state.act(:walk(:east))
  while state.family.summer.day() < 77 { state.act(:wait) }
  while not state.family.summer.is_over() {
    state.act(:eat)
    screen = press(edit state, "")
    expect screen.contains("you'll need 20 kg more.") == (state.family.summer.day() >= 78)
    expect screen.contains(state.message) and screen.contains(words.hint(state.family))
    state.act(:wait)
  }
}
