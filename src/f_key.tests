// Pressing f, and fg. meals.tests has more on which sites are offered, and in what order.
import ./app { App }
import ./grid
import ./keyboard {
  frame_after, lines_after, press, travel, valley_4_until_bedtime, valley_4_until_day_20,
}
import ./meals { nothing_left, out_of_reach }
import ./site
import ./sketch { app_in, app_of, expect_same_summer, set_fate, site_that_is, valley_of, waking_in }

// One of the two lines, after each of several presses of f.
fn offered(edit state: App, presses: Int, line: Int) -> List<Text> {
  List.filled_by(presses, _ => copy lines_after(edit state, "f")[line])
}

test "in valley 4, f offers the berries before the nearer fish, and g sets out for them" {
  var state = App.new(4), by_n = App.new(4)
  berries = lines_after(edit state, "f")
  expect berries == [
    "Berry patch, seen on day 15 last year: 7 meals.",
    "15 turns away. You'd arrive on day 6, 15 turns from the den.",
  ]
  expect lines_after(edit state, "f") == [
    "Fish run, seen on day 55 last year: 7 meals.",
    "14 turns away. You'd arrive on day 5, 14 turns from the den.",
  ]
  expect lines_after(edit state, "f") == berries
  expect press(edit state, "g") == press(edit by_n, "xng") and state.goal == by_n.goal
  expect_same_summer(state.family.summer, by_n.family.summer)
}

test "in valley 4, f goes to the berries from a rock, and on the cub's map" {
  (keys, line) = each(
    ("xssf", "Berry patch, seen on day 15 last year: 7 meals."),
    ("\tf", "Never seen."),
    ("xss\tf", "Never seen."),
  )
  var state = App.new(4), by_n = App.new(4)
  _ = press(edit by_n, "xn")
  expect lines_after(edit state, keys)[0] == line and state.cursor == by_n.cursor
}

test "in valley 4, f starts underfoot, and passes over the patch that she ate bare" {
  var state = App.new(4)
  expect press(edit state, valley_4_until_day_20).contains("Day 20/90")
  expect offered(edit state, 5, line: 0) == [
    "Berry patch, in sight: 7 meals.",
    "Berry patch, seen on day 19: 7 meals.",
    "Berry patch, seen on day 7: ripe on day 15.",
    "Fish run, seen on day 55 last year: 7 meals.",
    "Berry patch, in sight: 7 meals.",
  ]
  expect state.cursor == state.family.summer.mother.spot
  expect offered(edit state, 2, line: 1).all(way => way.starts_with("7 turns away."))
}

test "in valley 4, fg leaves her looking if the next meal is underfoot" {
  var state = App.new(4)
  looking = press(edit state, valley_4_until_day_20 + "fge")
  expect looking.contains("Day 20/90") and looking.contains(" 21/80 kg")
  expect lines_after(edit state, "")
    == ["Berry patch, in sight: 7 meals.", "You're here, 19 turns from the den."]
  fed = press(edit state, "xe")
  expect fed.lines()[21] == "You strip a berry bush. +3 kg" and fed.contains(" 24/80 kg")
}

test "in valley 4, f offers the berries until she'd arrive too late for them" {
  var state = App.new(4)
  last_chance = lines_after(edit state, ".".repeat(128) + "f")
  expect last_chance[0].starts_with("Berry patch")
  expect last_chance[1] == "15 turns away. You'd arrive on day 48, 15 turns from the den."
  fish = lines_after(edit state, "x.f")
  expect fish[0].starts_with("Fish run") and lines_after(edit state, "f") == fish
}

test "in valley 4, f offers the daughter the patches that her mother ate bare" {
  var state = App.new(4)
  _ = press(edit state, valley_4_until_bedtime + "z\r")
  for (day, crop, turns) in [
    (39, "no food", 15),
    (32, "no food", 19),
    (29, "no food", 19),
    (37, "1 meal", 20),
  ] {
    lines = lines_after(edit state, "f")
    expect lines[0] == "Berry patch, seen on day {day} last year: {crop}."
    expect lines[1].starts_with("{turns} turns away.")
  }
}

test "f passes over a failed crop and a fence, but not stakes, the keeper or a food that's new" {
  var land = valley_of([".%HC", "GD..", ".f.."])
  set_fate(edit land, 1, :failed)
  set_fate(edit land, 40, :fenced)
  land.cells[2].site = site_that_is(:staked, :beehive, raids: 2, day: 19)

  var state = app_of(waking_in(land, skills: Set.of([site.Food.berries])))
  expect press(edit state, "c".repeat(57)).contains("Day 20/90")
  expect state.family.summer.keeper is some(person) and grid.is_within(person.spot, 2, 1)
  hive = "Beehive, in sight: 2 meals, staked out."
  expect offered(edit state, 3, line: 0) == [hive, "Fish run, in sight: ripe on day 55.", hive]
}

test "in valley 10, f offers a meal that she couldn't get home from, and says so" {
  var state = App.new(10)
  _ = press(
    edit state,
    "fg{".".repeat(10)}aaaasss........ceeeesssaaceeeeceeeeaaaaaaaasaaceeeeceeeewwwwwwwaw"
      + "fgceeeefgdddssssdddddddddfgceeeeceeee",
  )
  expect lines_after(edit state, "f") == [
    "Fish run, seen on day 35: ripe on day 55.",
    "43 turns away. You'd arrive on day 75, too late for the 47 turns home.",
  ]
  fish = state.cursor
  _ = press(edit state, "ggg")
  expect state.family.summer.mother.spot == fish
}

test "in valley 4, f gives the very same screen if the soonest crop has failed unseen" {
  var whole = App.new(4)
  screen = frame_after(edit whole, "f").runs()
  var land = copy whole.family.summer.land
  set_fate(edit land, whole.cursor else panic("there's a meal"), :failed)

  bear = whole.family.summer.mother
  var failed = app_of(waking_in(land, bear.inherited, bear.skills))
  expect land != whole.family.summer.land and frame_after(edit failed, "f").runs() == screen
}

test "in valley 4, f leaves her goal as it was" {
  var state = App.new(4)
  expect press(edit state, "xnng").contains("Day 5/90")
  goal = state.goal
  for (site, way) in [
    ("Berry patch", "26 turns"),
    ("Fish run", "1 turn"),
    ("Fish run", "8 turns"),
  ] {
    lines = lines_after(edit state, "f")
    expect lines[0].starts_with(site) and lines[1].starts_with("{way} away.")
    expect (state.cursor == goal) == (way == "1 turn")
  }

  expect press(edit state, "xg").contains("A fish run.") and state.family.summer.mother.spot == goal
}

test "after f, the screen and the other keys are as for any look" {
  var state = App.new(4), by_n = App.new(4)
  keys = each("", "x", "\x1b", "n", "w", "\t", "?f", "qf", "e.cz")
  expect press(edit state, "f" + keys) == press(edit by_n, "xn" + keys)
  expect state.cursor == by_n.cursor and state.family.summer.turn == 0
}

test "f does nothing in winter, even once the family has died out" {
  var state = app_in(["Df"], fat: each(0, 80))
  winter = press(edit state, "c".repeat(270))
  message = copy state.message
  expect press(edit state, "f") == winter and state.cursor is none and state.message == message
}

test "in valley 4, f says when there's nothing left, and ends any looking" {
  var state = App.new(4)
  last_chance = lines_after(edit state, ".".repeat(225) + "f")
  expect last_chance[0].starts_with("Fish run")
  expect last_chance[1] == "14 turns away. You'd arrive on day 80, 14 turns from the den."
  screen = press(edit state, "x." + each("f", "xf"))
  expect screen.lines()[21] == "There's nothing left to eat on your map."
  expect screen.contains("Day 76/90") and state.cursor is none and state.family.summer.turn == 226
}

test "in valley 120, f tells the daughter that she knows no way to food, until its season is over" {
  (turn, keys, day, message) = each(
    (0, "f", 1, out_of_reach),
    (0, "xf", 1, out_of_reach),
    (0, "fg", 1, out_of_reach),
    (143, "f", 48, out_of_reach),
    (144, "f", 49, nothing_left),
  )
  var state = App.new(120)
  _ = press(
    edit state,
    "waaaaawawawaawwawwwaaaceeeeesassssasa....ceeeeeeedwdddddddsssssceeeeeee"
      + "wwwdddceeeeeeeddwwwwceeeeeeesssssdddsz\r",
  )
  screen = press(edit state, ".".repeat(turn) + keys)
  expect screen.contains("Day {day}/90") and state.family.summer.turn == turn
  expect screen.lines()[21] == message and state.cursor is none
}

test "in valley 4, fg holds still once no meal is left, and a later g goes on to her old goal" {
  var state = App.new(4)
  _ = press(edit state, ".".repeat(225) + "fgc")
  goal = state.goal
  for _ in 0..2 {
    screen = travel(edit state, "fg", "")
    expect screen.contains("Day 78/90") and screen.contains(nothing_left) and state.goal == goal
  }

  stopped = press(edit state, "g")
  expect stopped.contains("Day 80/90") and stopped.contains("You spot a feeding place.")
}

test "in valley 4, with no meal and no goal, only a second g asks where to go" {
  var state = App.new(4)
  expect lines_after(edit state, ".".repeat(226) + "fg")[0] == nothing_left
  expect lines_after(edit state, "g")[0] == "Press x to choose where to go."
}

test "after an f that offers nothing, g goes on once any other key has come between" {
  var state = App { ..app_in(["D.."]), goal: 2 }
  _ = press(edit state, "f" + each("g", "\t", "y", "\r", "e", "z", "xx", "? ", "qn"))
  expect state.family.summer.turn == 0
  _ = travel(edit state, "g", "dd")
}

test "in valley 4, an f that only closes the help or cancels a quit doesn't hold g back" {
  var state = App.new(4)
  stopped = press(edit state, ".".repeat(225) + "fgc" + each("?", "q") + "fg")
  expect stopped.contains("Day 80/90") and stopped.lines()[21] == "You spot a feeding place."
}

test "in valley 4, fg holds still even with Ctrl-A between the two" {
  var state = App.new(4)
  _ = press(edit state, ".".repeat(225) + "fgcf")
  screen = travel(edit state, "\x01g", "")
  expect screen.contains("Day 78/90") and screen.lines()[21] == nothing_left
}
