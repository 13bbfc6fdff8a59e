import ./sketch { site_that_is, summer_in, wait_until_turn }

test "each kind of cell has its name" {
  (symbol, text) = each(
    (".", "Meadow, in sight."),
    ("+", "Trail, in sight."),
    ("C", "Cabin, in sight."),
    (":", "Ford, in sight."),
    ("T", "Forest, in sight."),
    ("~", "River, in sight."),
    ("^", "Rock, in sight."),
    ("X", "Fallen tree, in sight."),
    ("=", "Log bridge, in sight."),
    ("Y", "Bee tree, in sight: ripe on day 8."),
    ("H", "Beehive, in sight: ripe on day 8."),
    ("%", "Berry patch, in sight: ripe on day 15."),
    ("G", "Berry garden, in sight: ripe on day 15."),
    ("f", "Fish run, in sight: ripe on day 55."),
    ("P", "Trout pond, in sight: ripe on day 55."),
  )
  expect mothers_cell(summer_in(["D{symbol}"]), 1) == text
}

test "each map says when it last saw a cell, and only the mother's says in sight" {
  var summer = summer_in(["D+........."])
  expect mothers_cell(summer, 3) == "Meadow, in sight." and cubs_cell(summer, 3) == "Never seen."
  expect mothers_cell(summer, 4) == "Never seen."
    and cubs_cell(summer, 1) == "Trail, seen on day 1."

  for _ in 0..5 { _ = summer.act(:call) }
  for _ in 0..9 { _ = summer.act(:walk(:east)) }
  expect summer.day() == 5 and mothers_cell(summer, 1) == "Trail, seen on day 4."
  expect cubs_cell(summer, 0) == "Den, seen on day 3."
}

fn as_seen(place: Site, day: Int) -> Text {
  describe(Memory { cell: Cell { ground: :meadow, site: place }, day: Day(day) }, "then")
}

test "a site's food and damage are as they stood on the day it was seen" {
  (raids, day, state) = each(
    (0, 7, "ripe on day 8"),
    (0, 8, "4 meals"),
    (0, 35, "4 meals"),
    (0, 36, "no food"),
    (1, 14, "3 meals, damaged"),
    (1, 15, "3 meals"),
    (3, 10, "1 meal, damaged"),
    (4, 10, "no food, damaged"),
  )
  hive = site_that_is(:damaged, :beehive, raids, day: 10)
  expect as_seen(hive, day) == "Beehive, then: {state}."
}

test "a failed crop isn't said to ripen" {
  expect as_seen(site_that_is(:failed, :berry_patch), 1) == "Berry patch, then: no food."
}

test "stakes take the place of damage, as in the site's mark, and then a fence does" {
  expect as_seen(site_that_is(:staked, :beehive, day: 10), 10)
    == "Beehive, then: 3 meals, staked out."
  expect as_seen(site_that_is(:fenced, :beehive), 1) == "Beehive, then: ripe on day 8, fenced."
}

test "the way there gives its turns, the day, and the way home unless it's to the den" {
  var summer = summer_in(["D.T~^"])
  _ = summer.act(:walk(:east))
  expect way_there(summer, 0) == "1 turn away. You'd arrive on day 1."
  expect way_there(summer, 1) == "You're here, 1 turn from the den."
  expect way_there(summer, 2) == "2 turns away. You'd arrive on day 2, 2 turns from the den."
  expect way_there(summer, 3) == "5 turns away. You'd arrive on day 3, 4 turns from the den."
  expect way_there(summer, Spot(each(4, 5))) == "You know no way there."
}

test "the snow comes first only if the way takes more turns than are left" {
  var summer = summer_in(["D~"])
  wait_until_turn(edit summer, 267)
  expect way_there(summer, 1)
    == "3 turns away. You'd arrive on day 90, too late for the 1 turn home."
  _ = summer.act(:wait)
  expect way_there(summer, 1) == "3 turns away. The snow would come first."
}

// Walks along the top row, as far as the snow allows.
fn walk_to(edit summer: Summer, goal: Spot) {
  while summer.mother.spot != goal and not summer.is_over() {
    _ = summer.act(:walk(if goal > summer.mother.spot { :east } else { :west }))
  }
}

test "with a true map, looking warns her exactly when she couldn't walk there and then home" {
  // Slow ground makes the way back differ from the way there.
  var summer = summer_in(["~TD.T~"])
  for spot in [0, 5, Spot(each(0..6))] { walk_to(edit summer, spot) }
  wait_until_turn(edit summer, 250)
  while not summer.is_over() {
    for cursor in 0..6 {
      var walker = copy summer
      walk_to(edit walker, cursor)
      has_arrived = walker.mother.spot == cursor
      walk_to(edit walker, summer.land.den)

      line = way_there(summer, cursor)
      is_warned = line.contains("too late for the") or line.contains("The snow would come first")
      expect is_warned == not (has_arrived and walker.is_in_den())
      expect line.contains("from the den") == (not is_warned and cursor != summer.land.den)
    }

    _ = summer.act(:wait)
  }
}
