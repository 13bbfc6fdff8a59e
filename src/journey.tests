import random
import ./app { App }
import ./grid { Direction, cell_count }
import ./keyboard { lines_after, press, travel, valley_4_until_bedtime }
import ./onlooker { known_cells }
import ./sketch {
  app_in, app_of, expect_same_summer, map_of, set_fate, valley_of, waking_in, waking_with_old_map,
}
import ./words

const changed = "The way isn't as you remember it."
const smell = "You smell snow."
const keeper = "You see the keeper."
const food = "You spot a feeding place."

// She remembers just the start of the top row.
fn app_remembering(remembered: Str, real: Str) -> App {
  map = map_of(valley_of([remembered]), day: 1, cells: remembered.size)
  app_of(waking_in(valley_of(real.lines()), map))
}

// Returns where she stops, and the message.
fn App.trip(edit self, goal: Spot) -> (Int, Text) {
  @set_out(goal)
  (@family.summer.mother.spot, @message)
}

// The calls keep the cub from playing.
fn App.call_until(edit self, turn: Int) {
  while @family.summer.turn < turn { @act(:call) }
}

test "she stops when a cell ahead is barred or slower, and not when it's just different" {
  (remembered, real, stops) = each(
    ("+", "X", true),
    ("=", "~", true),
    ("~", "=", false),
    ("T", "+", false),
    (":", "=", false),
    ("~", "~", false),
  )
  var state = app_remembering("D....{remembered}.", "D....{real}.")
  goal = each(5, 6)
  expect state.trip(goal) == if stops { (2, changed) } else { (goal, "") }
}

test "a fallen tree that isn't on the way doesn't stop her" {
  var state = app_remembering("D....+", "D....X")
  expect state.trip(4) == (4, "")
}

test "a site stops her only where her map was blank, even on the last step" {
  (remembered, goal, stop, message) =
    each(("D....", 4, 2, food), ("D....", 2, 2, food), ("D....%", 4, 4, ""))
  var state = app_remembering(remembered, "D....%")
  expect state.trip(goal) == (stop, message) and (state.goal is none) == (stop == goal)
}

test "the snow warning doesn't stop her on her way to the den" {
  (goal, stop, message) = each((0, 0, ""), (1, 3, smell), (3, 3, smell))
  var state = app_remembering("", "D....")
  for _ in 0..4 { state.act(:walk(:east)) }
  state.call_until(230)
  expect state.trip(goal) == (stop, message)
}

test "the keeper stops her as he comes into sight, and not while he stays there" {
  var state = app_remembering("H.D.......C", "H.D.......C")
  expect state.trip(7) == (5, keeper)
  expect state.trip(7) == (7, "")
}

test "when one step brings several things, the first is the message" {
  // With no farms to visit, the keeper stays at his cabin. She sees all of column 4 from column 1.
  (ahead, turn, below, message) = each(
    ("X", 230, "C", changed),
    ("%", 230, "C", smell),
    ("%", 0, "C", keeper),
    ("%", 0, ".", food),
  )
  var state = app_remembering(if ahead == "X" { "D...+" } else { "" }, "D...{ahead}\n....{below}")
  state.call_until(turn)
  expect state.trip(if ahead == "X" { 4 } else { 3 }) == (1, message)
}

fn is_visible(summer: Summer, spot: Spot?) -> Bool {
  spot is some(target) and onlooker.sees(summer.land, summer.mother.spot, 3, target)
}

// Walks the onlooker's way a step at a time, and judges each by the real valley that's in sight.
// Returns the message.
fn walk_by_hand(edit summer: Summer, way: [Spot], goal: Spot) -> Text {
  known = known_cells(summer)
  for index, next in way {
    before = copy summer
    direction =
      Direction.all.first_where(toward => grid.neighbor(before.mother.spot, toward) == next)
    _ = summer.act(:walk(direction else panic("it's next door")))
    if summer.turn == 270 { break }

    in_sight = grid.spots_where(spot => is_visible(summer, spot))
    for spot in way[index + 1..].filter(ahead => in_sight.has(ahead)) {
      real = summer.land.cells[spot]
      is_slower = onlooker.crossing_turns(real) > onlooker.crossing_turns(known[spot])
      if onlooker.is_closed(real) or is_slower { return changed }
    }

    if (snow.is_warning_due(before), snow.is_warning_due(summer)) == (false, true)
        and goal != summer.land.den {
      return smell
    }

    if is_visible(summer, summer.keeper?.spot) and not is_visible(before, before.keeper?.spot) {
      return keeper
    }

    if in_sight.any(spot => summer.land.cells[spot].site is not none and not known.has(spot)) {
      return food
    }

    if before.cub.mood is :curious and summer.cub.mood is :playing(_) {
      return words.cub_runs_off(summer.turn)
    }
  }

  ""
}

test "all summer, each journey is the onlooker's walk by hand, and stops where that does" (
  seed: u32,
) {
  var state = app_of(waking_with_old_map(seed, looks: 60, winters: 4)), rng = random.new(seed)
  var walker = copy state.family.summer
  while not walker.is_over() {
    goal: Spot = rng.below(cell_count)
    way = onlooker.quickest_way(known_cells(walker), walker.mother.spot, goal) else []
    message = walk_by_hand(edit walker, way, goal)
    state.set_out(goal)
    expect_same_summer(state.family.summer, walker)

    // The winter's page shows no message.
    if not way.is_empty() and not walker.is_over() { expect state.message == message }
  }
}

test "in valley 4, xng travels to the berry patch" {
  var state = App.new(4)
  screen = travel(edit state, "xng", "wdddwwwddwwddd")
  expect screen.contains("Day 6/90") and screen.contains("Her map: 10%")
  expect state.message == "The cub runs off after a butterfly."
  expect lines_after(edit state, "x")[0] == "Berry patch, in sight: ripe on day 15."
}

test "on her own cell or with no way, g leaves her looking, with the goal that she had" {
  var state = App { ..app_in(["D..^"]), goal: 2 }
  looking = press(edit state, each("x", "xddd", "xdddd"))
  expect travel(edit state, "g", "") == looking and state.goal == 2
}

test "g goes on from wherever she has strayed to, and a new goal replaces the old" {
  (keys, by_hand) = each(("sg", "swdd"), ("xsg", "s"))
  var state = App { ..app_in(["D..", "..."]), goal: 2 }
  _ = travel(edit state, keys, by_hand)
  expect travel(edit state, "g", "").contains("Press x to choose where to go.")
}

test "the goal is forgotten once she has walked over it by hand, and at winter" {
  var state = App { ..app_in(["D..."], fat: 80), goal: 2 }
  _ = press(edit state, each("ddd", "z\r", ".".repeat(270) + "\r", "d" + ".".repeat(270) + "\r"))
  expect travel(edit state, "g", "").contains("Press x to choose where to go.")
}

test "a journey ends when the snow falls" {
  var state = app_in(["D..."], fat: 100)
  _ = press(edit state, ".".repeat(268))
  expect travel(edit state, "xdddgg", "dd").contains("in a cold scrape")
}

test "in valley 4, she stops for a new feeding place on her way to the fish" {
  var state = App.new(4)
  expect travel(edit state, "xnng", "aaaaaawww").contains("Day 5/90")
  expect state.message == "You spot a feeding place."
  expect lines_after(edit state, "x") == ["River, in sight.", "You're here, 11 turns from the den."]
  arrived = press(edit state, "xcg")
  expect arrived.contains("Day 6/90") and arrived.contains("A fish run.")
  expect travel(edit state, "g", "").contains("Press x to choose where to go.")
}

test "in valley 4, the daughter stops for each fallen tree, and finds a way round" {
  var state = App.new(4)
  _ = press(edit state, valley_4_until_bedtime + "z\r")
  expect lines_after(edit state, "xn") == [
    "Berry patch, seen on day 37 last year: 1 meal.",
    "20 turns away. You'd arrive on day 7, 20 turns from the den.",
  ]
  for steps in ["wdddw", "w", "dd"] {
    expect travel(edit state, "g", steps).contains("The way isn't as you remember it.")
  }

  arrived = travel(edit state, "g", "dwwdwwwwwwwd")
  expect arrived.contains("Day 10/90") and arrived.contains("A berry patch.")
}

test "in valley 4, she stops once for the smell of snow" {
  var state = App.new(4)
  _ = press(edit state, ".".repeat(228))
  expect travel(edit state, "xng", "wdd").contains("Day 78/90")
    and state.message == "You smell snow."
  expect travel(edit state, "g", "dwwwddwwddd").contains("Day 82/90") and state.goal is none
}

test "in valley 4, she sets out even though the snow would come first" {
  var state = App.new(4)
  expect lines_after(edit state, ".".repeat(255) + "xn")[1]
    == "15 turns away. You'd arrive on day 90, too late for the 15 turns home."
  expect lines_after(edit state, "x.xn")[1] == "15 turns away. The snow would come first."
  expect travel(edit state, "g", "w").contains("You smell snow.")
  expect travel(edit state, "g", "ddd").contains("The cub runs off")
  expect travel(edit state, "g", "wwwddwwdd").contains("The family lasted 1 summer")
}

test "she's given a way to a hive that has been fenced, until she sees the fence" {
  (picture, meets_keeper) = each(("....D.T..H", false), ("C...D.T..H", true))
  var land = valley_of([picture])
  set_fate(edit land, 9, :damaged)
  map = map_of(land, day: 20)
  set_fate(edit land, 9, :fenced)

  var state = app_of(waking_in(land, map))
  expect not press(edit state, "").contains("@")
  expect lines_after(edit state, "xn") == [
    "Beehive, seen on day 20 last year: 3 meals, damaged.",
    "6 turns away. You'd arrive on day 3, 6 turns from the den.",
  ]
  stopped = travel(edit state, "g", "dd")
  expect stopped.contains("H#") and stopped.contains("@") == meets_keeper
  expect state.message == "The way isn't as you remember it."
  expect travel(edit state, "g", "").contains("You know no way there.")
}
