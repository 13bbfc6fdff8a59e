import random
import ./app { App }
import ./family { Family }
import ./memory { Chart }
import ./mother { Inheritance }
import ./sketch { valley_of }

const changed = "The way isn't as you remember it."
const snow = "You smell snow."
const keeper = "You see the keeper."
const food = "You spot a feeding place."

// She remembers just the start of the top row.
fn app_in(remembered: Str, real: Str) -> App {
  past = valley_of([remembered])
  var map = Chart.blank()
  for spot in 0..remembered.size { map.look(past, spot, 0, 1) }
  season =
    Summer.new(valley_of(real.lines()), Inheritance { map, skills: Set(), fat: 0 }, random.new(1))
  App { seed: 1, family: Family { summer: season, rng: random.new(1) } }
}

// Returns where she stops, and the message.
fn App.trip(edit self, goal: Spot) -> (Int, Text) {
  @set_out(goal)
  (@family.summer.mother.spot, @message)
}

// The calls keep the cub from playing.
fn App.call_until(edit self, turn: Int) {
  while @family.summer.turn < turn { @act(:call) }
}

test "she stops when a cell ahead is barred or slower, and not when it's just different" {
  (remembered, real, stops) = each(
    ("+", "X", true),
    ("=", "~", true),
    ("~", "=", false),
    ("T", "+", false),
    (":", "=", false),
    ("~", "~", false),
  )
  var state = app_in("D....{remembered}.", "D....{real}.")
  goal = each(5, 6)
  expect state.trip(goal) == if stops { (2, changed) } else { (goal, "") }
}

test "a fallen tree that isn't on the way doesn't stop her" {
  var state = app_in("D....+", "D....X")
  expect state.trip(4) == (4, "")
}

test "a site stops her only where her map was blank, even on the last step" {
  (remembered, goal, stop, message) =
    each(("D....", 4, 2, food), ("D....", 2, 2, food), ("D....%", 4, 4, ""))
  var state = app_in(remembered, "D....%")
  expect state.trip(goal) == (stop, message) and (state.goal is none) == (stop == goal)
}

test "the snow warning doesn't stop her on her way to the den" {
  (goal, stop, message) = each((0, 0, ""), (1, 3, snow), (3, 3, snow))
  var state = app_in("", "D....")
  for _ in 0..4 { state.act(:walk(:east)) }
  state.call_until(230)
  expect state.trip(goal) == (stop, message)
}

test "the keeper stops her as he comes into sight, and not while he stays there" {
  var state = app_in("H.D.......C", "H.D.......C")
  expect state.trip(7) == (5, keeper)
  expect state.trip(7) == (7, "")
}

test "when one step brings several things, the first is the message" {
  // With no farms to visit, the keeper stays at his cabin. She sees all of column 4 from column 1.
  (ahead, turn, below, message) = each(
    ("X", 230, "C", changed),
    ("%", 230, "C", snow),
    ("%", 0, "C", keeper),
    ("%", 0, ".", food),
  )
  var state = app_in(if ahead == "X" { "D...+" } else { "" }, "D...{ahead}\n....{below}")
  state.call_until(turn)
  expect state.trip(if ahead == "X" { 4 } else { 3 }) == (1, message)
}
