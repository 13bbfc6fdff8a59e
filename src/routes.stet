// Finding a way from one spot to another.
//
// There are two searches. Each finds a quickest way, but they choose differently in a tie, so
// neither can take the other's place without changing the game.
// - `world_way` is for all that the player doesn't steer. Each valley's trails, the first bear's
//   map, and where the cub and the keeper walk all depend on its ties.
// - `journey_way` is for a way that the player is shown or travels. Its ties follow NOTES.md.
import graph
import ./grid { Spot, Step, cell_count }
import ./valley { Turns, Valley }

// `turns` is what the steps cost in all. The start isn't one of them.
pub data Way { steps: List<Step>, turns: Size }

// The way to whichever goal is cheapest to reach. `cost` is the price of stepping onto a spot, or
// none if that's impossible. A tie goes to the way that the search meets first.
pub fn world_way(start: Spot, is_goal: fn(Spot) -> Bool, cost: fn(Spot) -> Int?) -> Way? {
  var search = graph.Search.new(cell_count)
  search.start([graph.Step { to: start, cost: 0 }])
  while search.next() is some((spot, turns)) {
    if is_goal(spot) {
      path = search.paths.path(spot) else panic("the search has just reached this spot")
      return Way { steps: steps_through(path.nodes), turns }
    }

    for step in grid.steps_from(spot) {
      price = cost(step.to) else continue
      _ = search.relax(graph.Step { to: step.to, cost: u32(price) })
    }
  }

  none
}

fn steps_through(spots: [u32]) -> List<Step> {
  List.filled_by(spots.size - 1, at => grid.step_between(spots[at], spots[at + 1]))
}

// The `world_way` over the real ground, to any spot within `range` of `goal`.
pub fn world_way_on_foot(land: Valley, start: Spot, goal: Spot, range: u8 = 0) -> Way? {
  world_way(
    start,
    spot => grid.is_within(goal, spot, range),
    spot => land.cells[spot].turns_to_enter(),
  )
}

// In a tie, each step takes the first of north, east, south and west that's on a quickest way.
pub fn journey_way(start: Spot, goal: Spot, cost: fn(Spot) -> Turns?) -> Way? {
  turns_from = turns_to_goal(start, goal, cost)
  turns = try turns_from[start]
  var steps = List<Step>(), here = start
  while here != goal {
    step = grid.steps_from(here).first_where(
      next => cost(next.to) is some(price)
        and turns_from[next.to] is some(rest)
        and turns_from[here] == price + rest
    ) else panic("the search came here from a neighbor")
    steps.push(step)
    here = step.to
  }

  Way { steps, turns }
}

// The fewest turns from each spot to `goal`. The search spreads from there until it meets `start`.
fn turns_to_goal(start: Spot, goal: Spot, cost: fn(Spot) -> Turns?) -> [Int?; cell_count] {
  unreached: Int? = none
  var turns_from = [unreached; cell_count], search = graph.Search.new(cell_count)
  search.start([graph.Step { to: goal, cost: 0 }])
  while search.next() is some((spot, turns)) {
    turns_from[spot] = turns
    if spot == start { break }
    price = cost(spot) else continue
    for step in grid.steps_from(spot) {
      _ = search.relax(graph.Step { to: step.to, cost: u32(price) })
    }
  }

  turns_from
}
