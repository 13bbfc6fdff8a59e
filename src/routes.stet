// Finding the way from one spot to another.
import graph
import ./grid { Spot, Step, cell_count }
import ./valley { Cell, Turns, Valley }

// Returns the steps to the goal that's cheapest to reach, without `start` itself. `cost` is the
// price of stepping onto a spot, or none if that's impossible.
pub fn cheapest(start: Spot, is_goal: fn(Spot) -> Bool, cost: fn(Spot) -> Int?) -> List<Spot>? {
  var search = graph.Search.new(cell_count)
  search.start([graph.Step { to: start, cost: 0 }])
  while search.next() is some((node, _)) {
    spot: Spot = node
    if is_goal(spot) {
      path = search.paths.path(spot) else panic("the search has just reached this spot")
      return path.nodes[1..].map(step => Spot(step))
    }

    for step in grid.steps_from(spot) {
      price = cost(step.to) else continue
      _ = search.relax(graph.Step { to: step.to, cost: u32(price) })
    }
  }

  none
}

// The quickest walk to any spot within `range` of `goal`.
pub fn walk(land: Valley, start: Spot, goal: Spot, range: u8 = 0) -> List<Spot>? {
  cheapest(
    start,
    spot => grid.is_within(goal, spot, range),
    spot => land.cells[spot].turns_to_enter(),
  )
}

pub data Way { steps: List<Step>, turns: Size }

// Unlike `cheapest`, this has a rule for ties: each step takes the first of north, east, south and
// west that's on a quickest way.
pub fn quickest(start: Spot, goal: Spot, cost: fn(Spot) -> Turns?) -> Way? {
  turns_from = turns_to_goal(start, goal, cost)
  turns = try turns_from[start]
  var steps = List<Step>(), here = start
  while here != goal {
    step = grid.steps_from(here).first_where(
      next => cost(next.to) is some(price)
        and turns_from[next.to] is some(rest)
        and turns_from[here] == price + rest
    ) else panic("the search came here from a neighbor")
    steps.push(step)
    here = step.to
  }

  Way { steps, turns }
}

// The fewest turns from each spot to `goal`. The search spreads from there until it meets `start`.
fn turns_to_goal(start: Spot, goal: Spot, cost: fn(Spot) -> Turns?) -> [Int?; cell_count] {
  unreached: Int? = none
  var turns_from = [unreached; cell_count], search = graph.Search.new(cell_count)
  search.start([graph.Step { to: goal, cost: 0 }])
  while search.next() is some((spot, turns)) {
    turns_from[spot] = turns
    if spot == start { break }
    price = cost(spot) else continue
    for step in grid.steps_from(spot) {
      _ = search.relax(graph.Step { to: step.to, cost: u32(price) })
    }
  }

  turns_from
}
