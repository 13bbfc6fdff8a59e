// Finding the way from one spot to another.
import graph
import ./grid { Direction, Spot, cell_count }
import ./valley { Cell, Valley }

// Returns the steps to the goal that's cheapest to reach, without `start` itself. `cost` is the
// price of stepping onto a spot, or none if that's impossible.
pub fn cheapest(start: Spot, is_goal: fn(Spot) -> Bool, cost: fn(Spot) -> Int?) -> List<Spot>? {
  var search = graph.Search.new(cell_count)
  search.start([graph.Step { to: start, cost: 0 }])
  while search.next() is some((node, _)) {
    spot: Spot = node
    if is_goal(spot) {
      path = search.paths.path(spot) else panic("the search has just reached this spot")
      return path.nodes[1..].map(step => Spot(step))
    }

    for direction in Direction.all {
      if grid.neighbor(spot, direction) is some(next) and cost(next) is some(price) {
        _ = search.relax(graph.Step { to: next, cost: u32(price) })
      }
    }
  }

  none
}

// The quickest walk to any spot within `range` of `goal`.
pub fn walk(land: Valley, start: Spot, goal: Spot, range: u8 = 0) -> List<Spot>? {
  cheapest(
    start,
    spot => grid.is_within(goal, spot, range),
    spot => land.cells[spot].turns_to_enter(),
  )
}

pub fn open_neighbors(land: Valley, spot: Spot) -> List<Spot> {
  Direction.all
    .filter_map(direction => grid.neighbor(spot, direction))
    .filter(next => land.cells[next].turns_to_enter() is not none)
}

// Whether every site and the cabin can be reached from the den. For a fenced site, that means the
// fence, which the keeper still visits.
pub fn is_all_reachable(land: Valley) -> Bool {
  reached = graph.reachable([land.den], spot => open_neighbors(land, spot))
  grid
    .spots_where(spot => is_destination(land.cells[spot]))
    .all(spot => if land.cells[spot].is_fenced() {
      open_neighbors(land, spot).any(outside => reached.has(outside))
    } else {
      reached.has(spot)
    })
}

fn is_destination(cell: Cell) -> Bool { cell.ground is :cabin or cell.site is not none }
