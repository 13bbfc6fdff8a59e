// Finding the way from one spot to another.
import graph
import ./grid { Direction, Spot, cell_count }
import ./valley { Cell, Turns, Valley }

// Returns the steps to the goal that's cheapest to reach, without `start` itself. `cost` is the
// price of stepping onto a spot, or none if that's impossible.
pub fn cheapest(start: Spot, is_goal: fn(Spot) -> Bool, cost: fn(Spot) -> Int?) -> List<Spot>? {
  var search = graph.Search.new(cell_count)
  search.start([graph.Step { to: start, cost: 0 }])
  while search.next() is some((node, _)) {
    spot: Spot = node
    if is_goal(spot) {
      path = search.paths.path(spot) else panic("the search has just reached this spot")
      return path.nodes[1..].map(step => Spot(step))
    }

    for direction in Direction.all {
      if grid.neighbor(spot, direction) is some(next) and cost(next) is some(price) {
        _ = search.relax(graph.Step { to: next, cost: u32(price) })
      }
    }
  }

  none
}

// The quickest walk to any spot within `range` of `goal`.
pub fn walk(land: Valley, start: Spot, goal: Spot, range: u8 = 0) -> List<Spot>? {
  cheapest(
    start,
    spot => grid.is_within(goal, spot, range),
    spot => land.cells[spot].turns_to_enter(),
  )
}

pub data Step { direction: Direction, to: Spot }
pub data Way { steps: List<Step>, turns: Size }

// Unlike `cheapest`, this has a rule for ties: each step takes the first of north, east, south and
// west that's on a quickest way.
pub fn quickest(start: Spot, goal: Spot, cost: fn(Spot) -> Turns?) -> Way? {
  turns_from = turns_to_goal(start, goal, cost)
  turns = try turns_from[start]
  var steps = List<Step>(), here = start
  while here != goal {
    step = steps_from(here).first_where(
      next => cost(next.to) is some(price)
        and turns_from[next.to] is some(rest)
        and turns_from[here] == price + rest
    ) else panic("the search came here from a neighbor")
    steps.push(step)
    here = step.to
  }

  Way { steps, turns }
}

// The fewest turns from each spot to `goal`. The search spreads from there until it meets `start`.
fn turns_to_goal(start: Spot, goal: Spot, cost: fn(Spot) -> Turns?) -> [Int?; cell_count] {
  unreached: Int? = none
  var turns_from = [unreached; cell_count], search = graph.Search.new(cell_count)
  search.start([graph.Step { to: goal, cost: 0 }])
  while search.next() is some((spot, turns)) {
    turns_from[spot] = turns
    if spot == start { break }
    price = cost(spot) else continue
    for direction in Direction.all {
      if grid.neighbor(spot, direction) is some(previous) {
        _ = search.relax(graph.Step { to: previous, cost: u32(price) })
      }
    }
  }

  turns_from
}

fn steps_from(spot: Spot) -> List<Step> {
  Direction.all.filter_map(direction => Step { direction, to: try grid.neighbor(spot, direction) })
}

spec fn can_step(land: Valley, from: Spot, to: Spot) -> Bool {
  not land.cells[to].is_barrier()
    and any direction: Direction { grid.neighbor(from, direction) == to }
}

// A part of the valley, with true for each cell that's in it.
type Region = [Bool; cell_count]

// The region has the den in it, and no step leads out.
spec fn is_enclosure(land: Valley, region: Region) -> Bool {
  region[land.den] and every from: Spot {
    every to: Spot {
      if region[from] and can_step(land, from, to) { region[to] }
    }
  }
}

spec fn has_all_food(land: Valley, region: Region) -> Bool {
  every spot: Spot {
    if land.cells[spot].site is some(place) and place.protection is not :fenced { region[spot] }
  }
}

// However the bears are hemmed in, every site that isn't fenced is on their side. That's to say
// that there's a walk from the den to each.
pub spec fn has_way_to_all_food(land: Valley) -> Bool {
  opaque
  every region: Region {
    if is_enclosure(land, region) { has_all_food(land, region) }
  }
}

// A search from the den stays inside any enclosure.
proof fn stays_inside(land: Valley, region: Region, found: [Spot], count: Int) {
  require is_enclosure(land, region), 0 <= count <= found.size
  require every at, spot in found {
    spot == land.den or any earlier in 0..at { can_step(land, found[earlier], spot) }
  }

  claim every at in 0..count { region[found[at]] }

  if count > 0 { stays_inside(land, region, found, count - 1) }
}

pub fn open_neighbors(land: Valley, spot: Spot) -> List<Spot> {
  claim every next in result { can_step(land, spot, next) }

  Direction.all
    .filter_map(direction => grid.neighbor(spot, direction))
    .filter(next => land.cells[next].turns_to_enter() is not none)
}

// Whether every site and the cabin can be reached from the den. For a fenced site, that means the
// fence, which the keeper still visits.
pub fn is_all_reachable(land: Valley) -> Bool {
  claim if result { has_way_to_all_food(land) }

  reached = graph.reachable([land.den], spot => open_neighbors(land, spot))
  prove every region: Region {
    if is_enclosure(land, region) {
      every spot: Spot {
        if reached.has(spot) { region[spot] }
      }
    }
  } by {
    stays_inside(land, region, reached.keys(), reached.size)
  }

  grid
    .spots_where(spot => is_destination(land.cells[spot]))
    .all(spot => if land.cells[spot].is_fenced() {
      open_neighbors(land, spot).any(outside => reached.has(outside))
    } else {
      reached.has(spot)
    })
}

fn is_destination(cell: Cell) -> Bool { cell.ground is :cabin or cell.site is not none }
