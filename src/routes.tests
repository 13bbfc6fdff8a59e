import random
import ./grid { Direction, spot_at }
import ./onlooker
import ./sketch { valley_of }

test "a walk takes the trail around when that's quicker than the forest" {
  land = valley_of(["DTTT.", "+++++"])
  way = world_way_on_foot(land, land.den, spot_at(4, 0)) else panic("there's a way")
  expect way.turns == 6
  expect way.steps.map(step => step.to)
    == [0, 1, 2, 3, 4].map(column => spot_at(column, 1)) + [spot_at(4, 0)]
}

test "a walk may stop beside its goal, be empty, or be impossible" {
  land = valley_of(["D.^."])
  expect world_way_on_foot(land, land.den, spot_at(2, 0), range: 1)
    == Way { steps: [Step { direction: :east, to: spot_at(1, 0) }], turns: 1 }
  expect world_way_on_foot(land, land.den, land.den) == Way { steps: [], turns: 0 }
  expect world_way_on_foot(land, land.den, spot_at(3, 0)) is none
}

test "in a tie, each step takes the first of north, east, south and west" {
  land = valley_of(["...", ".D.", "..."])
  (goal, directions) = each(
    (spot_at(2, 0), [Direction.north, Direction.east]),
    (spot_at(2, 2), [Direction.east, Direction.south]),
    (spot_at(0, 2), [Direction.south, Direction.west]),
    (spot_at(0, 0), [Direction.north, Direction.west]),
  )
  way = journey_way(land.den, goal, spot => land.cells[spot].turns_to_enter())
    else panic("it's open")
  expect way.steps.map(step => step.direction) == directions and way.turns == 2
}

test "the two searches can settle a tie differently" {
  land = valley_of([".D", ".."])
  world = world_way_on_foot(land, land.den, spot_at(0, 1))
  journey = journey_way(land.den, spot_at(0, 1), spot => land.cells[spot].turns_to_enter())
  expect world?.steps.map(step => step.direction) == [Direction.west, Direction.south]
  expect journey?.steps.map(step => step.direction) == [Direction.south, Direction.west]
}

test "over any ground, the quickest way is the onlooker's" (seed: u32) {
  var rng = random.new(seed)
  symbols = [".", ".", ".", ".", "T", "T", "~", "=", "X", "^"]
  picture = List.filled_by(6, _ => List.filled_by(8, _ => symbols[rng.below(10)]).join(""))
  land = valley_of(picture.map(row => row[..]))
  known = onlooker.real_cells(land)
  (start, goal) = (spot_at(rng.below(8), rng.below(6)), spot_at(rng.below(8), rng.below(6)))

  way = journey_way(start, goal, spot => land.cells[spot].turns_to_enter())
  expect way?.turns == onlooker.fewest_turns(known, start, goal)
  expect way?.steps.map(step => step.to) == onlooker.quickest_way(known, start, goal)
}
