// Positions in the valley.

// Each cell is drawn two characters wide, so this fills an 80 by 24 terminal, less some text.
pub const width = 40
pub const height = 18
pub const cell_count = width * height

// A cell's number, counting row by row from the north-west corner.
pub type Spot = Int where 0 <= it < cell_count

pub table Direction | columns: Int | rows: Int {
  north             | 0            | -1
  east              | 1            | 0
  south             | 0            | 1
  west              | -1           | 0
}

pub fn column_of(spot: Spot) -> Int { spot % width }

pub fn row_of(spot: Spot) -> Int { spot / width }

pub fn spot_at(column: Int, row: Int) -> Spot {
  require 0 <= column < width, 0 <= row < height

  row * width + column
}

// Returns none past the valley's edge.
pub fn shifted(spot: Spot, columns: Int, rows: Int) -> Spot? {
  column = column_of(spot) + columns
  row = row_of(spot) + rows
  if 0 <= column < width and 0 <= row < height { spot_at(column, row) } else { none }
}

pub fn neighbor(spot: Spot, direction: Direction) -> Spot? {
  claim match direction {
    :north => result == Spot.of(spot - width)
    :south => result == Spot.of(spot + width)
    :east => if spot % width == width - 1 { result is none } else { result == spot + 1 }
    :west => if spot % width == 0 { result is none } else { result == spot - 1 }
  }

  shifted(spot, direction.columns, direction.rows)
}

pub data Step { direction: Direction, to: Spot }

// For each spot, the steps that lead from it.
type StepTable = List<List<Step>>
  where it.size == cell_count and every spot in 0..cell_count {
    every step in it[spot] { neighbor(spot, step.direction) == step.to }
  }

// Searches go through these at every cell, so they're worked out as the game is built.
const step_table: StepTable = List.filled_by(
  cell_count,
  spot => Direction.all.filter_map(direction => Step {
    direction,
    to: try neighbor(spot, direction),
  }),
)

// The steps to a cell's neighbors: north, east, south and west. Ties between ways and random
// choices both depend on that order.
pub fn steps_from(spot: Spot) -> [Step] { step_table[spot] }

pub fn step_between(from: Spot, to: Spot) -> Step {
  steps_from(from).first_where(step => step.to == to) else panic("the two aren't neighbors")
}

pub fn distance_squared(a: Spot, b: Spot) -> Int {
  columns = column_of(a) - column_of(b)
  rows = row_of(a) - row_of(b)
  columns * columns + rows * rows
}

// The cells' centers are less than `range` and a half apart.
pub spec fn is_near(a: Spot, b: Spot, range: Int) -> Bool {
  east = b % width - a % width
  south = b / width - a / width
  4 * (east * east + south * south) < (2 * range + 1) * (2 * range + 1)
}

// Whether `b` is in the rounded patch that reaches `range` cells from `a`. A range of 1 covers the
// eight cells around `a`.
pub fn is_within(a: Spot, b: Spot, range: u8) -> Bool {
  claim result == is_near(a, b, range)

  distance_squared(a, b) <= Int(range) * (Int(range) + 1)
}

pub fn around(center: Spot, range: u8) -> List<Spot> {
  spots_where(spot => is_within(center, spot, range))
}

pub fn spots_where(is_wanted: fn(Spot) -> Bool) -> List<Spot> {
  claim every spot: Spot { result.has(spot) == is_wanted(spot) }
  claim result.is_sorted()

  var spots = List<Spot>()
  for spot in 0..cell_count {
    invariant spots.is_sorted() and every earlier in spots { earlier < spot }

    if is_wanted(spot) { spots.push(spot) }
  }

  spots
}

test "the valley doesn't wrap around" {
  expect neighbor(spot_at(39, 3), :east) is none and neighbor(spot_at(0, 3), :west) is none
  expect neighbor(spot_at(5, 0), :north) is none and neighbor(spot_at(5, 17), :south) is none
  expect neighbor(spot_at(5, 3), :south) == spot_at(5, 4)
  expect not is_within(spot_at(39, 3), spot_at(0, 4), 1)
}

test "steps go round from the north, and never past the edge" {
  expect steps_from(41).map(step => step.to) == [1, 42, 81, 40]
  expect steps_from(0).map(step => step.direction) == [Direction.east, Direction.south]
}

test "a range covers a rounded patch" {
  expect [0, 1, 2, 3].map(range => around(spot_at(9, 9), u8(range)).size) == [1, 9, 21, 37]
}
