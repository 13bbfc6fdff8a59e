// What can be seen from where.
import ./grid { Spot, column_of, row_of }
import ./valley { Ground, Valley }

// A line of sight ends in the cell that brings its total to `full_cover`. So it passes one tree,
// but not two, and never a rock.
const full_cover = 2

table cover(ground: Ground) -> u8 {
  :rock   => 2
  :forest => 1
  :meadow or :den or :cabin or :trail or :shallows or :river => 0
}

pub fn can_see(land: Valley, eye: Spot, range: u8, target: Spot) -> Bool {
  // Nothing out of range is seen.
  claim if result { grid.is_within(eye, target, range) }

  grid.is_within(eye, target, range) and cover_between(land, eye, target) < full_cover
}

// Adds up the cells on the straight line between two spots, leaving out both ends.
fn cover_between(land: Valley, a: Spot, b: Spot) -> Int {
  steps = max((column_of(a) - column_of(b)).abs(), (row_of(a) - row_of(b)).abs())
  var total = 0
  for step in 1..steps {
    column = partway(column_of(a), column_of(b), step, steps)
    row = partway(row_of(a), row_of(b), step, steps)
    total += cover(land.cells[grid.spot_at(column, row)].ground)
  }

  total
}

// Rounds to the nearest cell, and to the same one from either end, so that sight is mutual.
fn partway(from: Int, to: Int, step: Int, steps: Int) -> Int {
  (from * (steps - step) + to * step + steps / 2) / steps
}
