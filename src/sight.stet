// What can be seen from where.
import ./grid { Spot, column_of, row_of, width }
import ./valley { Ground, Valley }

// A line of sight ends in the cell that brings its total to `full_cover`. So it passes one tree,
// but not two, and never a rock.
const full_cover = 2

table cover(ground: Ground) -> u8 {
  :rock   => 2
  :forest => 1
  :meadow or :den or :cabin or :trail or :shallows or :river => 0
}

// The target is in range, with no rock and at most one tree in the way.
pub spec fn is_in_sight(land: Valley, eye: Spot, range: Int, target: Spot) -> Bool {
  opaque
  steps = line_length(eye, target)
  grid.is_near(eye, target, range)
    and count_on_line(land, eye, target, steps, :rock) == 0
    and count_on_line(land, eye, target, steps, :forest) <= 1
}

// A straight line takes one step for each column or each row, whichever it crosses more of.
spec fn line_length(a: Spot, b: Spot) -> Int {
  max(
    max(b % width - a % width, a % width - b % width),
    max(b / width - a / width, a / width - b / width),
  )
}

// How many cells have this ground, after `a` and before step number `end` of the line to `b`.
spec fn count_on_line(land: Valley, a: Spot, b: Spot, end: Int, ground: Ground) -> Int {
  claim result >= 0

  if end <= 1 { return 0 }
  column = nearest(a % width, b % width, end - 1, line_length(a, b))
  row = nearest(a / width, b / width, end - 1, line_length(a, b))
  count_on_line(land, a, b, end - 1, ground)
    + if land.cells.get(row * width + column)?.ground == ground { 1 } else { 0 }
}

// The whole number that's nearest to the point `step / steps` of the way along. Halves round up.
spec fn nearest(from: Int, to: Int, step: Int, steps: Int) -> Int {
  if steps <= 0 {
    from
  } else {
    (2 * (from * steps + (to - from) * step) + steps) / (2 * steps)
  }
}

pub fn can_see(land: Valley, eye: Spot, range: u8, target: Spot) -> Bool {
  claim result == is_in_sight(land, eye, range, target)

  // Nothing out of range is seen.
  claim if result { grid.is_within(eye, target, range) }

  grid.is_within(eye, target, range) and cover_between(land, eye, target) < full_cover
}

// Adds up the cells on the straight line between two spots, leaving out both ends.
fn cover_between(land: Valley, a: Spot, b: Spot) -> Int {
  claim result
    == 2 * count_on_line(land, a, b, line_length(a, b), :rock)
      + count_on_line(land, a, b, line_length(a, b), :forest)

  steps = max((column_of(a) - column_of(b)).abs(), (row_of(a) - row_of(b)).abs())
  var total = 0
  for step in 1..steps {
    invariant total
      == 2 * count_on_line(land, a, b, step, :rock) + count_on_line(land, a, b, step, :forest)

    column = partway(column_of(a), column_of(b), step, steps)
    row = partway(row_of(a), row_of(b), step, steps)
    total += cover(land.cells[grid.spot_at(column, row)].ground)
  }

  total
}

// Rounds to the nearest cell, and to the same one from either end, so that sight is mutual.
fn partway(from: Int, to: Int, step: Int, steps: Int) -> Int {
  claim if from >= 0 and to >= 0 and 0 < step < steps { result == nearest(from, to, step, steps) }

  (from * (steps - step) + to * step + steps / 2) / steps
}

// However thick the woods, a bear sees her own cell and the eight around it.
pub proof fn nothing_hides_a_neighbor(land: Valley, eye: Spot, range: u8, target: Spot) {
  require range >= 1, grid.is_near(eye, target, 1)

  claim can_see(land, eye, range, target)
}

// No meal, stake or fence changes what can be seen.
pub proof fn depends_only_on_ground(a: Valley, b: Valley, eye: Spot, range: Int, target: Spot) {
  require every spot: Spot { a.cells[spot].ground == b.cells[spot].ground }

  claim is_in_sight(a, eye, range, target) == is_in_sight(b, eye, range, target)

  counts_agree(a, b, eye, target, line_length(eye, target), :rock)
  counts_agree(a, b, eye, target, line_length(eye, target), :forest)
}

proof fn counts_agree(a: Valley, b: Valley, from: Spot, to: Spot, end: Int, ground: Ground) {
  require every spot: Spot { a.cells[spot].ground == b.cells[spot].ground }

  claim count_on_line(a, from, to, end, ground) == count_on_line(b, from, to, end, ground)

  if end > 1 { counts_agree(a, b, from, to, end - 1, ground) }
}
