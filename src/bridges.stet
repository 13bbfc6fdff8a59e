// Logs that lie over the river, which runs the length of the valley from west to east.
import ./grid { Direction, Spot }
import ./valley { Cell, Valley }

// Every log on the water is part of a bridge from one side of the river to the other.
pub spec fn are_sound(land: Valley) -> Bool {
  opaque
  every log: Spot {
    if land.cells[log].is_bridge() { is_on_crossing(land, log) }
  }
}

spec fn is_on_crossing(land: Valley, log: Spot) -> Bool {
  any start: Spot {
    any end: Spot {
      is_between(start, log, end) and is_crossing(land, start, end)
    }
  }
}

// A bear can stand at both ends, just one is north of the river, and there's log all the way.
spec fn is_crossing(land: Valley, start: Spot, end: Spot) -> Bool {
  is_open_bank(land.cells[start])
    and is_open_bank(land.cells[end])
    and has_water_to_south(land, start) != has_water_to_south(land, end)
    and is_spanned(land, start, end)
}

spec fn is_spanned(land: Valley, start: Spot, end: Spot) -> Bool {
  every spot: Spot {
    if is_between(start, spot, end) { land.cells[spot].is_bridge() }
  }
}

// The three are in reading order, in one row or one column.
spec fn is_between(start: Spot, spot: Spot, end: Spot) -> Bool {
  start < spot < end and (start / 40 == end / 40 or start % 40 == spot % 40 == end % 40)
}

spec fn is_open_bank(cell: Cell) -> Bool {
  cell.ground is not :river | :shallows and not cell.is_barrier()
}

spec fn has_water_to_south(land: Valley, spot: Spot) -> Bool {
  any row in spot / 40..18 {
    land.cells[40 * row + spot % 40].ground is :river | :shallows
  }
}

// Whether each bridge has an end on each side of the river, and a bear can step off both.
pub fn all_lead_across(land: Valley) -> Bool {
  claim if result { are_sound(land) }

  grid.spots_where(spot => land.cells[spot].is_bridge()).all(log => leads_across(land, log))
}

fn leads_across(land: Valley, log: Spot) -> Bool {
  claim if result and land.cells[log].is_bridge() { is_on_crossing(land, log) }

  joins_the_sides(land, log, :north, :south) or joins_the_sides(land, log, :west, :east)
}

fn joins_the_sides(land: Valley, log: Spot, back: Direction, forth: Direction) -> Bool {
  landing(land, log, back) is some(start)
    and landing(land, log, forth) is some(end)
    and is_north_of_river(land, start) != is_north_of_river(land, end)
}

// `end` lies that way from `log`, and there's nothing but log between them.
spec fn has_log_up_to(land: Valley, log: Spot, direction: Direction, end: Spot) -> Bool {
  match direction {
    :north => end < log and end % 40 == log % 40 and is_spanned(land, end, log)
    :south => end > log and end % 40 == log % 40 and is_spanned(land, log, end)
    :west => end < log and end / 40 == log / 40 and is_spanned(land, end, log)
    :east => end > log and end / 40 == log / 40 and is_spanned(land, log, end)
  }
}

// Where a bear who follows the log this way steps ashore, if she can. A winter brings only one
// bridge, so a log of another age is another bridge.
fn landing(land: Valley, log: Spot, direction: Direction) -> Spot? {
  claim if result is some(end) and land.cells[log].is_bridge() {
    is_open_bank(land.cells[end]) and has_log_up_to(land, log, direction, end)
  }

  var spot = try grid.neighbor(log, direction)
  while land.cells[spot].is_water() {
    if land.cells[spot].trunk_years != land.cells[log].trunk_years { return none }
    spot = try grid.neighbor(spot, direction)
  }

  if land.cells[spot].turns_to_enter() is none { none } else { spot }
}

// The river never doubles back, so it passes each column once.
fn is_north_of_river(land: Valley, spot: Spot) -> Bool {
  claim result == has_water_to_south(land, spot)

  for row in grid.row_of(spot)..grid.height {
    if land.cells[grid.spot_at(grid.column_of(spot), row)].is_water() { return true }
  }

  false
}
