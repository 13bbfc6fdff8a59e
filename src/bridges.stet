// Logs that lie over the river, which runs the length of the valley from west to east.
import ./grid { Direction, Spot }
import ./valley { Valley }

// Whether the log at this spot has an end on each side of the river, and a bear can step off both.
pub fn leads_across(land: Valley, log: Spot) -> Bool {
  joins_the_sides(land, log, :north, :south) or joins_the_sides(land, log, :west, :east)
}

fn joins_the_sides(land: Valley, log: Spot, back: Direction, forth: Direction) -> Bool {
  landing(land, log, back) is some(start)
    and landing(land, log, forth) is some(end)
    and is_north_of_river(land, start) != is_north_of_river(land, end)
}

// Where a bear who follows the log this way steps ashore, if she can. A winter brings only one
// bridge, so a log of another age is another bridge.
fn landing(land: Valley, log: Spot, direction: Direction) -> Spot? {
  var spot = try grid.neighbor(log, direction)
  while land.cells[spot].is_water() {
    if land.cells[spot].trunk_years != land.cells[log].trunk_years { return none }
    spot = try grid.neighbor(spot, direction)
  }

  if land.cells[spot].turns_to_enter() is none { none } else { spot }
}

// The river never doubles back, so it passes each column once.
fn is_north_of_river(land: Valley, spot: Spot) -> Bool {
  for row in grid.row_of(spot)..grid.height {
    if land.cells[grid.spot_at(grid.column_of(spot), row)].is_water() { return true }
  }

  false
}
