// The rules of sight and of getting about, written a second time for tests to judge the game by.
// They call nothing of the game's, so that a slip there can't change both.
import ./grid { Spot }
import ./summer { Summer }
import ./valley { Cell, Valley }

pub fn sees(land: Valley, eye: Spot, range: Int, target: Spot) -> Bool {
  (column, row) = (eye % 40, eye / 40)
  (east, south) = (target % 40 - column, target / 40 - row)
  if F64(east * east + south * south).sqrt() > F64(range) + 0.5 { return false }

  steps = max(east.abs(), south.abs())
  var trees = 0
  for step in 1..steps {
    between = 40 * rounded(row, south * step, steps) + rounded(column, east * step, steps)
    if land.cells[between].ground is :rock { return false }
    if land.cells[between].ground is :forest { trees += 1 }
  }

  trees <= 1
}

fn rounded(whole: Int, numerator: Int, denominator: Int) -> Int {
  (F64(whole) + F64(numerator) / F64(denominator)).round().to_int()
    else panic("it's a small number")
}

// Whether a bear can walk from the den to every site that isn't fenced.
pub fn can_reach_all_food(land: Valley) -> Bool {
  var reached = List.filled(720, false), to_visit: List<Int> = [land.den]
  while to_visit.pop() is some(spot) {
    if spot < 0 or spot >= 720 or reached[spot] or is_closed(land.cells[spot]) { continue }
    reached[spot] = true
    to_visit += [spot - 40, spot + 40]
    if spot % 40 > 0 { to_visit.push(spot - 1) }
    if spot % 40 < 39 { to_visit.push(spot + 1) }
  }

  for spot, cell in land.cells {
    if cell.site is some(place) and place.protection is not :fenced and not reached[spot] {
      return false
    }
  }

  true
}

// The cells on the mother's map.
pub fn known_cells(summer: Summer) -> Map<Int, Cell> {
  var known = Map<Int, Cell>()
  for chart in [summer.mother.inherited, summer.mother.seen] {
    for spot, memory in chart.memories {
      if memory is some(seen) { known[spot] = seen.cell }
    }
  }

  known
}

// The cells on a map that's whole and true.
pub fn real_cells(land: Valley) -> Map<Int, Cell> {
  Map.of_pairs(List.filled_by(720, spot => (spot, land.cells[spot])))
}

// The fewest turns from one spot to another, over just the cells that are known.
pub fn fewest_turns(known: Map<Int, Cell>, from: Spot, to: Spot) -> Int? {
  var best = Map<Int, Int>(), to_visit = Deque<Int>()
  best[from] = 0
  to_visit.push_back(from)
  while to_visit.pop_front() is some(spot) {
    for next in [spot - 40, spot + 40, spot - 1, spot + 1] {
      cell = known.get(next) else continue
      if is_closed(cell) or (next % 40 - spot % 40).abs() > 1 { continue }
      turns = best[spot] + crossing_turns(cell)
      if best.get(next) is some(quickest) and quickest <= turns { continue }
      best[next] = turns
      to_visit.push_back(next)
    }
  }

  best.get(to)
}

// The cells of the quickest way. Each step is the first of north, east, south and west that loses
// no time.
pub fn quickest_way(known: Map<Int, Cell>, from: Spot, to: Spot) -> List<Spot>? {
  var way = List<Spot>(), here = from
  while here != to {
    turns = try fewest_turns(known, here, to)
    here = [here - 40, here + 1, here + 40, here - 1].first_where(
      next => known.get(next) is some(cell)
        and not is_closed(cell)
        and (next % 40 - here % 40).abs() <= 1
        and fewest_turns(known, next, to) == turns - crossing_turns(cell)
    ) else panic("some step is on the way")
    way.push(here)
  }

  way
}

pub fn crossing_turns(cell: Cell) -> Int {
  if cell.ground is :river and cell.trunk_years == 0 { return 3 }
  if cell.ground is :forest { 2 } else { 1 }
}

pub fn is_closed(cell: Cell) -> Bool {
  is_water = cell.ground is :river | :shallows
  cell.ground is :rock
    or cell.site?.protection == :fenced
    or (cell.trunk_years > 0 and not is_water)
}

// The water that's under a log with this many years left.
pub fn logs(land: Valley, years: Int) -> List<Int> {
  List
    .filled_by(720, spot => spot)
    .filter(spot => is_wet(land.cells[spot]) and land.cells[spot].trunk_years == years)
}

// Whether those logs make one bridge over the river, with both its ends open.
pub fn is_crossing(land: Valley, years: Int) -> Bool {
  north = north_side(land)
  [1, 40].any(step => crosses(land, logs(land, years), step, north))
}

// Whether any tree could make a new bridge, once the trunks in their last year have rotted.
pub fn could_gain_bridge(take land: Valley) -> Bool {
  for edit cell in land.cells {
    if cell.trunk_years == 1 { cell.trunk_years = 0 }
  }

  north = north_side(land)
  for root, tree in land.cells {
    if tree.ground is not :forest { continue }
    for step in [-40, 40, -1, 1] {
      for length in 1..=3 {
        span = List.filled_by(length, at => root + step * (at + 1)).sorted()
        is_free = span.all(
          spot => land.cells.get(spot) is some(cell)
            and is_wet(cell)
            and cell.trunk_years == 0
            and cell.site is none
        )
        if is_free and crosses(land, span, step.abs(), north) { return true }
      }
    }
  }

  false
}

// `step` is 1 for a log that lies along a row, or 40 for one along a column.
fn crosses(land: Valley, span: [Int], step: Int, north: Set<Int>) -> Bool {
  first = span.first() else return false
  (start, end) = (first - step, first + step * span.size)
  span == List.filled_by(span.size, at => first + step * at)
    and (step == 40 or start / 40 == end / 40)
    and [start, end].all(
      spot => land.cells.get(spot) is some(cell) and not is_wet(cell) and not is_closed(cell)
    )
    and north.has(start) != north.has(end)
}

// All the dry ground that's joined to the north-west corner, including rock.
fn north_side(land: Valley) -> Set<Int> {
  var side = Set<Int>(), to_visit: List<Int> = [0]
  while to_visit.pop() is some(spot) {
    if spot < 0 or spot >= 720 or side.has(spot) or is_wet(land.cells[spot]) { continue }
    side.add(spot)
    to_visit += [spot - 40, spot + 40]
    if spot % 40 > 0 { to_visit.push(spot - 1) }
    if spot % 40 < 39 { to_visit.push(spot + 1) }
  }

  side
}

fn is_wet(cell: Cell) -> Bool { cell.ground is :river | :shallows }
