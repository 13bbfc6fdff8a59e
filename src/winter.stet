// How the valley changes while the bears sleep.
import random { Rng }
import ./bridges
import ./grid { Direction, Spot, cell_count }
import ./routes
import ./site { Protection }
import ./valley { Cell, Ground, Valley }

// Wild food can't be counted on, so it pays to know more than one place.
const crop_failure_chance = 0.2

const trees_across_trails = 3
const trunk_length = 3
const years_to_rot = 4

// A tree that stands at `root`, and the way that it would fall.
data Fall { root: Spot, direction: Direction }

// Just the sites that were staked out or fenced are now fenced, and nothing is staked out.
pub spec fn has_fenced_the_staked(before: Valley, after: Valley) -> Bool {
  every spot: Spot {
    after.cells[spot].protection()
      == if before.cells[spot].protection() is :open { Protection.open } else { Protection.fenced }
  }
}

// The sites are where they were, with no damage and a whole new crop. Only a wild one may have
// none.
pub spec fn has_new_crops(before: Valley, after: Valley) -> Bool {
  every spot: Spot {
    if before.cells[spot].site is some(earlier) {
      after.cells[spot].site is some(place)
        and place.kind == earlier.kind
        and place.clean_from == 0
        and (place.meals == place.kind.full_crop or (place.meals == 0 and not place.kind.is_farmed))
    } else {
      after.cells[spot].site is none
    }
  }
}

// Each trunk has `years` fewer left, unless a new one with four has fallen there, and none falls on
// a bridge that hasn't rotted. The only ground that has changed is where a tree stood.
pub spec fn has_weathered(before: Valley, after: Valley, years: Int) -> Bool {
  after.den == before.den and every spot: Spot {
    was = before.cells[spot]
    now = after.cells[spot]
    is_still_bridge = was.ground is :river | :shallows and was.trunk_years > years
    (now.trunk_years == max(was.trunk_years - years, 0)
        or (is_new_trunk(now) and not is_still_bridge))
      and (now.ground == was.ground or (was.ground is :forest and now.ground is :trail))
  }
}

// It's never on a site or a meadow, or on the den or the cabin.
spec fn is_new_trunk(cell: Cell) -> Bool {
  cell.trunk_years == 4 and cell.site is none and cell.ground is not :meadow | :den | :cabin
}

// Every trunk is a year nearer to rotting, unless a tree has fallen. And a tree has fallen only if
// all the food can still be reached, and every bridge can be crossed.
pub spec fn has_felled_safely(before: Valley, after: Valley) -> Bool {
  is_safe_fall(before, after) or every spot: Spot {
    after.cells[spot].trunk_years == max(before.cells[spot].trunk_years - 1, 0)
  }
}

spec fn is_safe_fall(before: Valley, after: Valley) -> Bool {
  routes.has_way_to_all_food(after) and bridges.are_sound(after) and any root: Spot {
    before.cells[root].ground is :forest and after.cells[root].ground is :trail
  }
}

pub fn pass(edit land: Valley, edit rng: Rng) {
  claim has_fenced_the_staked(old land, land)
  claim has_new_crops(old land, land)
  claim has_weathered(old land, land, years: 1)
  claim has_felled_safely(old land, land)

  for spot in 0..cell_count {
    edit cell = land.cells[spot]
    if cell.has_trunk() { cell.trunk_years -= 1 }
    if edit cell.site is some(place) {
      place.begin_year(has_crop: place.kind.is_farmed or not rng.chance(crop_failure_chance))
    }
  }

  storm(edit land, edit rng)
}

// The storms fell just the trees that a bear would notice.
fn storm(edit land: Valley, edit rng: Rng) {
  claim every spot: Spot { land.cells[spot].site == (old land).cells[spot].site }
  claim has_weathered(old land, land, years: 0)
  claim land == old land or is_safe_fall(old land, land)

  calm = copy land
  fell_trees(edit land, trees_across_trails, :trail, edit rng)
  fell_trees(edit land, 1, :river, edit rng)
  if has_new_bridge(land) { return }

  // The other trees may have spoiled the last place for a bridge, or that may be at a ford. Then
  // the bridge falls first. This draws on a copy of `rng`, so that a vain try changes no later
  // winter.
  var bridged = calm, spare = copy rng
  fell_trees(edit bridged, 1, :river, edit spare)
  if not has_new_bridge(bridged) { fell_trees(edit bridged, 1, :shallows, edit spare) }
  if not has_new_bridge(bridged) { return }
  fell_trees(edit bridged, trees_across_trails, :trail, edit rng)
  land = bridged
}

fn has_new_bridge(land: Valley) -> Bool {
  land.cells.any(cell => cell.is_bridge() and cell.trunk_years == years_to_rot)
}

// Fells up to `count` trees that stand beside this kind of ground, so that they lie across it.
fn fell_trees(edit land: Valley, count: Size, across: Ground, edit rng: Rng) {
  claim every spot: Spot { land.cells[spot].site == (old land).cells[spot].site }
  claim has_weathered(old land, land, years: 0)
  claim land == old land or is_safe_fall(old land, land)

  var falls = List<Fall>()
  for root in grid.spots_where(spot => land.cells[spot].ground is :forest) {
    for direction in Direction.all {
      if grid.neighbor(root, direction) is some(next) and land.cells[next].ground == across {
        falls.push(Fall { root, direction })
      }
    }
  }

  rng.shuffle(edit falls)
  var felled = 0
  for fall in falls {
    if felled == count { return }
    if try_to_fell(edit land, fall) { felled += 1 }
  }
}

// The tree stays up if it would shut anybody out of anywhere that matters, spoil a bridge, or be
// a bridge to nowhere.
fn try_to_fell(edit land: Valley, fall: Fall) -> Bool {
  claim every spot: Spot { land.cells[spot].site == (old land).cells[spot].site }
  claim has_weathered(old land, land, years: 0)
  claim land == old land or is_safe_fall(old land, land)

  if land.cells[fall.root].ground is not :forest or land.cells[fall.root].has_trunk() {
    return false
  }

  // The hole where it stood is the start of a new way round.
  var changed = land
  changed.cells[fall.root].ground = :trail

  // It lies all on land or all on water, since a trunk on the bank would block its own bridge.
  first = grid.neighbor(fall.root, fall.direction) else return false
  if not can_lie_on(land.cells[first]) { return false }
  is_bridge = land.cells[first].is_water()
  var tip: Spot? = first
  for _ in 0..trunk_length {
    spot = tip else break
    if not can_lie_on(changed.cells[spot]) or changed.cells[spot].is_water() != is_bridge { break }
    if changed.cells[spot].is_bridge() { return false }
    changed.cells[spot].trunk_years = years_to_rot
    tip = grid.neighbor(spot, fall.direction)
  }

  if not (bridges.all_lead_across(changed) and routes.is_all_reachable(changed)) { return false }
  land = changed
  true
}

// Meadows stay clear, and with them the yards of the den and the farms.
fn can_lie_on(cell: Cell) -> Bool {
  cell.ground is :trail | :forest | :river | :shallows and cell.site is none
}
