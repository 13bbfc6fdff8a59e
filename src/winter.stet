// How the valley changes while the bears sleep.
import random { Rng }
import ./bridges
import ./grid { Direction, Spot, cell_count }
import ./reach
import ./site { Protection }
import ./valley { Cell, Ground, Valley }

// Wild food can't be counted on, so it pays to know more than one place.
const crop_failure_chance = 0.2

const trees_across_trails = 3
const trunk_length = 3
const years_to_rot = 4

// A tree that stands at `root`, and the way that it would fall.
data Fall { root: Spot, direction: Direction }

// Just the sites that were staked out or fenced are now fenced, and nothing is staked out.
pub spec fn has_fenced_the_staked(before: Valley, after: Valley) -> Bool {
  every spot: Spot {
    after.cells[spot].protection()
      == if before.cells[spot].protection() is :open { Protection.open } else { Protection.fenced }
  }
}

// The sites are where they were, with no damage and a whole new crop. Only a wild one may have
// none.
pub spec fn has_new_crops(before: Valley, after: Valley) -> Bool {
  every spot: Spot {
    if before.cells[spot].site is some(earlier) {
      after.cells[spot].site is some(place)
        and place.kind == earlier.kind
        and place.clean_from == 0
        and (place.meals == place.kind.full_crop or (place.meals == 0 and not place.kind.is_farmed))
    } else {
      after.cells[spot].site is none
    }
  }
}

// Each trunk has `years` fewer left, unless a new one with four has fallen there, and none falls on
// a bridge that hasn't rotted. The only ground that has changed is where a tree stood.
pub spec fn has_weathered(before: Valley, after: Valley, years: Int) -> Bool {
  after.den == before.den and every spot: Spot {
    was = before.cells[spot]
    now = after.cells[spot]
    is_still_bridge = was.ground is :river | :shallows and was.trunk_years > years
    (now.trunk_years == max(was.trunk_years - years, 0)
        or (is_new_trunk(now) and not is_still_bridge))
      and (now.ground == was.ground or (was.ground is :forest and now.ground is :trail))
  }
}

// It's never on a site or a meadow, or on the den or the cabin.
spec fn is_new_trunk(cell: Cell) -> Bool {
  cell.trunk_years == 4 and cell.site is none and cell.ground is not :meadow | :den | :cabin
}

// Every trunk is a year nearer to rotting, unless a tree has fallen. And a tree has fallen only if
// all the food can still be reached, and every bridge can be crossed.
pub spec fn has_felled_safely(before: Valley, after: Valley) -> Bool {
  is_safe_fall(before, after) or every spot: Spot {
    after.cells[spot].trunk_years == max(before.cells[spot].trunk_years - 1, 0)
  }
}

spec fn is_safe_fall(before: Valley, after: Valley) -> Bool {
  reach.has_way_to_all_food(after) and bridges.are_sound(after) and any root: Spot {
    before.cells[root].ground is :forest and after.cells[root].ground is :trail
  }
}

// Nothing has happened except that some trees may have fallen, and safely.
spec fn has_only_felled(before: Valley, after: Valley) -> Bool {
  has_weathered(before, after, years: 0)
    and (after == before or is_safe_fall(before, after))
    and every spot: Spot { after.cells[spot].site == before.cells[spot].site }
}

// `rng` is the family's, so all of its later winters and summers depend on what's drawn here.
pub fn pass(edit land: Valley, edit rng: Rng) {
  claim has_fenced_the_staked(old land, land)
  claim has_new_crops(old land, land)
  claim has_weathered(old land, land, years: 1)
  claim has_felled_safely(old land, land)

  for spot in 0..cell_count {
    edit cell = land.cells[spot]
    if cell.has_trunk() { cell.trunk_years -= 1 }
    if edit cell.site is some(place) {
      place.begin_year(has_crop: place.kind.is_farmed or not rng.chance(crop_failure_chance))
    }
  }

  land = after_storms(land, edit rng)
}

// The storms fell just the trees that a bear would notice. That's the first of these that can be:
// 1. Trees across the trails, and then a bridge.
// 2. A bridge, and then other trees across the trails. It comes to this if the trees in 1 spoil the
//    last place for a bridge, or if that place is at a ford.
// 3. The trees across the trails in 1, and no bridge.
//
// Whichever it is, `rng` makes the draws for 1. It draws again only for the trails in 2.
fn after_storms(land: Valley, edit rng: Rng) -> Valley {
  claim has_only_felled(land, result)

  trails_first = with_trails_blocked(land, edit rng)
  if with_bridge(trails_first, :river, edit rng) is some(both) { return both }

  bridge_first = with_bridge_anywhere(land, rng) else return trails_first
  with_trails_blocked(bridge_first, edit rng)
}

fn with_trails_blocked(land: Valley, edit rng: Rng) -> Valley {
  claim has_only_felled(land, result)

  var blocked = land, count = 0
  for fall in shuffled_falls(land, :trail, edit rng) {
    blocked = with_fall(blocked, fall) else continue
    count += 1
    if count == trees_across_trails { break }
  }

  blocked
}

// Returns none if no tree beside this kind of water can make a bridge.
fn with_bridge(land: Valley, water: Ground, edit rng: Rng) -> Valley? {
  claim if result is some(bridged) { has_only_felled(land, bridged) }

  for fall in shuffled_falls(land, water, edit rng) {
    if with_fall(land, fall) is some(bridged) { return bridged }
  }

  none
}

// This draws on a copy of `rng`, so that a vain try changes no later winter.
fn with_bridge_anywhere(land: Valley, rng: Rng) -> Valley? {
  var trial = copy rng
  with_bridge(land, :river, edit trial) else with_bridge(land, :shallows, edit trial)
}

// Each way that a tree beside this kind of ground could fall onto it. The shuffle is all that the
// storms draw on `rng` for, and how much it draws depends on the list's size. So leaving out even
// a tree that can't fall would change every later year.
fn shuffled_falls(land: Valley, onto: Ground, edit rng: Rng) -> List<Fall> {
  var falls = List<Fall>()
  for root in grid.spots_where(spot => land.cells[spot].ground is :forest) {
    for step in grid.steps_from(root) {
      if land.cells[step.to].ground == onto { falls.push(Fall { root, direction: step.direction }) }
    }
  }

  rng.shuffle(edit falls)
  falls
}

// Returns none if the tree has to stay up.
fn with_fall(land: Valley, fall: Fall) -> Valley? {
  claim if result is some(felled) { has_only_felled(land, felled) }

  trunk = trunk_spots(land, fall)
  if not can_fall(land, fall.root, trunk) { return none }
  changed = with_trunk(land, fall.root, trunk)
  if keeps_ways_open(changed) { changed } else { none }
}

// A trunk lies all on land or all on water, since one on the bank would block its own bridge.
fn trunk_spots(land: Valley, fall: Fall) -> List<Spot> {
  claim every spot in result { can_lie_on(land.cells[spot]) }

  first = grid.neighbor(fall.root, fall.direction) else return []
  falls_on_water = land.cells[first].is_water()
  var trunk = List<Spot>(), tip: Spot? = first
  while trunk.size < trunk_length and tip is some(spot) {
    if not can_lie_on(land.cells[spot]) or land.cells[spot].is_water() != falls_on_water { break }
    trunk.push(spot)
    tip = grid.neighbor(spot, fall.direction)
  }

  trunk
}

// The tree is still standing, and has somewhere to lie that's clear of any bridge.
fn can_fall(land: Valley, root: Spot, trunk: [Spot]) -> Bool {
  is_standing = land.cells[root].ground is :forest and not land.cells[root].has_trunk()
  is_standing and not trunk.is_empty() and not trunk.any(spot => land.cells[spot].is_bridge())
}

fn with_trunk(take land: Valley, root: Spot, trunk: [Spot]) -> Valley {
  claim result.den == (old land).den
  claim every spot: Spot {
    was = (old land).cells[spot]
    result.cells[spot].site == was.site
      and result.cells[spot].ground == (if spot == root { Ground.trail } else { was.ground })
      and result.cells[spot].trunk_years == if trunk.has(spot) { 4 } else { was.trunk_years }
  }

  // The hole where the tree stood is the start of a new way round.
  land.cells[root].ground = :trail
  for spot in trunk { land.cells[spot].trunk_years = years_to_rot }
  land
}

// No bridge is spoiled or leads nowhere, and nobody is shut out of anywhere that matters.
fn keeps_ways_open(land: Valley) -> Bool {
  bridges.all_lead_across(land) and reach.is_all_reachable(land)
}

// Meadows stay clear, and with them the yards of the den and the farms.
fn can_lie_on(cell: Cell) -> Bool {
  cell.ground is :trail | :forest | :river | :shallows and cell.site is none
}
