// How the valley changes while the bears sleep.
import random { Rng }
import ./grid { Direction, Spot, cell_count }
import ./routes
import ./site { Protection }
import ./valley { Cell, Ground, Valley }

// Wild food can't be counted on, so it pays to know more than one place.
const crop_failure_chance = 0.2

const trunk_length = 3
const years_to_rot = 4

// A tree that stands at `root`, and the way that it would fall.
data Fall { root: Spot, direction: Direction }

// Just the sites that were staked out or fenced are now fenced, and nothing is staked out.
pub spec fn has_fenced_the_staked(before: Valley, after: Valley) -> Bool {
  every spot: Spot {
    after.cells[spot].protection()
      == if before.cells[spot].protection() is :open { Protection.open } else { Protection.fenced }
  }
}

pub fn pass(edit land: Valley, edit rng: Rng) {
  claim has_fenced_the_staked(old land, land)

  for spot in 0..cell_count {
    edit cell = land.cells[spot]
    if cell.has_trunk() { cell.trunk_years -= 1 }
    if edit cell.site is some(place) {
      place.begin_year(has_crop: place.kind.is_farmed or not rng.chance(crop_failure_chance))
    }
  }

  // The storms fell just the trees that a bear would notice.
  fell_trees(edit land, 3, :trail, edit rng)
  fell_trees(edit land, 1, :river, edit rng)
}

// Fells up to `count` trees that stand beside this kind of ground, so that they lie across it.
fn fell_trees(edit land: Valley, count: Size, across: Ground, edit rng: Rng) {
  claim every spot: Spot { land.cells[spot].site == (old land).cells[spot].site }

  var falls = List<Fall>()
  for root in grid.spots_where(spot => land.cells[spot].ground is :forest) {
    for direction in Direction.all {
      if grid.neighbor(root, direction) is some(next) and land.cells[next].ground == across {
        falls.push(Fall { root, direction })
      }
    }
  }

  rng.shuffle(edit falls)
  var felled = 0
  for fall in falls {
    if felled == count { return }
    if try_to_fell(edit land, fall) { felled += 1 }
  }
}

// The tree stays up if it would shut anybody out of anywhere that matters.
fn try_to_fell(edit land: Valley, fall: Fall) -> Bool {
  claim every spot: Spot { land.cells[spot].site == (old land).cells[spot].site }

  if land.cells[fall.root].ground is not :forest or land.cells[fall.root].has_trunk() {
    return false
  }

  // The hole where it stood is the start of a new way round.
  var changed = land
  changed.cells[fall.root].ground = :trail
  for distance in 1..=trunk_length {
    spot = grid.shifted(
      fall.root,
      distance * fall.direction.columns,
      distance * fall.direction.rows,
    ) else break
    if not can_lie_on(changed.cells[spot]) { break }
    changed.cells[spot].trunk_years = years_to_rot
  }

  if not routes.is_all_reachable(changed) { return false }
  land = changed
  true
}

// Meadows stay clear, and with them the yards of the den and the farms.
fn can_lie_on(cell: Cell) -> Bool {
  cell.ground is :trail | :forest | :river | :shallows and cell.site is none
}
