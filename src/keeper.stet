// The keeper, who walks a round of the farm sites and looks for damage.
import ./calendar { Day }
import ./grid { Spot, cell_count }
import ./routes
import ./site { Protection }
import ./valley { Cell, Turns, Valley }

// He only notices damage from this near.
pub const inspection_range = 1

// A bear won't raid a farm when he's this near.
const scare_range = 2

// The front of `stops` is where he's going.
pub type Keeper { pub readonly spot: Spot, stops: List<Spot> } where stops.size > 0

// His round goes from the cabin to the nearest site that he hasn't visited, and so on, and home.
// Returns none if nobody lives in the valley.
pub fn Keeper.at_cabin(land: Valley) -> Keeper? {
  cabin: Spot = try land.cells.find_where(cell => cell.ground is :cabin)
  var unvisited = land.sites().filter(spot => land.cells[spot].site?.kind.is_farmed == true)
  var stops = List<Spot>(), here = cabin
  while unvisited.find_min_by(spot => grid.distance_squared(here, spot)) is some(nearest) {
    here = unvisited.remove(nearest)
    stops.push(here)
  }

  Keeper { spot: cabin, stops: stops + [cabin] }
}

// He knows his ground, so he covers a cell each turn. He halts at each stop, to look it over.
pub fn Keeper.walk(edit self, land: Valley, turns: Turns) {
  steps = routes.walk(land, @spot, @stops[0], range: inspection_range)
    else panic("nothing ever cuts off a farm or the cabin")
  @spot = steps.first_items(turns).last() else @spot
  if steps.size <= turns { @stops = @stops[1..] + [@stops[0]] }
}

// The cell is staked out if he has found damage there. Otherwise its protection is as it was.
pub spec fn Keeper.has_inspected(self, spot: Spot, before: Cell, after: Cell, day: Day) -> Bool {
  is_found =
    before.protection() is :open and after.shows_damage(day) and grid.is_near(@spot, spot, 1)
  after.protection() == if is_found { Protection.staked } else { before.protection() }
}

pub fn Keeper.inspect(self, edit land: Valley, day: Day) {
  claim every spot: Spot {
    @has_inspected(spot, (old land).cells[spot], land.cells[spot], day)
  }

  claim every spot: Spot { land.cells[spot].is_untouched_since((old land).cells[spot]) }
  claim land.den == (old land).den

  for spot in 0..cell_count {
    if grid.is_within(@spot, spot, inspection_range) and edit land.cells[spot].site is some(place) {
      place.inspect(day)
    }
  }
}

pub fn Keeper.scares(self, bear: Spot) -> Bool { grid.is_within(@spot, bear, scare_range) }
