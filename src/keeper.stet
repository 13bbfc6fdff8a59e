// The keeper, who walks a round of the farm sites and looks for damage.
import ./calendar { Day, Turn, day_of }
import ./grid { Spot, cell_count }
import ./routes
import ./site { Protection }
import ./valley { Cell, Valley }

// He only notices damage from this near.
const inspection_range = 1

// A bear won't raid a farm when he's this near.
const scare_range = 2

data Footprint { spot: Spot, turn: Turn }

pub type Keeper {
  pub readonly spot: Spot,
  // The first is where he's going.
  stops: List<Spot>,
  // Where his latest patrol took him.
  footprints: ProofOnly<List<Footprint>> = proof_only([]),
} where stops.size > 0

// His round goes from the cabin to the nearest site that he hasn't visited, and so on, and home.
// Returns none if nobody lives in the valley.
pub fn Keeper.at_cabin(land: Valley) -> Keeper? {
  cabin: Spot = try land.cells.find_where(cell => cell.ground is :cabin)
  var unvisited = land.sites().filter(spot => land.cells[spot].site?.kind.is_farmed == true)
  var stops = List<Spot>(), here = cabin
  while unvisited.find_min_by(spot => grid.distance_squared(here, spot)) is some(nearest) {
    here = unvisited.remove(nearest)
    stops.push(here)
  }

  Keeper { spot: cabin, stops: stops + [cabin] }
}

// He has left a footprint for each turn after `from`, up to `to`, and stands on the last.
pub spec fn Keeper.has_walked(self, from: Turn, to: Turn) -> Bool {
  @footprints.size == to - from
    and @footprints.last()?.spot == @spot
    and every index, print in @footprints { print.turn == from + index + 1 }
}

spec fn Footprint.is_beside_damage(self, spot: Spot, cell: Cell) -> Bool {
  cell.shows_damage(day_of(@turn)) and grid.is_near(@spot, spot, 1)
}

// The cell is staked out if damage was found there. Otherwise its protection is as it was.
spec fn is_staked_if(is_found: Bool, before: Cell, after: Cell) -> Bool {
  after.protection()
    == if is_found and before.protection() is :open {
      Protection.staked
    } else {
      before.protection()
    }
}

pub spec fn Keeper.has_inspected(self, spot: Spot, before: Cell, after: Cell) -> Bool {
  is_staked_if(any print in @footprints { print.is_beside_damage(spot, after) }, before, after)
}

// He knows his ground, so he covers a cell each turn, and he looks about him in every one.
pub fn Keeper.patrol(edit self, edit land: Valley, from: Turn, to: Turn) {
  proved require from < to
  claim @has_walked(from, to)
  claim every spot: Spot {
    @has_inspected(spot, (old land).cells[spot], land.cells[spot])
  }

  claim every spot: Spot { land.cells[spot].is_untouched_since((old land).cells[spot]) }
  claim land.den == (old land).den

  @footprints = proof_only([])
  for turn in from..to {
    invariant @footprints.size == turn - from and (turn == from or @has_walked(from, turn))

    @step(land)
    @footprints = proof_only(@footprints + [Footprint { spot: @spot, turn: turn + 1 }])
    @inspect(edit land, day_of(turn + 1))
  }
}

fn Keeper.step(edit self, land: Valley) {
  way = routes.world_way_on_foot(land, @spot, @stops[0], range: inspection_range)
    else panic("nothing ever cuts off a farm or the cabin")
  @spot = way.steps.first()?.to else @spot
  if way.steps.size <= 1 { @stops = @stops[1..] + [@stops[0]] }
}

fn Keeper.inspect(self, edit land: Valley, day: Day) {
  claim every spot: Spot {
    before = (old land).cells[spot]
    is_staked_if(
      before.shows_damage(day) and grid.is_near(@spot, spot, 1),
      before,
      land.cells[spot],
    )
  }

  claim every spot: Spot { land.cells[spot].is_untouched_since((old land).cells[spot]) }
  claim land.den == (old land).den

  for spot in 0..cell_count {
    if grid.is_within(@spot, spot, inspection_range) and edit land.cells[spot].site is some(place) {
      place.inspect(day)
    }
  }
}

pub fn Keeper.scares(self, bear: Spot) -> Bool { grid.is_within(@spot, bear, scare_range) }
