// The valley as it really is.
import ./calendar { Day }
import ./grid { Spot, cell_count }
import ./site { Protection, Site }

// How many turns something takes.
pub type Turns = Int where 1 <= it <= 3

// `turns` is the time to step onto it, or none if nobody can.
pub table Ground | turns: Turns? {
  meadow         | 1
  den            | 1
  cabin          | 1
  trail          | 1
  shallows       | 1
  forest         | 2
  river          | 3
  rock           | none
}

// All that there is to see in one place.
pub data Cell {
  ground: Ground,
  site: Site? = none,
  // The years until a fallen tree here has rotted away, or 0 if there's none.
  trunk_years: u8 = 0,
}

pub fn Cell.has_trunk(self) -> Bool { @trunk_years > 0 }

pub fn Cell.is_water(self) -> Bool { @ground is :river | :shallows }

pub fn Cell.is_bridge(self) -> Bool { @is_water() and @has_trunk() }

pub fn Cell.is_food_or_home(self) -> Bool { @site is not none or @ground is :den }

pub spec fn Cell.protection(self) -> Protection {
  if @site is some(place) { place.protection } else { :open }
}

pub spec fn Cell.shows_damage(self, day: Day) -> Bool {
  @site is some(place) and day < place.clean_from
}

pub spec fn Cell.is_after_meal(self, before: Cell, day: Day, is_clumsy: Bool) -> Bool {
  @has_terrain_of(before)
    and @site is some(place)
    and before.site is some(earlier)
    and place.is_after_meal(earlier, day, is_clumsy)
}

// Nothing has changed here, except that a site may have been staked out.
pub spec fn Cell.is_untouched_since(self, before: Cell) -> Bool {
  @has_terrain_of(before)
    and if before.site is some(earlier) {
      @site is some(place) and place.is_uneaten_since(earlier)
    } else {
      @site is none
    }
}

spec fn Cell.has_terrain_of(self, other: Cell) -> Bool {
  @ground == other.ground and @trunk_years == other.trunk_years
}

pub fn Cell.is_fenced(self) -> Bool { @site is some(place) and place.protection is :fenced }

// Nobody can enter a fence, rock, or a fallen tree on land.
pub spec fn Cell.is_barrier(self) -> Bool {
  @protection() is :fenced
    or @ground is :rock
    or (@trunk_years > 0 and @ground is not :river | :shallows)
}

// A trunk is a barrier on land, and a bridge over water.
pub fn Cell.turns_to_enter(self) -> Turns? {
  claim (result is none) == @is_barrier()

  if @is_fenced() { return none }
  if not @has_trunk() { return @ground.turns }
  if @is_bridge() { 1 } else { none }
}

pub data Valley { cells: [Cell; cell_count], den: Spot }

pub fn Valley.sites(self) -> List<Spot> { grid.spots_where(spot => @cells[spot].site is not none) }
