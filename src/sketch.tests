// Builds the valleys, maps, summers and games that tests start from, and compares what comes of
// them.
import random { Rng }
import ./app { App }
import ./calendar { Day, Turn }
import ./family { Family }
import ./grid { Spot, cell_count, spot_at }
import ./landscape
import ./memory { Chart }
import ./mother { Inheritance }
import ./site { Food, Kind, Site }
import ./summer { Summer }
import ./valley { Cell, Valley }
import ./winter

fn cell_with(kind: Kind) -> Cell { Cell { ground: :meadow, site: Site.new(kind) } }

table cell_for(symbol: Char) -> Cell {
  '.'  => Cell { ground: :meadow }
  '+'  => Cell { ground: :trail }
  'C'  => Cell { ground: :cabin }
  'X'  => Cell { ground: :trail, trunk_years: 2 }
  '='  => Cell { ground: :river, trunk_years: 2 }
  'D'  => Cell { ground: :den }
  'T'  => Cell { ground: :forest }
  '~'  => Cell { ground: :river }
  ':'  => Cell { ground: :shallows }
  'Y'  => cell_with(:bee_tree)
  '%'  => cell_with(:berry_patch)
  'f'  => cell_with(:fish_run)
  'H'  => cell_with(:beehive)
  'G'  => cell_with(:garden)
  'P'  => cell_with(:pond)
  else => Cell { ground: :rock }
}

// The picture is the valley's north-west corner, and the rest is rock.
pub fn valley_of(picture: [Str]) -> Valley {
  var land = Valley { cells: [cell_for('^'); cell_count], den: 0 }
  for row, line in picture {
    for column, symbol in line.char_list() {
      land.cells[spot_at(column, row)] = cell_for(symbol)
      if symbol == 'D' { land.den = spot_at(column, row) }
    }
  }

  land
}

// What has become of a site. Only a farm can be damaged, staked or fenced.
pub type Fate = whole | eaten | failed | damaged | staked | fenced

// Any damage comes from that many raids, a meal each, on that day.
pub fn site_that_is(fate: Fate, kind: Kind, raids: Int = 1, day: Day = 20) -> Site {
  var place = Site.new(kind)
  meals_taken = match fate {
    :whole | :failed => 0
    :eaten => Int(kind.full_crop)
    :damaged | :staked | :fenced => raids
  }

  for _ in 0..meals_taken { place.take_meal(day, is_clumsy: false) }
  if fate is :staked | :fenced { place.inspect(day) }
  if fate is :failed | :fenced { place.begin_year(has_crop: fate is :fenced) }
  place
}

pub fn set_fate(edit land: Valley, spot: Spot, fate: Fate, day: Day = 20) {
  kind = land.cells[spot].site?.kind else panic("there's no site at {spot}")
  land.cells[spot].site = site_that_is(fate, kind, day: day)
}

// The valley's first `cells`, in reading order, as they were seen on that day.
pub fn map_of(land: Valley, day: Day, cells: Size = cell_count) -> Chart {
  var map = Chart.blank()
  for spot in 0..cells { map.look(land, spot, 0, day) }
  map
}

// What a bear saw from that many random places.
pub fn patchy_map(land: Valley, looks: Int, edit rng: Rng) -> Chart {
  var map = Chart.blank()
  for _ in 0..looks { map.look(land, rng.below(cell_count), 3, 1) }
  map
}

// The first morning of a bear who has inherited just what's given.
pub fn waking_in(
  land: Valley,
  map: Chart = Chart.blank(),
  skills: Set<Food> = Set(),
  fat: Size = 0,
  rng: Rng = random.new(1),
) -> Summer {
  Summer.new(land, Inheritance { map, skills, fat }, rng)
}

// In the valley with this number, her map is patchy, and that many winters out of date.
pub fn waking_with_old_map(seed: u32, looks: Int, winters: Int) -> Summer {
  var rng = random.new(seed)
  var land = landscape.generate(edit rng)

  // This leaves trunks on her map that may since have rotted.
  winter.pass(edit land, edit rng)
  map = patchy_map(land, looks, edit rng)
  for _ in 0..winters { winter.pass(edit land, edit rng) }
  waking_in(land, map, rng: rng)
}

// Starts her summer with fat enough for any winter. The winters to come stay as they would have
// been.
pub fn start_well_fed(edit family: Family) {
  bear = family.summer.mother
  family.summer = waking_in(family.summer.land, bear.inherited, bear.skills, 200, family.rng)
}

fn family_of(summer: Summer) -> Family { Family { summer, rng: random.new(1) } }

pub fn app_of(summer: Summer) -> App { App { seed: 1, family: family_of(summer) } }

// A bear in a picture has no map, but every skill unless the test says otherwise.
pub fn summer_in(picture: [Str], fat: Size = 0, skills: [Food] = Food.all) -> Summer {
  waking_in(valley_of(picture), skills: Set.of(skills), fat: fat)
}

pub fn family_in(picture: [Str], fat: Size = 0, skills: [Food] = Food.all) -> Family {
  family_of(summer_in(picture, fat, skills))
}

pub fn app_in(picture: [Str], fat: Size = 0, skills: [Food] = Food.all) -> App {
  app_of(summer_in(picture, fat, skills))
}

pub fn wait_until_turn(edit summer: Summer, turn: Turn) {
  while summer.turn < turn { _ = summer.act(:wait) }
}

pub fn wait_until_day(edit summer: Summer, day: Day) {
  while summer.day() < day { _ = summer.act(:wait) }
}

// The time, the valley, both bears with their maps, and the keeper's place are all the same.
pub fn expect_same_summer(a: Summer, b: Summer) {
  expect (a.turn, a.mother.spot, a.keeper?.spot) == (b.turn, b.mother.spot, b.keeper?.spot)
  expect (a.land, a.mother, a.cub) == (b.land, b.mother, b.cub)
}
