import random
import ./family { Family }
import ./onlooker
import ./player { Player }
import ./site { Kind }
import ./sketch {
  Fate, app_of, map_of, set_fate, site_that_is, start_well_fed, summer_in, valley_of, waking_in,
  waking_with_old_map,
}
import ./valley { Valley }

// Each site that's offered, until the first comes round again.
fn round_of(summer: Summer) -> List<Int> {
  var sites = List<Int>(), cursor = next_site(summer, none)
  while cursor is some(spot) and not sites.has(spot) {
    sites.push(spot)
    cursor = next_site(summer, spot)
  }

  expect cursor == sites.first()
  sites
}

// She knows the whole picture, and has stayed in the den until `turn`.
fn summer_at(turn: Int, picture: [Str]) -> Summer {
  land = valley_of(picture)
  var summer = waking_in(land, map_of(land, day: 20))
  for _ in 0..turn { _ = summer.act(:call) }
  summer
}

test "the soonest meal comes first, to the turn, and then the nearer site" {
  // The berries are a turn away and ripen in turn 42. The honey is five turns away.
  (turn, order) = each((0, [6, 0]), (36, [6, 0]), (37, [0, 6]), (42, [0, 6]))
  expect round_of(summer_at(turn, ["%D....Y"])) == order
}

test "of the sites that ripen together, the nearer comes first, and then reading order" {
  expect round_of(summer_at(0, ["%T%^", "^%DG", "%..^"])) == [2, 41, 43, 80, 0]
}

test "a site is offered as long as she'd arrive on the last day of its season" {
  (symbol, last_turn) = each(("Y", 104), ("H", 104), ("%", 143), ("G", 143), ("f", 239), ("P", 239))
  expect round_of(summer_at(last_turn - 4, ["D~{symbol}"])) == [2]
  expect round_of(summer_at(last_turn - 3, ["D~{symbol}"])) == []
}

test "nothing is offered if the snow would come first" {
  expect round_of(summer_at(269, ["D~f"])) == []
}

test "a site isn't offered if she has no way there, or it's not on her map" {
  expect round_of(summer_in([each("DX%", "D...%", "D.")])) == []
}

test "from a cell that isn't offered, the first site is next" {
  expect next_site(summer_at(0, ["fD.%^Y"]), Spot(each(1, 2, 4, 5, 719))) == 3
}

test "the site underfoot is offered until she has eaten its last meal" {
  var summer = summer_at(42, ["%D%"])
  _ = summer.act(:walk(:east))
  for _ in 0..7 {
    expect round_of(summer) == [2, 0]
    _ = summer.act(:eat)
  }

  expect round_of(summer) == [0]
}

// The picture, with berries at `spot` that have met this fate.
fn valley_with(picture: Str, spot: Spot, fate: Fate) -> Valley {
  var land = valley_of(picture.lines())
  land.cells[spot].site =
    site_that_is(fate, if fate is :eaten | :failed { :berry_patch } else { :garden })
  land
}

test "a site that she saw last year is offered unless it was staked out or fenced, whatever it is now" {
  fate = each(Fate.all)
  map = map_of(valley_with("D.....", 5, fate), day: 20)
  summer = waking_in(valley_with("D.....", 5, each(Fate.all)), map)
  expect round_of(summer) == if fate is :staked | :fenced { [] } else { [5] }
}

test "a site that she has seen this year is offered unless it's bare or fenced" {
  fate = each(Fate.all)
  map = map_of(valley_with("D...", 3, :whole), day: 20)
  summer = waking_in(valley_with("D...", 3, fate), map)
  expect round_of(summer) == if fate is :eaten | :failed | :fenced { [] } else { [3] }
}

// Returns a summer in which the cub has wandered into sight of cell 4, and her mother hasn't.
fn after_cub_wanders(take summer: Summer) -> Summer {
  while summer.cub.map.memories[4] is none { _ = summer.act(:wait) }
  expect summer.mother.seen.memories[4] is none and summer.day() < 40
  summer
}

test "what only the cub has seen can rule a site out, but never adds one" {
  fate = each(Fate.whole, Fate.failed, Fate.fenced)
  land = valley_with("D....", 4, fate)
  with_site = map_of(valley_with("D....", 4, :whole), day: 20)
  without_site = map_of(valley_of(["D...."]), day: 20)
  expect round_of(after_cub_wanders(waking_in(land, with_site)))
    == if fate is :whole { [4] } else { [] }
  expect round_of(after_cub_wanders(waking_in(land, without_site))) == []
}

pub const nothing_left = "There's nothing left to eat on your map."
pub const out_of_reach = "There may be food on your map, but you know no way to it."

// What f says, or none if it offers a site.
fn message_of(summer: Summer) -> Text? {
  var state = app_of(summer)
  state.find_meal()
  if state.cursor is none { state.message } else { none }
}

type Witness = mother | cub | nobody

test "there may be food at a site that she has no way to, unless the bears know better" {
  (past, present, witness) = (each(Fate.all), each(Fate.all), each(Witness.all))

  // A fence never comes down, and stakes always become one.
  if past is :staked | :fenced and present is not :fenced { return }
  (picture, spot) = match witness {
    :mother => ("D.X.", 3)
    :cub => ("D..X.\n....", 4)
    :nobody => ("D..X..", 5)
  }

  map = map_of(valley_with(picture, spot, past), day: 20)
  var summer = waking_in(valley_with(picture, spot, present), map)
  if witness is :cub { summer = after_cub_wanders(summer) }
  is_lost =
    past is :staked | :fenced or (witness is not :nobody and present is :eaten | :failed | :fenced)
  expect message_of(summer) == if is_lost { nothing_left } else { out_of_reach }
}

test "food that she has no way to counts until the last day of its season" {
  (symbol, last_turn) = each(("Y", 104), ("H", 104), ("%", 143), ("G", 143), ("f", 239), ("P", 239))
  expect message_of(summer_at(last_turn, ["DX{symbol}"])) == out_of_reach
  expect message_of(summer_at(last_turn + 1, ["DX{symbol}"])) == nothing_left
}

test "f speaks of no way only for a site on her own map, and only when it offers none" {
  expect message_of(summer_at(0, ["%DX%"])) is none
  expect message_of(summer_at(143, ["%D"])) == nothing_left
  expect message_of(summer_at(143, ["%DXYX%"])) == out_of_reach
  expect message_of(after_cub_wanders(summer_in(["D..X%", "...."]))) == nothing_left
}

test "on day 10, nothing is left if her only site is a hive that was fenced last year" {
  var land = valley_of(["D....H"])
  set_fate(edit land, 5, :fenced)
  var summer = waking_in(land, map_of(land, day: 20))
  for _ in 0..27 { _ = summer.act(:call) }
  expect summer.day() == 10 and message_of(summer) == nothing_left
}

table season_of(kind: Kind) -> (Int, Int) {
  :bee_tree or :beehive   => (8, 35)
  :berry_patch or :garden => (15, 48)
  :fish_run or :pond      => (55, 80)
}

// The onlooker judges by the real valley, and excuses just what no bear could know.
fn hopeful_sites(summer: Summer) -> List<(Spot, Kind)> {
  var sites = List<(Spot, Kind)>()
  for spot, cell in onlooker.known_cells(summer) {
    real = summer.land.cells[spot].site else continue
    is_seen =
      summer.mother.seen.memories[spot] is not none or summer.cub.map.memories[spot] is not none
    if real.meals == 0 and is_seen { continue }
    if real.protection is :fenced and (is_seen or cell.site?.protection != :open) { continue }
    sites.push((Spot(spot), real.kind))
  }

  sites
}

fn onlookers_round(summer: Summer) -> List<Int> {
  known = onlooker.known_cells(summer)
  var meals = List<(Int, Int, Int)>()
  for (spot, kind) in hopeful_sites(summer) {
    turns = onlooker.fewest_turns(known, summer.mother.spot, spot) else continue
    (first_day, last_day) = season_of(kind)
    var turn = summer.turn + turns
    while turn / 3 + 1 < first_day { turn += 1 }
    if turn / 3 + 1 <= last_day { meals.push((turn, turns, spot)) }
  }

  meals.sorted().map(meal => meal.2)
}

test "through three summers of raids, f goes round just the onlooker's sites, in its order" (
  seed: u32,
  minds_cub: Bool,
) {
  var family = Family.new(seed), rng = random.new(seed)
  for _ in 0..3 {
    start_well_fed(edit family)
    edit summer = family.summer
    while not summer.is_over() {
      if summer.turn == 0 or rng.chance(0.03) { expect round_of(summer) == onlookers_round(summer) }
      _ = summer.act(Player { raids_farms: true, minds_cub }.choose(summer)) catch _ {
        summer.act(:wait)
      }
    }

    family.next_generation()
  }
}

fn onlookers_message(summer: Summer) -> Text? {
  if not onlookers_round(summer).is_empty() { return none }
  known = onlooker.known_cells(summer)
  should_explore = hopeful_sites(summer).any(
    ((spot, kind)) => summer.turn / 3 + 1 <= season_of(kind).1
      and onlooker.fewest_turns(known, summer.mother.spot, spot) is none
  )
  if should_explore { out_of_reach } else { nothing_left }
}

test "with a patchy map, f tells her to give up only when the onlooker would" (seed: u32) {
  var summer = waking_with_old_map(seed, looks: random.new(seed).below(40), winters: 1)
  while not summer.is_over() {
    if summer.turn % 15 == 0 { expect message_of(summer) == onlookers_message(summer) }
    _ = summer.act(:wait)
  }
}
