import random
import ./landscape
import ./site
import ./sketch { valley_of }

fn keeper_of(land: Valley) -> Keeper { Keeper.at_cabin(land) else panic("it has a cabin") }

test "he finds only damage that's beside him and still shows" {
  (column, day, is_found) = each((2, 10, true), (2, 14, true), (2, 15, false), (1, 10, false))
  var land = valley_of(["CH.H"])
  if edit land.cells[3].site is some(hive) { hive.take_meal(10, is_clumsy: false) }
  Keeper { ..keeper_of(land), spot: Spot(column) }.inspect(edit land, Day(day))
  expect land.cells[1].site?.protection == :open
  expect land.cells[3].site?.protection
    == if is_found { site.Protection.staked } else { site.Protection.open }
}

test "he covers a cell each turn, halts beside each farm, and goes home" {
  land = valley_of(["C.TT....H"])
  var walker = keeper_of(land)
  for (turns, column) in [(1, 1), (2, 3), (3, 6), (3, 7), (3, 4), (3, 1), (1, 2)] {
    walker.walk(land, Turns(turns))
    expect walker.spot == column
  }
}

test "he visits every farm site within a summer, at any pace" (seed: u32, turns: Turns) {
  var rng = random.new(seed)
  land = landscape.generate(edit rng)
  var walker = keeper_of(land)
  var unvisited = land.sites().filter(spot => land.cells[spot].site?.kind.is_farmed == true)
  for _ in 0..calendar.summer_turns / turns {
    walker.walk(land, turns)
    unvisited.retain(spot => not grid.is_within(walker.spot, spot, 1))
    if unvisited.is_empty() { break }
  }

  expect unvisited.is_empty()
}
