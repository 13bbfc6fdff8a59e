import random
import ./landscape
import ./site
import ./sketch { set_fate, valley_of }
import ./valley { Turns }

fn keeper_of(land: Valley) -> Keeper { Keeper.at_cabin(land) else panic("it has a cabin") }

test "he finds only damage that's beside him and still shows" {
  (column, day, is_found) = each((2, 10, true), (2, 14, true), (2, 15, false), (1, 10, false))
  var land = valley_of(["CH.H"])
  set_fate(edit land, 3, :damaged, day: 10)
  Keeper { ..keeper_of(land), spot: Spot(column) }.inspect(edit land, Day(day))
  expect land.cells[1].site?.protection == :open
  expect land.cells[3].site?.protection
    == if is_found { site.Protection.staked } else { site.Protection.open }
}

test "he covers a cell each turn, turns beside each farm, and goes home" {
  var land = valley_of(["C.TT....H"])
  var walker = keeper_of(land)
  for (turns, column) in [(1, 1), (2, 3), (3, 6), (1, 7), (3, 4), (3, 1), (1, 2), (3, 5), (3, 6)] {
    walker.patrol(edit land, 0, Turns(turns))
    expect walker.spot == column
  }
}

test "he visits every farm site within a summer, at any pace" (seed: u32, turns: Turns) {
  var rng = random.new(seed)
  var land = landscape.generate(edit rng)
  var walker = keeper_of(land)
  var unvisited = land.sites().filter(spot => land.cells[spot].site?.kind.is_farmed == true)
  for spot in unvisited { set_fate(edit land, spot, :damaged, day: 1) }

  for _ in 0..calendar.summer_turns / turns {
    walker.patrol(edit land, 0, turns)
    unvisited.retain(spot => land.cells[spot].site?.protection == :open)
    if unvisited.is_empty() { break }
  }

  expect unvisited.is_empty()
}
