// Where bridges fall, and that they stay usable. winter.tests has the other fallen trees.
import random
import ./app { App }
import ./grid { spot_at }
import ./keyboard { press }
import ./landscape
import ./onlooker
import ./sketch { site_that_is, start_well_fed, valley_of }
import ./valley { Valley }
import ./winter { pass, with_tree_down }

// Where a row of the picture ends in river, that runs on to the valley's eastern edge.
fn river_valley(picture: Str) -> Valley {
  rows =
    picture.lines().map(row => row.pad_end(grid.width, if row.ends_with("~") { '~' } else { '^' }))
  valley_of(rows.map(row => row[..]))
}

// The valley as that year begins, if each mother is given enough fat and sleeps at once.
fn valley_in_spring(seed: u32, year: Int) -> Valley {
  var state = App.new(seed)
  for _ in 1..year {
    start_well_fed(edit state.family)
    _ = press(edit state, "z\r")
  }

  expect state.family.year() == year
  state.family.summer.land
}

// Each is a column and a row.
fn new_trunks_on_land(land: Valley) -> List<(Int, Int)> {
  grid
    .spots_where(spot => land.cells[spot].trunk_years == 4 and not land.cells[spot].is_water())
    .map(spot => (grid.column_of(spot), grid.row_of(spot)))
}

test "a tree that falls across the river is a bridge" {
  var land = valley_of(["D", "T", "~", "~", ".", "%"]), rng = random.new(1)
  pass(edit land, edit rng)
  column = List.filled_by(5, row => land.cells[spot_at(0, row)])
  expect column.map(cell => cell.has_trunk()) == [false, false, true, true, false]
  expect column.all(cell => cell.turns_to_enter() == 1)
}

test "a log from east to west is a bridge where the river steps down, and not along a bend" {
  (picture, is_bridge) = each(
    (["D.....", "~~....", "T~~...", "..~~~~"], true),
    (["D.....", "~~....", "T~~~..", "...~~~"], true),
    (["D.....", "~~....", "T~~~~.", "....~~"], false),
    (["D.....", "......", "T~~...", "~~~~~~"], false),
    (["D.....", "~~.~~~", "T~~~..", "......"], false),
  )
  felled = with_tree_down(valley_of(picture[..]), spot_at(0, 2), :east)
  expect (felled is not none) == is_bridge
}

test "a bear can walk off the far end of a new bridge" {
  standing = valley_of(["D^", "T^", "~~", "T~", "T~", ".~", "%^"])
  land = with_tree_down(standing, spot_at(0, 1), :south) else panic("the tree stayed up")
  expect land.cells[spot_at(0, 2)].has_trunk()
  expect land.cells[spot_at(0, 3)].turns_to_enter() is not none
}

test "no tree falls toward a fish run" {
  var land = river_valley("DT\n~:~\n..")
  land.cells[spot_at(1, 1)].site = site_that_is(:whole, :fish_run)
  expect with_tree_down(land, spot_at(1, 0), :south) is none
}

test "a tree that would reach a bridge or either end stays up, until the bridge has rotted" {
  picture = each(
    "D+T\n~=~\n..^",
    "D.^\n~=~\n.+T",
    "D+++T\n~=~\n..",
    "DT\n~=~\n..",
    "D.....\n~~....\n.==+T.\n..~~",
  )
  var land = river_valley(picture), rng = random.new(1)
  pass(edit land, edit rng)
  expect not land.cells.any(cell => cell.trunk_years == 4) and onlooker.is_crossing(land, years: 1)
  pass(edit land, edit rng)
  expect land.cells.any(cell => cell.trunk_years == 4)
}

test "other trees fall in place of those that would spoil a bridge" (seed: u32) {
  var land = river_valley("D.T.T.T\n..+.+.+\n.......\nT+T...T\n~=~\n^.^^^^.")
  var rng = random.new(seed)
  pass(edit land, edit rng)
  expect land.cells[..80].count(cell => cell.has_trunk()) == 3
  expect onlooker.is_crossing(land, years: 1) and onlooker.is_crossing(land, years: 4)
}

test "the only tree that can make a bridge does, even if it's by a trail or a ford" (seed: u32) {
  // It could fall across the trail, or another tree could bar its far end, or it's beside a ford.
  var land = river_valley(each("D+T\n~~~\n...", "DT\n~~\n.++T", "DT\n~:~\n.."))
  var rng = random.new(seed)
  pass(edit land, edit rng)
  expect onlooker.is_crossing(land, years: 4)
}

test "in valley 3677, the first bridge crosses the river, and doesn't lie along the bend" {
  var state = App.new(3677)
  _ = press(
    edit state,
    "aaassass{".".repeat(33)}ceeeeeeesassssceeeeeeewdddddceeeeeeeddddddceeeeeeewwwwwwaaaaawwaz\r",
  )
  logs = onlooker.logs(state.family.summer.land, years: 4)
  expect state.family.year() == 2
  expect not logs.has(spot_at(11, 8)) and not logs.has(spot_at(12, 8))
  expect onlooker.is_crossing(state.family.summer.land, years: 4)
}

test "in valley 30's third year, no trunk bars an end of last year's bridge" {
  var state = App.new(30)
  _ = press(
    edit state,
    "sssssssssdsddssss...ceeeeewwaaaass......ceeeeeeewwwwwdwceeeeeeesssaaaaawceeeeeee"
      + "wwwwwaaceeeeeeeddddddwwdwwwz\rwddddddddss{".".repeat(30)}ceeeeeeewwaaaaaaasssssssass"
      + "ceeeeeeesssasssceeeeeeewwwwaaasassaaaaaceeeeeeeawwwwwdwwwdddceeeeeeedddwdddwddwwwaz\r",
  )
  expect state.family.year() == 3
  expect onlooker.logs(state.family.summer.land, years: 3) == [spot_at(23, 10)]
  expect not state.family.summer.land.cells[spot_at(23, each(9, 11))].has_trunk()
}

test "in valley 114's third year, the new bridge doesn't lie on the old one" {
  land = valley_in_spring(114, year: 3)
  expect onlooker.logs(land, years: 3) == [spot_at(24, 9)] and onlooker.is_crossing(land, years: 4)
}

test "in valley 194, a vain try for a bridge doesn't change the next winter" {
  expect onlooker.logs(valley_in_spring(194, year: 8), years: 4) == []
  land = valley_in_spring(194, year: 9)
  expect onlooker.logs(land, years: 4) == [spot_at(5, 10)]
  expect new_trunks_on_land(land) == [(20, 6), (15, 12), (10, 14), (10, 15), (10, 16)]
}

test "in valley 195's tenth year, the bridge falls before the other trees" {
  land = valley_in_spring(195, year: 10)
  expect onlooker.logs(land, years: 4) == [spot_at(0, 7)]
  expect new_trunks_on_land(land) == [(18, 4), (23, 10), (24, 10), (25, 10), (2, 15)]
}

test "the first winter brings a bridge, and each leads from side to side until it has rotted" (
  seed: u32,
) {
  var rng = random.new(seed)
  var land = landscape.generate(edit rng)
  for year in 0..12 {
    before = copy land
    pass(edit land, edit rng)

    // Trees don't grow back, so the banks may run out of them later.
    if year == 0 { expect not onlooker.logs(land, years: 4).is_empty() }
    for years in 1..=4 {
      logs = onlooker.logs(land, years)
      if years < 4 { expect logs == onlooker.logs(before, years + 1) }
      expect logs.is_empty() or onlooker.is_crossing(land, years)
    }
  }
}

test "a winter brings a bridge exactly when some tree can make one, until the banks are bare" (
  seed: u32,
) {
  var rng = random.new(seed)
  var land = landscape.generate(edit rng)
  for _ in 0..40 {
    is_possible = onlooker.could_gain_bridge(land)
    pass(edit land, edit rng)
    expect onlooker.is_crossing(land, years: 4) == is_possible
  }
}
