import ./grid { spot_at }
import ./landscape
import ./onlooker
import ./sketch { set_fate, site_that_is, valley_of }

test "farms always have a new crop, and wild sites usually do" {
  var land = valley_of(["D%H"]), rng = random.new(1), wild_crops = 0
  for _ in 0..100 {
    set_fate(edit land, 2, :damaged)
    pass(edit land, edit rng)
    expect land.cells[2].site?.meals == 4
    if land.cells[1].site?.meals == 7 { wild_crops += 1 }
  }

  expect 70 <= wild_crops <= 90
}

test "in a later year, a bee tree has five meals or none" {
  var land = valley_of(["DY"]), rng = random.new(1), crops = Set<u8>()
  for _ in 0..30 {
    pass(edit land, edit rng)
    crops.add(land.cells[1].site?.meals else panic("it's in the picture"))
  }

  expect crops.keys().sorted() == [0, 5]
}

test "one wild crop in five fails" {
  var land = valley_of(List.filled(10, "%".repeat(40)).map(row => row[..]))
  var rng = random.new(1)
  var failures = 0
  for _ in 0..10 {
    pass(edit land, edit rng)
    failures += land.cells.count(cell => cell.site?.meals == 0)
  }

  // That's 800 of 4,000, give or take three standard deviations.
  expect 724 <= failures <= 876
}

test "a tree falls across the trail, and the way round is slower" {
  var land = valley_of(["D+++%", "^TTT^"])
  expect try_to_fell(edit land, Fall { root: spot_at(2, 1), direction: :north })
  expect land.cells[2].turns_to_enter() is none and land.cells[spot_at(2, 1)].ground is :trail
  expect routes.walk(land, land.den, spot_at(4, 0))?.size == 6
}

test "no tree falls across the only way to food, or to the cabin" {
  before = valley_of([each("D+++%", "D+++H", "D+++C"), "^^T^^"])
  var land = copy before, rng = random.new(1)
  fell_trees(edit land, 1, :trail, edit rng)
  expect land == before
}

test "a tree that falls across the river is a bridge" {
  var land = valley_of(["D", "T", "~", "~", ".", "%"]), rng = random.new(1)
  pass(edit land, edit rng)
  column = List.filled_by(5, row => land.cells[spot_at(0, row)])
  expect column.map(cell => cell.has_trunk()) == [false, false, true, true, false]
  expect column.all(cell => cell.turns_to_enter() == 1)
}

test "a log from east to west is a bridge where the river steps down, and not along a bend" {
  (picture, is_bridge) = each(
    (["D.....", "~~....", "T~~...", "..~~~~"], true),
    (["D.....", "~~....", "T~~~..", "...~~~"], true),
    (["D.....", "~~....", "T~~~~.", "....~~"], false),
    (["D.....", "......", "T~~...", "~~~~~~"], false),
    (["D.....", "~~.~~~", "T~~~..", "......"], false),
  )
  var land = valley_of(picture[..])
  expect try_to_fell(edit land, Fall { root: spot_at(0, 2), direction: :east }) == is_bridge
}

test "a trunk rots away" {
  var land = valley_of(["DX."]), rng = random.new(1)
  pass(edit land, edit rng)
  expect land.cells[1].turns_to_enter() is none
  pass(edit land, edit rng)
  expect land.cells[1].turns_to_enter() == 1
}

test "a new trunk is three cells long, and is gone on the fourth spring after" {
  var land = valley_of(["DT++++"]), rng = random.new(1)
  for _ in 0..4 {
    pass(edit land, edit rng)
    expect land.cells[..6].map(cell => cell.has_trunk()) == [false, false, true, true, true, false]
  }

  pass(edit land, edit rng)
  expect land == valley_of(["D+++++"])
}

test "three trees fall across trails each winter, and one across the river" (seed: u32) {
  var land = valley_of(["D", "^T.T.T.T.T.T", "^+^+^+^+^+^+", "", "^T^T^T", "^~^~^~", "^.^.^."])
  var rng = random.new(seed)
  pass(edit land, edit rng)
  expect land.cells.count(cell => cell.has_trunk() and cell.ground is :trail) == 3
  expect land.cells.count(cell => cell.has_trunk() and cell.ground is :river) == 1
  expect land.cells.count(cell => cell.ground is :forest) == 5
}

type Winters = Int where 1 <= it <= 8

test "every winter changes the trails, and every site can still be reached" (
  seed: u32,
  winters: Winters,
) {
  var rng = random.new(seed)
  var land = landscape.generate(edit rng)
  for _ in 0..winters { pass(edit land, edit rng) }
  expect land.cells.any(cell => cell.ground is :trail and cell.trunk_years == years_to_rot)
  expect land.sites().all(spot => routes.walk(land, land.den, spot) is not none)
}

test "fences and trunks together never cut off any food, or the keeper's round" (seed: u32) {
  var rng = random.new(seed)
  var land = landscape.generate(edit rng)
  expect onlooker.can_reach_all_food(land)

  // One more farm is found out each year, until all six are fenced.
  for spot in land.sites().filter(spot => land.cells[spot].site?.kind.is_farmed == true) {
    set_fate(edit land, spot, :staked)
    pass(edit land, edit rng)
    expect land.cells[spot].is_fenced()
    expect onlooker.can_reach_all_food(land) and routes.is_all_reachable(land)
  }
}

test "no tree falls across the only way to a fence, which the keeper still visits" {
  var land = valley_of(["D+++.H", "^^T^^^"]), rng = random.new(1)
  set_fate(edit land, 5, :staked)
  pass(edit land, edit rng)
  expect land.cells[5].is_fenced() and not land.cells.any(cell => cell.has_trunk())
}

test "a bear can walk off the far end of a new bridge" {
  var land = valley_of(["D^", "T^", "~~", "T~", "T~", ".~", "%^"])
  expect try_to_fell(edit land, Fall { root: spot_at(0, 1), direction: :south })
  expect land.cells[spot_at(0, 2)].has_trunk()
  expect land.cells[spot_at(0, 3)].turns_to_enter() is not none
}

// Where a row of the picture ends in river, that runs on to the valley's eastern edge.
fn river_valley(picture: Str) -> Valley {
  rows =
    picture.lines().map(row => row.pad_end(grid.width, if row.ends_with("~") { '~' } else { '^' }))
  valley_of(rows.map(row => row[..]))
}

test "a tree that would reach a bridge or either end stays up, until the bridge has rotted" {
  picture = each(
    "D+T\n~=~\n..^",
    "D.^\n~=~\n.+T",
    "D+++T\n~=~\n..",
    "DT\n~=~\n..",
    "D.....\n~~....\n.==+T.\n..~~",
  )
  var land = river_valley(picture), rng = random.new(1)
  pass(edit land, edit rng)
  expect not land.cells.any(cell => cell.trunk_years == 4) and onlooker.is_crossing(land, years: 1)
  pass(edit land, edit rng)
  expect land.cells.any(cell => cell.trunk_years == 4)
}

test "other trees fall in place of those that would spoil a bridge" (seed: u32) {
  var land = river_valley("D.T.T.T\n..+.+.+\n.......\nT+T...T\n~=~\n^.^^^^.")
  var rng = random.new(seed)
  pass(edit land, edit rng)
  expect land.cells[..80].count(cell => cell.has_trunk()) == 3
  expect onlooker.is_crossing(land, years: 1) and onlooker.is_crossing(land, years: 4)
}

test "the only tree that can make a bridge does, even if it's by a trail or a ford" (seed: u32) {
  // It could fall across the trail, or another tree could bar its far end, or it's beside a ford.
  var land = river_valley(each("D+T\n~~~\n...", "DT\n~~\n.++T", "DT\n~:~\n.."))
  var rng = random.new(seed)
  pass(edit land, edit rng)
  expect onlooker.is_crossing(land, years: 4)
}

test "no tree falls toward a fish run" {
  var land = river_valley("DT\n~:~\n..")
  land.cells[spot_at(1, 1)].site = site_that_is(:whole, :fish_run)
  expect not try_to_fell(edit land, Fall { root: spot_at(1, 0), direction: :south })
}

test "the first winter brings a bridge, and each leads from side to side until it has rotted" (
  seed: u32,
) {
  var rng = random.new(seed)
  var land = landscape.generate(edit rng)
  for year in 0..12 {
    before = copy land
    pass(edit land, edit rng)

    // Trees don't grow back, so the banks may run out of them later.
    if year == 0 { expect not onlooker.logs(land, years: 4).is_empty() }
    for years in 1..=4 {
      logs = onlooker.logs(land, years)
      if years < 4 { expect logs == onlooker.logs(before, years + 1) }
      expect logs.is_empty() or onlooker.is_crossing(land, years)
    }
  }
}

test "a winter brings a bridge exactly when some tree can make one, until the banks are bare" (
  seed: u32,
) {
  var rng = random.new(seed)
  var land = landscape.generate(edit rng)
  for _ in 0..40 {
    is_possible = onlooker.could_gain_bridge(land)
    pass(edit land, edit rng)
    expect onlooker.is_crossing(land, years: 4) == is_possible
  }
}
