// Crops and fallen trees. bridges.tests has the trees that fall across the river.
import ./grid { spot_at }
import ./landscape
import ./onlooker
import ./routes
import ./sketch { set_fate, valley_of }

test "farms always have a new crop, and wild sites usually do" {
  var land = valley_of(["D%H"]), rng = random.new(1), wild_crops = 0
  for _ in 0..100 {
    set_fate(edit land, 2, :damaged)
    pass(edit land, edit rng)
    expect land.cells[2].site?.meals == 4
    if land.cells[1].site?.meals == 7 { wild_crops += 1 }
  }

  expect 70 <= wild_crops <= 90
}

test "in a later year, a bee tree has five meals or none" {
  var land = valley_of(["DY"]), rng = random.new(1), crops = Set<u8>()
  for _ in 0..30 {
    pass(edit land, edit rng)
    crops.add(land.cells[1].site?.meals else panic("it's in the picture"))
  }

  expect crops.keys().sorted() == [0, 5]
}

test "one wild crop in five fails" {
  var land = valley_of(List.filled(10, "%".repeat(40)).map(row => row[..]))
  var rng = random.new(1)
  var failures = 0
  for _ in 0..10 {
    pass(edit land, edit rng)
    failures += land.cells.count(cell => cell.site?.meals == 0)
  }

  // That's 800 of 4,000, give or take three standard deviations.
  expect 724 <= failures <= 876
}

// The valley with just this tree felled, or none if it has to stay up.
pub fn with_tree_down(land: Valley, root: Spot, direction: Direction) -> Valley? {
  with_fall(land, Fall { root, direction })
}

test "a tree falls across the trail, and the way round is slower" {
  standing = valley_of(["D+++%", "^TTT^"])
  land = with_tree_down(standing, spot_at(2, 1), :north) else panic("the tree stayed up")
  expect land.cells[2].turns_to_enter() is none and land.cells[spot_at(2, 1)].ground is :trail
  expect routes.world_way_on_foot(land, land.den, spot_at(4, 0))?.steps.size == 6
}

test "no tree falls across the only way to food, or to the cabin" {
  land = valley_of([each("D+++%", "D+++H", "D+++C"), "^^T^^"])
  var rng = random.new(1)
  expect with_trails_blocked(land, edit rng) == land
}

test "a trunk rots away" {
  var land = valley_of(["DX."]), rng = random.new(1)
  pass(edit land, edit rng)
  expect land.cells[1].turns_to_enter() is none
  pass(edit land, edit rng)
  expect land.cells[1].turns_to_enter() == 1
}

test "a new trunk is three cells long, and is gone on the fourth spring after" {
  var land = valley_of(["DT++++"]), rng = random.new(1)
  for _ in 0..4 {
    pass(edit land, edit rng)
    expect land.cells[..6].map(cell => cell.has_trunk()) == [false, false, true, true, true, false]
  }

  pass(edit land, edit rng)
  expect land == valley_of(["D+++++"])
}

test "three trees fall across trails each winter, and one across the river" (seed: u32) {
  var land = valley_of(["D", "^T.T.T.T.T.T", "^+^+^+^+^+^+", "", "^T^T^T", "^~^~^~", "^.^.^."])
  var rng = random.new(seed)
  pass(edit land, edit rng)
  expect land.cells.count(cell => cell.has_trunk() and cell.ground is :trail) == 3
  expect land.cells.count(cell => cell.has_trunk() and cell.ground is :river) == 1
  expect land.cells.count(cell => cell.ground is :forest) == 5
}

type Winters = Int where 1 <= it <= 8

test "every winter changes the trails, and every site can still be reached" (
  seed: u32,
  winters: Winters,
) {
  var rng = random.new(seed)
  var land = landscape.generate(edit rng)
  for _ in 0..winters { pass(edit land, edit rng) }
  expect land.cells.any(cell => cell.ground is :trail and cell.trunk_years == years_to_rot)
  expect land.sites().all(spot => routes.world_way_on_foot(land, land.den, spot) is not none)
}

test "fences and trunks together never cut off any food, or the keeper's round" (seed: u32) {
  var rng = random.new(seed)
  var land = landscape.generate(edit rng)
  expect onlooker.can_reach_all_food(land)

  // One more farm is found out each year, until all six are fenced.
  for spot in land.sites().filter(spot => land.cells[spot].site?.kind.is_farmed == true) {
    set_fate(edit land, spot, :staked)
    pass(edit land, edit rng)
    expect land.cells[spot].is_fenced()
    expect onlooker.can_reach_all_food(land) and reach.is_all_reachable(land)
  }
}

test "no tree falls across the only way to a fence, which the keeper still visits" {
  var land = valley_of(["D+++.H", "^^T^^^"]), rng = random.new(1)
  set_fate(edit land, 5, :staked)
  pass(edit land, edit rng)
  expect land.cells[5].is_fenced() and not land.cells.any(cell => cell.has_trunk())
}
