fn valley_from(seed: u32) -> Valley {
  var rng = random.new(seed)
  generate(edit rng)
}

test "a seed always gives the same valley, and another seed a different one" {
  expect valley_from(1) == valley_from(1) and valley_from(1) != valley_from(2)
}

test "there's one den, and the river runs the whole length" (seed: u32) {
  land = valley_from(seed)
  expect grid.spots_where(spot => land.cells[spot].ground is :den) == [land.den]
  river = grid.spots_where(spot => land.cells[spot].ground is :river | :shallows)
  expect Set.of(river.map(spot => column_of(spot))).size == width
}

test "every kind of site is there, and each farm has an open yard" (seed: u32) {
  land = valley_from(seed)
  for kind in Kind.all {
    spots = land.sites().filter(spot => land.cells[spot].site?.kind == kind)
    expect spots.size == site_count(kind)
    if kind.is_farmed {
      expect spots.all(
        spot => grid.around(spot, 1).count(near => land.cells[near] == Cell { ground: :meadow })
          == 8
      )
    }
  }
}

test "a new valley has whole crops, and no damage, stakes, fences or trunks" (seed: u32) {
  for cell in valley_from(seed).cells {
    expect not cell.has_trunk()
    if cell.site is some(place) {
      expect place == Site.new(place.kind) and place.protection is :open
    }
  }
}

test "every site can be reached from the den" (seed: u32) {
  land = valley_from(seed)
  expect land.sites().all(spot => routes.world_way_on_foot(land, land.den, spot) is not none)
}
