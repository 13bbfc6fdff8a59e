import random
import ./grid { spot_at }
import ./landscape
import ./onlooker
import ./sketch { valley_of }

test "sight passes open ground and one tree, and stops at rock or its range" {
  (picture, last_seen) =
    each(("D.~+..", 4), ("D.T...", 4), ("DT.T..", 3), ("DTT...", 2), ("D^....", 1))
  land = valley_of([picture])
  for column in 0..6 {
    expect can_see(land, land.den, 4, spot_at(column, 0)) == (column <= last_seen)
  }
}

test "sight is mutual, and nothing hides a neighboring cell" (seed: u32, eye: Spot) {
  var rng = random.new(seed)
  land = landscape.generate(edit rng)
  expect grid.around(eye, 1).all(target => can_see(land, eye, 1, target))
  expect grid.around(eye, 5)
    .all(target => can_see(land, eye, 4, target) == can_see(land, target, 4, eye))
}

test "rock casts a shadow, and a line between two cells takes the southern or eastern one" {
  land = valley_of([".......", ".......", "...^...", "...D^..", "..^....", ".......", "......."])
  picture = List.filled_by(
    7,
    row => List
      .filled_by(7, column => {
        if can_see(land, land.den, 3, spot_at(column, row)) { "o" } else { "-" }
      })
      .join(""),
  )
  expect picture == ["-------", "-o--oo-", "ooooo--", "ooooo--", "o-oooo-", "--oooo-", "--ooo--"]
}

test "sight agrees with an onlooker's" (seed: u32, eye: Spot) {
  var rng = random.new(seed)
  land = landscape.generate(edit rng)
  for range in 0..=3 {
    expect grid.spots_where(target => can_see(land, eye, u8(range), target))
      == grid.spots_where(target => onlooker.sees(land, eye, range, target))
  }
}
