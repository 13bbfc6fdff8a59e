import ./grid { spot_at }
import ./sketch { valley_of }

test "a walk takes the trail around when that's quicker than the forest" {
  land = valley_of(["DTTT.", "+++++"])
  steps = walk(land, land.den, spot_at(4, 0)) else panic("there's a way")
  expect steps == [0, 1, 2, 3, 4].map(column => spot_at(column, 1)) + [spot_at(4, 0)]
}

test "a walk may stop beside its goal, be empty, or be impossible" {
  land = valley_of(["D.^."])
  expect walk(land, land.den, spot_at(2, 0), range: 1) == [spot_at(1, 0)]
  expect walk(land, land.den, land.den) == []
  expect walk(land, land.den, spot_at(3, 0)) is none
}
