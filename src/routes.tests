import ./grid { spot_at }
import ./onlooker
import ./sketch { valley_of }

test "a walk takes the trail around when that's quicker than the forest" {
  land = valley_of(["DTTT.", "+++++"])
  steps = walk(land, land.den, spot_at(4, 0)) else panic("there's a way")
  expect steps == [0, 1, 2, 3, 4].map(column => spot_at(column, 1)) + [spot_at(4, 0)]
}

test "a walk may stop beside its goal, be empty, or be impossible" {
  land = valley_of(["D.^."])
  expect walk(land, land.den, spot_at(2, 0), range: 1) == [spot_at(1, 0)]
  expect walk(land, land.den, land.den) == []
  expect walk(land, land.den, spot_at(3, 0)) is none
}

test "food is cut off by rock or a trunk, and not by water or forest" {
  (picture, is_reachable) =
    each(("D^%", false), ("DX%", false), ("D~%", true), ("D=%", true), ("DT%", true))
  land = valley_of([picture])
  expect is_all_reachable(land) == is_reachable
    and onlooker.can_reach_all_food(land) == is_reachable
}
