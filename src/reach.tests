import ./onlooker
import ./sketch { valley_of }

test "food is cut off by rock or a trunk, and not by water or forest" {
  (picture, is_reachable) =
    each(("D^%", false), ("DX%", false), ("D~%", true), ("D=%", true), ("DT%", true))
  land = valley_of([picture])
  expect is_all_reachable(land) == is_reachable
    and onlooker.can_reach_all_food(land) == is_reachable
}
