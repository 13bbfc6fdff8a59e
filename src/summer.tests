import ./grid { spot_at }
import ./sketch { valley_of }

fn summer_in(picture: [Str]) -> Summer { Summer.new(valley_of(picture), random.new(1)) }

test "meadow and trail take one turn, forest two and the river three" {
  var summer = summer_in(["D.+T~"])
  for turn in [1, 2, 4, 7] {
    summer.act(:walk(:east))
    expect summer.turn == turn
  }

  expect summer.mother.spot == spot_at(4, 0) and summer.day() == 3
}

test "rock and the valley's edge stop her, and take no time" {
  var summer = summer_in(["D^"])
  expect summer.act(:walk(each(Direction.all))) fails :mountain
  expect summer.turn == 0 and summer.mother.spot == spot_at(0, 0)
}

test "the snow ends the summer, even in the middle of a swim" {
  var summer = summer_in(["D~"])
  for _ in 1..summer_turns { summer.act(:wait) }
  expect not summer.is_over()
  summer.act(:walk(:east))
  expect summer.is_over()
  expect summer.act(:wait) fails :summer_is_over
}

fn Summer.wait_until(edit self, day: Day) {
  while @day() < day { @act(:wait) }
}

test "each food can be eaten from the first day of its season to the last" {
  (picture, first, last, kilos) = each(("DY", 8, 38, 6), ("D%", 30, 62, 3), ("Df", 58, 84, 4))
  var summer = summer_in([picture])
  summer.act(:walk(:east))
  summer.wait_until(first - 1)
  expect summer.act(:eat) fails :out_of_season(_)
  summer.wait_until(first)
  summer.act(:eat)
  summer.wait_until(last)
  summer.act(:eat)
  summer.wait_until(last + 1)
  expect summer.act(:eat) fails :out_of_season(_)
  expect summer.mother.fat == 2 * kilos
}

test "a site runs out" {
  var summer = summer_in(["D%"])
  expect summer.act(:eat) fails :no_food_here
  summer.act(:walk(:east))
  summer.wait_until(30)
  for _ in 0..5 { summer.act(:eat) }
  expect summer.act(:eat) fails :nothing_left
  expect summer.mother.fat == 15
}

test "what only the mother saw isn't on the cub's map" {
  var summer = summer_in(["D...H"])
  summer.act(:wait)
  expect summer.mother.seen.memories[4] is not none and summer.cub.map.memories[4] is none
  summer.act(:walk(:east))
  summer.act(:walk(:east))
  expect summer.cub.map.memories[4]?.cell == summer.land.cells[4]
}
