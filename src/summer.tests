import ./grid { spot_at }
import ./sketch { valley_of }

fn summer_in(picture: [Str]) -> Summer { Summer.new(valley_of(picture)) }

test "meadow takes one turn, forest two and the river three" {
  var summer = summer_in(["D.T~"])
  for turn in [1, 3, 6] {
    summer.act(:walk(:east))
    expect summer.turn == turn
  }

  expect summer.mother == spot_at(3, 0) and summer.day() == 3
}

test "rock and the valley's edge stop her, and take no time" {
  var summer = summer_in(["D^"])
  expect summer.act(:walk(each(Direction.all))) fails :mountain
  expect summer.turn == 0 and summer.mother == spot_at(0, 0)
}

test "the snow ends the summer, even in the middle of a swim" {
  var summer = summer_in(["D~"])
  for _ in 1..summer_turns { summer.act(:wait) }
  expect not summer.is_over()
  summer.act(:walk(:east))
  expect summer.is_over()
  expect summer.act(:wait) fails :summer_is_over
}
