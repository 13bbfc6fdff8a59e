import ./family { Family }
import ./grid { spot_at }
import ./routes
import ./sketch { set_fate, summer_in, valley_of, wait_until_day, wait_until_turn }

fn Summer.play(edit self, action: Action) { _ = @act(action) }

test "meadow and trail take one turn, forest two and the river three" {
  var summer = summer_in(["D.+T~"])
  for turn in [1, 2, 4, 7] {
    summer.play(:walk(:east))
    expect summer.turn == turn
  }

  expect summer.mother.spot == spot_at(4, 0) and summer.day() == 3
}

test "a ford, the cabin and the den take one turn each" {
  var summer = summer_in(["D:C"])
  for direction in [Direction.east, :east, :west, :west] { summer.play(:walk(direction)) }
  expect summer.turn == 4
}

test "rock and the valley's edge stop her, and take no time" {
  var summer = summer_in(["D^"])
  expect summer.act(:walk(each(Direction.all))) fails :mountain
  expect summer.turn == 0 and summer.mother.spot == spot_at(0, 0)
}

test "the snow ends the summer, even in the middle of a swim" {
  var summer = summer_in(["D~"])
  for _ in 1..summer_turns { summer.play(:wait) }
  expect not summer.is_over()
  summer.play(:walk(:east))
  expect summer.is_over()
  expect summer.act(:wait) fails :summer_is_over
}

test "each food can be eaten from the first day of its season to the last" {
  (picture, first, last, kilos) = each(("DY", 8, 35, 8), ("D%", 15, 48, 3), ("Df", 55, 80, 4))
  var summer = summer_in([picture])
  summer.play(:walk(:east))
  wait_until_day(edit summer, first - 1)
  expect summer.act(:eat) fails :out_of_season(_)
  wait_until_day(edit summer, first)
  summer.play(:eat)
  wait_until_day(edit summer, last)
  summer.play(:eat)
  wait_until_day(edit summer, last + 1)
  expect summer.act(:eat) fails :out_of_season(_)
  expect summer.mother.fat == 2 * kilos
}

test "a site runs out" {
  var summer = summer_in(["D%"])
  expect summer.act(:eat) fails :no_food_here
  summer.play(:walk(:east))
  wait_until_day(edit summer, 30)
  for _ in 0..7 { summer.play(:eat) }
  expect summer.act(:eat) fails :nothing_left
  expect summer.mother.fat == 21
}

test "each kind of site has its own food and crop" {
  (picture, day, meals, kilos) = each(
    ("DY", 8, 5, 8),
    ("DH", 8, 4, 8),
    ("D%", 15, 7, 3),
    ("DG", 15, 8, 3),
    ("Df", 55, 7, 4),
    ("DP", 55, 8, 4),
  )
  var summer = summer_in([picture])
  summer.play(:walk(:east))
  wait_until_day(edit summer, day)
  for _ in 0..meals { summer.play(:eat) }
  expect summer.act(:eat) fails :nothing_left
  expect summer.mother.fat == meals * kilos
  expect summer.land.cells[1].site?.shows_damage(summer.day()) == ["DH", "DG", "DP"].has(picture)
}

test "what only the mother saw isn't on the cub's map" {
  var summer = summer_in(["D..H"])
  summer.play(:wait)
  expect summer.mother.seen.memories[3] is not none and summer.cub.map.memories[3] is none
  summer.play(:walk(:east))
  summer.play(:walk(:east))
  expect summer.cub.map.memories[3]?.cell == summer.land.cells[3]
}

test "the cub learns the one skill that she watches being used" {
  var summer = summer_in(["DY"])
  summer.play(:walk(:east))
  wait_until_day(edit summer, 8)
  summer.play(:call)
  expect summer.cub.skills.is_empty()
  expect summer.act(:eat) == :taught(:honey)
  expect summer.act(:eat) == :ate(:honey)
  expect summer.cub.skills == Set.of([Food.honey])
}

test "a cub who's playing learns nothing" {
  var summer = summer_in(["DY"])
  summer.play(:walk(:east))
  wait_until_day(edit summer, 8)
  while summer.cub.mood is not :playing(_) { summer.play(:wait) }
  expect summer.act(:eat) == :ate(:honey)
  expect summer.cub.skills.is_empty()
}

test "a mother works out a missing skill, and her fumbles teach nothing" {
  var summer = summer_in(["D%"], skills: [])
  summer.play(:walk(:east))
  wait_until_day(edit summer, 30)
  summer.play(:call)
  for left in [3, 2, 1, 0] { expect summer.act(:eat) == :fumbled(:berries, left) }
  expect summer.cub.skills.is_empty() and summer.mother.fat == 4
  expect summer.act(:eat) == :taught(:berries)
  expect summer.mother.fat == 7
}

test "she won't raid under the keeper's nose, but he doesn't mind her eating wild food" {
  var farm = summer_in(["DHC"]), wild = summer_in(["DYC"])
  farm.play(:walk(:east))
  wait_until_day(edit farm, 8)
  expect farm.act(:eat) fails :keeper_is_near

  wild.play(:walk(:east))
  wait_until_day(edit wild, 8)
  wild.play(:eat)
  expect wild.land.cells[1].site?.protection == :open
}

test "the keeper scares her from two cells away, and not from three" {
  (picture, is_scared) = each(("D..C", true), ("D...C", false))
  var summer = summer_in(["DH"])
  summer.play(:walk(:east))
  wait_until_day(edit summer, 8)
  summer.keeper = Keeper.at_cabin(valley_of([picture]))
  if is_scared {
    expect summer.act(:eat) fails :keeper_is_near
  } else {
    expect summer.act(:eat) succeeds
  }
}

test "after a call, the cub stays out of play for five more actions" (seed: u32) {
  var summer = summer_in(["D%"])
  summer.rng = random.new(seed)
  summer.play(:walk(:east))
  summer.play(:call)
  for _ in 0..5 {
    summer.play(:wait)
    expect summer.cub.is_watching(summer.land, summer.mother.spot)
  }
}

test "a fallen tree stops her on a trail, and carries her over the river" {
  var summer = summer_in(["D=X."])
  summer.play(:walk(:east))
  expect summer.turn == 1
  expect summer.act(:walk(:east)) fails :fallen_tree
}

test "the mother remembers three cells around her, and not a fourth" {
  var summer = summer_in(["D......"])
  expect summer.mother.seen.memories[..7].count(memory => memory is not none) == 4
  summer.play(:walk(:east))
  expect summer.mother.seen.memories[..7].count(memory => memory is not none) == 5
}

test "fumbles count for one food at a time, and earn just that skill" {
  var summer = summer_in(["DY%"], skills: [])
  summer.play(:walk(:east))
  wait_until_day(edit summer, 20)
  for _ in 0..3 { summer.play(:eat) }
  summer.play(:walk(:east))
  for left in [3, 2, 1, 0] { expect summer.act(:eat) == :fumbled(:berries, left) }
  expect summer.mother.skills == Set.of([Food.berries])
}

test "a meal at a farm shows for five days, a fumble for ten, and more meals add up" {
  (skills, meals, last_day) = each(
    (Food.all[..], 1, 14),
    (Food.all[..], 2, 19),
    (Food.all[..0], 1, 19),
    (Food.all[..0], 2, 29),
  )
  var summer = summer_in(["DHH"], skills: skills)
  summer.play(:walk(:east))
  wait_until_day(edit summer, 10)
  for _ in 0..meals { summer.play(:eat) }
  hive = summer.land.cells[1].site else panic("it's in the picture")
  expect hive.shows_damage(Day(last_day)) and not hive.shows_damage(Day(last_day + 1))
  expect summer.land.cells[2] == summer_in(["DHH"]).land.cells[2]
}

test "the keeper walks on for as long as her step takes" {
  var summer = summer_in(["D.T~.......H........C"])
  for column in [19, 17, 14] {
    summer.play(:walk(:east))
    expect summer.keeper?.spot == column
  }
}

test "a cub who watches a raid and then runs off remembers the damage" {
  var summer = summer_in(["D.H"])
  for _ in 0..2 { summer.play(:walk(:east)) }
  while summer.day() < 8 { summer.play(:call) }
  while summer.cub.mood is not :curious { summer.play(:wait) }
  summer.rng = random.new(5)
  expect summer.act(:eat) == :taught(:honey)
  expect summer.cub.mood is :playing(_) and summer.cub.spot == 0
  expect summer.cub.map.memories[2]?.cell.site?.shows_damage(summer.day()) == true
}

test "a cub who hurries after her mother remembers every cell that she ran through" {
  var summer = summer_in(["D..........."])
  summer.mother.spot = 11
  for _ in 0..5 { summer.play(:call) }
  expect grid.spots_where(spot => spot <= 11 and summer.cub.map.memories[spot] is none) == []
}

test "wherever the cub gets to, her own map shows a way there from the den" (
  seed: u32,
  choice: u8,
) {
  var summer = Family.new(seed).summer
  sites = summer.land.sites()
  summer.mother.spot = sites[choice % sites.size]
  for _ in 0..30 { summer.play(:wait) }
  way = routes.world_way(
    summer.land.den,
    spot => spot == summer.cub.spot,
    spot => summer.cub.map.memories[spot]?.cell.turns_to_enter(),
  )
  expect way is not none
}

test "the keeper finds damage that he walks past while the mother swims" {
  // He comes from the east, and passes the hive at column 4 on his way to another.
  var summer = summer_in(["D.......", "^^^^H~"])
  for _ in 0..4 { summer.play(:walk(:east)) }
  summer.play(:walk(:south))
  wait_until_day(edit summer, 8)
  summer.play(:eat)
  summer.keeper = Keeper.at_cabin(valley_of(["H....C"]))
  summer.play(:walk(:east))
  expect summer.keeper?.spot == 2
  expect summer.land.cells[spot_at(4, 1)].site?.protection == :staked
}

test "the keeper finds damage on its last evening, though the mother's swim ends next morning" {
  var summer = summer_in(["DH..", "^~"])
  summer.play(:walk(:east))
  wait_until_day(edit summer, 8)
  summer.play(:eat)
  wait_until_day(edit summer, 12)
  summer.keeper = Keeper.at_cabin(valley_of(["DH.C"]))
  summer.play(:walk(:south))
  expect summer.day() == 13 and summer.land.cells[1].site?.protection == :staked
}

test "sleeping brings the same stakes as waiting in the den" (
  seed: u32,
  raid_day: Day,
  bedtime: Turn,
) {
  var waiter = Family.new(seed).summer
  while waiter.turn + 1 < bedtime { waiter.play(:wait) }
  for spot in waiter.land.sites() { set_fate(edit waiter.land, spot, :damaged, raid_day) }

  var sleeper = copy waiter
  sleeper.sleep()
  expect sleeper.is_over() and sleeper.cub == waiter.cub
  wait_until_turn(edit waiter, 270)
  expect sleeper.land == waiter.land and sleeper.keeper?.spot == waiter.keeper?.spot
}

test "the keeper goes and finds the same, whether the mother walks, swims or waits" (
  seed: u32,
  raid_day: Day,
) {
  var walker = Family.new(seed).summer
  den = walker.land.den
  walker.land.cells[den - 1].ground = :forest
  walker.land.cells[den + 1].ground = :river
  for spot in walker.land.sites() { set_fate(edit walker.land, spot, :damaged, raid_day) }

  var waiter = copy walker, rng = random.new(seed)
  while not walker.is_over() {
    goes_east = walker.mother.spot < den or (walker.mother.spot == den and rng.chance(0.5))
    walker.play(:walk(if goes_east { :east } else { :west }))
    wait_until_turn(edit waiter, walker.turn)
    expect walker.keeper?.spot == waiter.keeper?.spot and walker.land == waiter.land
  }
}
