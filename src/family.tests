import ./sketch { family_in, valley_of, wait_until_day, wait_until_turn }
import ./summer { Action }

fn Family.play(edit self, actions: [Action]) {
  for action in actions { _ = @summer.act(action) }
}

test "the first bear knows berries, and the way to some berries and fish" (seed: u32) {
  bear = Family.new(seed).summer.mother
  kinds = bear.inherited.memories.filter_map(memory => memory?.cell.site?.kind)
  expect kinds.has(:berry_patch) and kinds.has(:fish_run) and bear.inherited.percent_known() < 40
  expect bear.skills == Set.of([Food.berries])
}

test "the first bear's map is what a cub would see on those two walks" {
  map = first_inheritance(valley_of(["%...D...f....."])).map
  days = map.memories[..12].map(memory => memory?.day else 0)
  expect days == [15, 15, 55, 55, 55, 55, 55, 55, 55, 55, 55, 0]
}

test "she needs 80 kg in the den, and 100 anywhere else" {
  (fat, is_home, survives) =
    each((79, true, false), (80, true, true), (99, false, false), (100, false, true))
  var family = family_in(["D."], fat: fat)
  if not is_home { family.play([:walk(:east)]) }
  expect not family.has_died_out()
  wait_until_turn(edit family.summer, 270)
  expect family.has_died_out() == not survives
}

test "the daughter starts with what the cub saw and watched, and no more" {
  var family = family_in(["%.DY..H"], fat: 112)
  family.play([:walk(:east)])
  wait_until_turn(edit family.summer, 21)
  family.play([:call, :eat, :walk(:west)])
  wait_until_turn(edit family.summer, 270)
  last_summer = copy family.summer
  family.next_generation()

  daughter = family.summer.mother
  expect daughter.inherited == last_summer.cub.map and daughter.inherited != last_summer.mother.seen
  expect daughter.skills == Set.of([Food.honey])
  expect daughter.fat == 10 and family.year() == 2 and family.fat_for_den() == 90

  // She remembers the bee tree with a meal gone, whatever it has grown since.
  expect daughter.inherited.memories[3]?.cell.site?.meals == 4
  expect family.summer.land.cells[3].site?.meals != 4
  expect family.summer.cub.skills.is_empty()
}

test "a bear who lacks the skill can pass honey on from one bee tree, with no raid" {
  var family = family_in(["DY"], fat: 100, skills: [])
  family.play([:walk(:east)])
  wait_until_turn(edit family.summer, 21)
  while not family.summer.mother.skills.has(:honey) { family.play([:eat]) }
  family.play([:call, :eat])
  wait_until_turn(edit family.summer, 270)
  family.next_generation()
  expect family.summer.mother.skills == Set.of([Food.honey])
}

test "a place is forgotten if one mother doesn't take her cub there" {
  var family = family_in(["D...........H"], fat: 1000)
  for _ in 0..11 { family.play([:walk(:east), :call]) }
  wait_until_turn(edit family.summer, 270)
  family.next_generation()
  expect family.summer.mother.inherited.memories[12] is not none

  while not family.summer.is_over() { family.play([:call]) }
  family.next_generation()
  expect family.summer.mother.inherited.memories[12] is none
}

// The keeper is beside the near hive on days 13, 37 and so on, and passes the other one on his way.
fn family_after_raid(meals: Int, day: Int) -> Family {
  var family = family_in(["DH" + ".".repeat(37) + "C", "^".repeat(20) + "H"], fat: 80)
  family.play([:walk(:east)])
  wait_until_day(edit family.summer, day)
  for _ in 0..meals { family.play([:eat]) }
  family.play([:walk(:west)])
  wait_until_turn(edit family.summer, 270)
  family
}

test "a raid is fenced only if the keeper comes while the damage shows" {
  (meals, day, is_fenced) = each((0, 10, false), (1, 10, true), (1, 18, false), (4, 18, true))
  var family = family_after_raid(meals, day)
  expect not family.summer.land.cells[1].is_fenced()
  family.next_generation()
  expect family.summer.land.cells[1].is_fenced() == is_fenced
  expect family.summer.land.cells[60].site?.protection == :open
}

test "the daughter remembers no fence, and finds one that keeps her out" {
  var family = family_after_raid(1, 10)
  family.next_generation()
  expect family.summer.mother.inherited.memories[1]?.cell.is_fenced() == false
  expect family.summer.act(:walk(:east)) fails :fence
}

test "the fat needed rises by 10 kg a year, and stops at 150" {
  var family = family_in(["D"], fat: 1_000_000_000)
  for kilos in [80, 90, 100, 110, 120, 130, 140, 150, 150, 150] {
    expect family.fat_for_den() == kilos
    wait_until_turn(edit family.summer, 270)
    family.next_generation()
  }
}
