import ./sketch { family_in }
import ./summer { Action }

fn Family.play(edit self, actions: [Action]) {
  for action in actions { _ = @summer.act(action) }
}

fn Family.wait_until(edit self, turn: Int) {
  while @summer.turn < turn { @play([:wait]) }
}

test "the first bear knows berries, and the way to some berries and fish" (seed: u32) {
  bear = Family.new(seed).summer.mother
  kinds = bear.inherited.memories.filter_map(memory => memory?.cell.site?.kind)
  expect kinds.has(:berry_patch) and kinds.has(:fish_run) and bear.inherited.percent_known() < 40
  expect bear.skills == Set.of([Food.berries])
}

test "she needs 60 kg in the den, and 80 anywhere else" {
  (fat, is_home, survives) =
    each((59, true, false), (60, true, true), (79, false, false), (80, false, true))
  var family = family_in(["D."], fat: fat)
  if not is_home { family.play([:walk(:east)]) }
  expect not family.has_died_out()
  family.wait_until(270)
  expect family.has_died_out() == not survives
}

test "the daughter starts with what the cub saw and watched, and no more" {
  var family = family_in(["%.DY...H"], fat: 94)
  family.play([:walk(:east)])
  family.wait_until(21)
  family.play([:call, :eat, :walk(:west)])
  family.wait_until(270)
  last_summer = copy family.summer
  family.next_generation()

  daughter = family.summer.mother
  expect daughter.inherited == last_summer.cub.map and daughter.inherited != last_summer.mother.seen
  expect daughter.skills == Set.of([Food.honey])
  expect daughter.fat == 10 and family.year() == 2 and family.fat_for_den() == 70

  // She remembers the bee tree with a meal gone, whatever it has grown since.
  expect daughter.inherited.memories[3]?.cell.site?.meals == 3
  expect family.summer.land.cells[3].site?.meals != 3
  expect family.summer.cub.skills.is_empty()
}

test "a place is forgotten if one mother doesn't take her cub there" {
  var family = family_in(["D...........H"], fat: 1000)
  for _ in 0..11 { family.play([:walk(:east), :call]) }
  family.wait_until(270)
  family.next_generation()
  expect family.summer.mother.inherited.memories[12] is not none

  while not family.summer.is_over() { family.play([:call]) }
  family.next_generation()
  expect family.summer.mother.inherited.memories[12] is none
}
