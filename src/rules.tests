// Plays whole games, and checks the rules in NOTES.md against a diary that's kept from outside.
import ./calendar { Day }
import ./family { Family }
import ./grid { Spot, cell_count }
import ./mother
import ./onlooker
import ./player { Player }
import ./site { Food }
import ./summer { Action, Summer }
import ./valley { Cell }

// What an onlooker noted during one summer.
data Diary {
  seen: Map<Int, (Cell, Day)> = Map(),
  watched: Set<Food> = Set(),
  raided: Set<Int> = Set(),
  found: Set<Int> = Set(),
}

fn Diary.note_sights(edit self, now: Summer) {
  is_close = grid.distance_squared(now.cub.spot, now.mother.spot) <= 12
  range = if now.cub.mood is :playing(_) { 1 } else if is_close { 2 } else { 0 }
  for spot in 0..cell_count {
    if onlooker.sees(now.land, now.cub.spot, range, spot) {
      @seen[spot] = (now.land.cells[spot], now.day())
    }
  }
}

fn Diary.note_meal(edit self, before: Summer) {
  here = before.mother.spot
  place = before.land.cells[here].site else panic("she ate where there's no food")
  food = place.kind.food
  expect place.meals > 0 and food.first_day <= before.day() <= food.last_day
  if place.kind.is_farmed { @raided.add(here) }

  is_watching =
    before.cub.mood is not :playing(_) and onlooker.sees(before.land, before.cub.spot, 3, here)
  if is_watching and before.mother.skills.has(food) { @watched.add(food) }
}

fn Diary.note_keeper(edit self, now: Summer) {
  keeper = now.keeper else panic("every valley has a keeper")
  for spot in @raided {
    if grid.distance_squared(keeper.spot, Spot(spot)) <= 2
        and now.land.cells[spot].site?.shows_damage(now.day()) == true {
      @found.add(spot)
    }
  }
}

// Each whim replaces one of the player's choices.
fn play_summer(edit now: Summer, player: Player, whims: [Action]) -> Diary {
  var diary = Diary {}, count = 0
  diary.note_sights(now)
  while not now.is_over() {
    action = if count % 5 == 0 and whims.get(count / 5) is some(whim) {
      whim
    } else {
      player.choose(now)
    }

    count += 1
    before = copy now
    _ = now.act(action) catch _ {
      expect (now.turn, now.land, now.mother, now.cub)
        == (before.turn, before.land, before.mother, before.cub)
      continue
    }

    if action is :eat { diary.note_meal(before) }
    expect (now.mother.fat > before.mother.fat) == (action is :eat)
    diary.note_keeper(now)
    diary.note_sights(now)
  }

  diary
}

fn check_generations(seed: u32, player: Player, whims: [Action], years: Int) {
  var family = Family.new(seed), fences = Set<Int>()
  for _ in 0..years {
    // A well-fed start keeps the family going, however badly it's led.
    bear = family.summer.mother
    family.summer = Summer.new(
      family.summer.land,
      mother.Inheritance { map: bear.inherited, skills: bear.skills, fat: 200 },
      family.rng,
    )
    diary = play_summer(edit family.summer, player, whims)
    fences.add_all(diary.found)
    family.next_generation()

    spring = family.summer
    expect spring.mother.skills == diary.watched
    for spot in 0..cell_count {
      expect spring.mother.inherited.memories[spot].map(memory => (memory.cell, memory.day))
        == diary.seen.get(spot)
      expect spring.land.cells[spot].is_fenced() == fences.has(spot)
    }
  }
}

test "the rules hold from one generation to the next" (
  seed: u32,
  player: Player,
  whims: List<Action>,
) {
  check_generations(seed, player, whims, years: 2)
}

test "the rules hold through forty years of raids and storms" {
  check_generations(7, Player { raids_farms: true, minds_cub: false }, [], years: 40)
}
