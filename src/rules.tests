// Plays whole games, and checks the rules in NOTES.md against a diary that's kept from outside.
import extra/tui { Frame }
import ./app { App }
import ./calendar { Day }
import ./cub { Mood }
import ./family { Family }
import ./grid { Spot, cell_count }
import ./onlooker
import ./player { Player }
import ./routes
import ./screens
import ./site { Food }
import ./sketch { expect_same_summer, start_well_fed }
import ./summer { Action, Summer }
import ./tiles
import ./valley { Cell }

// Each cell that was seen, as it was on the last day that it was.
type Sights = Map<Int, (Cell, Day)>

// What an onlooker noted during one summer.
data Diary {
  seen: Sights = Map(),
  known_to_mother: Sights,
  watched: Set<Food> = Set(),
  raided: Set<Int> = Set(),
  found: Set<Int> = Set(),
}

fn Diary.note_cubs_view(edit self, now: Summer, eye: Spot, mood: Mood) {
  is_close = grid.distance_squared(eye, now.mother.spot) <= 12
  range = if mood is :playing(_) { 1 } else if is_close { 2 } else { 0 }
  for spot in 0..cell_count {
    if onlooker.sees(now.land, eye, range, spot) { @seen[spot] = (now.land.cells[spot], now.day()) }
  }
}

// She gets from one place to another a step at a time, and has her eyes open on the way.
fn Diary.note_cubs_way(edit self, now: Summer, from: Spot) {
  if grid.distance_squared(from, now.cub.spot) <= 1 { return }
  way = routes.walk(now.land, from, now.mother.spot, range: 1) else panic("she ran this way")
  expect way[1] == now.cub.spot
  @note_cubs_view(now, way[0], now.cub.mood)
}

fn Diary.note_sights(edit self, now: Summer) {
  @note_cubs_view(now, now.cub.spot, now.cub.mood)
  for spot in 0..cell_count {
    if onlooker.sees(now.land, now.mother.spot, 3, spot) {
      @known_to_mother[spot] = (now.land.cells[spot], now.day())
    }
  }
}

fn is_cub_watching(now: Summer) -> Bool {
  now.cub.mood is not :playing(_) and onlooker.sees(now.land, now.cub.spot, 2, now.mother.spot)
}

fn Diary.is_warning_due(self, now: Summer) -> Bool {
  known = Map.of(@known_to_mother.entry_list(), entry => (entry.key, entry.value.0))
  way_home = onlooker.fewest_turns(known, now.mother.spot, now.land.den)
    else panic("she has seen the way that she came")
  now.mother.spot != now.land.den and (now.day() >= 78 or 270 - now.turn <= way_home + 6)
}

// Both maps on the screen show what the diary says was seen, and nothing more.
fn Diary.check_screens(self, family: Family) {
  now = family.summer
  for is_showing_cubs_map in [false, true] {
    var frame = Frame.new((80, 24))
    screens.draw(edit frame, App { seed: 1, family, is_showing_cubs_map })
    screen = frame.text()

    // The winter's page always has the cub's map.
    is_mothers = not is_showing_cubs_map and not now.is_over()
    expected = if is_mothers {
      picture(@known_to_mother, now, shows_keeper: true)
    } else {
      picture(@seen, now, shows_keeper: false)
    }

    expect screen.lines()[2..20].join("\n") == expected
    expect screen.contains("Cub is watching you") == (is_cub_watching(now) and not now.is_over())
    expect screen.contains("Snow is coming") == (@is_warning_due(now) and not now.is_over())
  }
}

fn picture(sights: Sights, now: Summer, shows_keeper: Bool) -> Text {
  var cells = List.filled_by(cell_count, spot => {
    (cell, day) = sights.get(spot) else return "  "
    tiles.tile_for(cell, Spot(spot), day).glyphs
  })

  if shows_keeper
      and now.keeper is some(keeper)
      and onlooker.sees(now.land, now.mother.spot, 3, keeper.spot) {
    cells[keeper.spot] = "@ "
  }

  cells[now.mother.spot] = "B "

  // The cub always finds her mother when the snow falls.
  cubs_spot = if now.turn == 270 { now.mother.spot } else { now.cub.spot }
  cells[cubs_spot] = "{cells[cubs_spot].char_list()[0]}b"
  cells.chunks(40).map(row => copy row.join("").trim_end()).join("\n")
}

fn Diary.note_meal(edit self, before: Summer) {
  here = before.mother.spot
  place = before.land.cells[here].site else panic("she ate where there's no food")
  food = place.kind.food
  expect place.meals > 0 and food.first_day <= before.day() <= food.last_day
  if place.kind.is_farmed { @raided.add(here) }

  if is_cub_watching(before) and before.mother.skills.has(food) { @watched.add(food) }
}

// To follow him through a slow step, this lets the same time pass a turn at a time.
fn Diary.note_keeper(edit self, before: Summer, now: Summer) {
  var meanwhile = copy before
  while meanwhile.turn + 1 < now.turn {
    _ = meanwhile.act(:wait)
    @note_damage_found(meanwhile)
  }

  @note_damage_found(now)
}

fn Diary.note_damage_found(edit self, now: Summer) {
  keeper = now.keeper else panic("every valley has a keeper")
  for spot in @raided {
    if grid.distance_squared(keeper.spot, Spot(spot)) <= 2
        and now.land.cells[spot].site?.shows_damage(now.day()) == true {
      @found.add(spot)
    }
  }
}

// Drawing is slow in a test, so only some of the screens are checked.
const actions_per_screen = 23

// Each whim replaces one of the player's choices.
fn play_summer(edit family: Family, edit diary: Diary, player: Player, whims: [Action]) {
  var count = 0
  diary.note_sights(family.summer)
  while not family.summer.is_over() {
    if count % actions_per_screen == 0 { diary.check_screens(family) }
    edit now = family.summer
    action = if count % 5 == 0 and whims.get(count / 5) is some(whim) {
      whim
    } else {
      player.choose(now)
    }

    count += 1
    before = copy now
    _ = now.act(action) catch _ {
      expect_same_summer(now, before)
      continue
    }

    if action is :eat {
      diary.note_meal(before)
      diary.note_cubs_view(now, before.cub.spot, before.cub.mood)
    }

    expect (now.mother.fat > before.mother.fat) == (action is :eat)
    diary.note_keeper(before, now)
    diary.note_cubs_way(now, before.cub.spot)
    diary.note_sights(now)
  }

  diary.check_screens(family)
}

fn check_generations(seed: u32, player: Player, whims: [Action], years: Int) {
  var family = Family.new(seed), fences = Set<Int>(), inherited = Sights()
  for spot, memory in family.summer.mother.inherited.memories {
    if memory is some(first) { inherited[spot] = (first.cell, first.day) }
  }

  for _ in 0..years {
    start_well_fed(edit family)
    var diary = Diary { known_to_mother: inherited }
    play_summer(edit family, edit diary, player, whims)
    inherited = diary.seen
    fences.add_all(diary.found)
    family.next_generation()

    spring = family.summer
    expect spring.mother.skills == diary.watched
    expect onlooker.can_reach_all_food(spring.land)
    for spot in 0..cell_count {
      expect spring.mother.inherited.memories[spot].map(memory => (memory.cell, memory.day))
        == diary.seen.get(spot)
      expect spring.land.cells[spot].is_fenced() == fences.has(spot)
    }
  }
}

test "the rules hold from one generation to the next" (
  seed: u32,
  player: Player,
  whims: List<Action>,
) {
  check_generations(seed, player, whims, years: 2)
}

test "the rules hold through forty years of raids and storms" {
  check_generations(7, Player { raids_farms: true, minds_cub: false }, [], years: 40)
}

test "the cub inherits the place where she learned a skill" {
  var now = Family.new(1).summer, classrooms = List<Spot>()
  while not now.is_over() {
    outcome = now.act(Player { raids_farms: true, minds_cub: false }.choose(now))
    if outcome is :taught(_) { classrooms.push(now.mother.spot) }
  }

  expect not classrooms.is_empty()
  expect classrooms.filter(spot => now.cub.map.memories[spot] is none) == []
}
