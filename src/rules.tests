// Plays whole games, and checks the rules in NOTES.md against a diary that's kept from outside.
import extra/tui { Frame }
import ./app { App }
import ./calendar { Day }
import ./cub { Mood }
import ./family { Family }
import ./grid { Spot, cell_count }
import ./onlooker
import ./player { Player }
import ./routes
import ./screens
import ./site { Food }
import ./sketch { expect_same_summer, start_well_fed }
import ./summer { Action, Summer }
import ./tiles
import ./valley { Cell }

// Each cell that was seen, as it was on the last day that it was.
type Sights = Map<Int, (Cell, Day)>

// What an onlooker noted during one summer.
data Diary {
  seen: Sights = Map(),
  known_to_mother: Sights,
  watched: Set<Food> = Set(),
  raided: Set<Int> = Set(),
  found: Set<Int> = Set(),
}

fn Diary.note_cubs_view(edit self, summer: Summer, eye: Spot, mood: Mood) {
  is_close = grid.distance_squared(eye, summer.mother.spot) <= 12
  range = if mood is :playing(_) { 1 } else if is_close { 2 } else { 0 }
  for spot in 0..cell_count {
    if onlooker.sees(summer.land, eye, range, spot) {
      @seen[spot] = (summer.land.cells[spot], summer.day())
    }
  }
}

// She gets from one place to another a step at a time, and has her eyes open on the way.
fn Diary.note_cubs_way(edit self, summer: Summer, from: Spot) {
  if grid.distance_squared(from, summer.cub.spot) <= 1 { return }
  way = routes.world_way_on_foot(summer.land, from, summer.mother.spot, range: 1)
    else panic("she ran this way")
  expect way.steps[1].to == summer.cub.spot
  @note_cubs_view(summer, way.steps[0].to, summer.cub.mood)
}

fn Diary.note_sights(edit self, summer: Summer) {
  @note_cubs_view(summer, summer.cub.spot, summer.cub.mood)
  for spot in 0..cell_count {
    if onlooker.sees(summer.land, summer.mother.spot, 3, spot) {
      @known_to_mother[spot] = (summer.land.cells[spot], summer.day())
    }
  }
}

fn is_cub_watching(summer: Summer) -> Bool {
  summer.cub.mood is not :playing(_)
    and onlooker.sees(summer.land, summer.cub.spot, 2, summer.mother.spot)
}

fn Diary.is_warning_due(self, summer: Summer) -> Bool {
  known = Map.of(@known_to_mother.entry_list(), entry => (entry.key, entry.value.0))
  way_home = onlooker.fewest_turns(known, summer.mother.spot, summer.land.den)
    else panic("she has seen the way that she came")
  summer.mother.spot != summer.land.den
    and (summer.day() >= 78 or 270 - summer.turn <= way_home + 6)
}

// Both maps on the screen show what the diary says was seen, and nothing more.
fn Diary.check_screens(self, family: Family) {
  summer = family.summer
  for is_showing_cubs_map in [false, true] {
    var frame = Frame.new((80, 24))
    screens.draw(edit frame, App { seed: 1, family, is_showing_cubs_map })
    screen = frame.text()

    // The winter's page always has the cub's map.
    is_mothers = not is_showing_cubs_map and not summer.is_over()
    expected = if is_mothers {
      picture(@known_to_mother, summer, shows_keeper: true)
    } else {
      picture(@seen, summer, shows_keeper: false)
    }

    expect screen.lines()[2..20].join("\n") == expected
    expect screen.contains("Cub is watching you")
      == (is_cub_watching(summer) and not summer.is_over())
    expect screen.contains("Snow is coming") == (@is_warning_due(summer) and not summer.is_over())
  }
}

fn picture(sights: Sights, summer: Summer, shows_keeper: Bool) -> Text {
  var cells = List.filled_by(cell_count, spot => {
    (cell, day) = sights.get(spot) else return "  "
    tiles.tile_for(cell, Spot(spot), day).glyphs
  })

  if shows_keeper
      and summer.keeper is some(keeper)
      and onlooker.sees(summer.land, summer.mother.spot, 3, keeper.spot) {
    cells[keeper.spot] = "@ "
  }

  cells[summer.mother.spot] = "B "

  // The cub always finds her mother when the snow falls.
  cubs_spot = if summer.turn == 270 { summer.mother.spot } else { summer.cub.spot }
  cells[cubs_spot] = "{cells[cubs_spot].char_list()[0]}b"
  cells.chunks(40).map(row => copy row.join("").trim_end()).join("\n")
}

fn Diary.note_meal(edit self, before: Summer) {
  here = before.mother.spot
  place = before.land.cells[here].site else panic("she ate where there's no food")
  food = place.kind.food
  expect place.meals > 0 and food.first_day <= before.day() <= food.last_day
  if place.kind.is_farmed { @raided.add(here) }

  if is_cub_watching(before) and before.mother.skills.has(food) { @watched.add(food) }
}

// To follow him through a slow step, this lets the same time pass a turn at a time.
fn Diary.note_keeper(edit self, before: Summer, summer: Summer) {
  var meanwhile = copy before
  while meanwhile.turn + 1 < summer.turn {
    _ = meanwhile.act(:wait)
    @note_damage_found(meanwhile)
  }

  @note_damage_found(summer)
}

fn Diary.note_damage_found(edit self, summer: Summer) {
  keeper = summer.keeper else panic("every valley has a keeper")
  for spot in @raided {
    if grid.distance_squared(keeper.spot, Spot(spot)) <= 2
        and summer.land.cells[spot].site?.shows_damage(summer.day()) == true {
      @found.add(spot)
    }
  }
}

// Drawing is slow in a test, so only some of the screens are checked.
const actions_per_screen = 23

// Each whim replaces one of the player's choices.
fn play_summer(edit family: Family, edit diary: Diary, player: Player, whims: [Action]) {
  var count = 0
  diary.note_sights(family.summer)
  while not family.summer.is_over() {
    if count % actions_per_screen == 0 { diary.check_screens(family) }
    edit summer = family.summer
    action = if count % 5 == 0 and whims.get(count / 5) is some(whim) {
      whim
    } else {
      player.choose(summer)
    }

    count += 1
    before = copy summer
    _ = summer.act(action) catch _ {
      expect_same_summer(summer, before)
      continue
    }

    if action is :eat {
      diary.note_meal(before)
      diary.note_cubs_view(summer, before.cub.spot, before.cub.mood)
    }

    expect (summer.mother.fat > before.mother.fat) == (action is :eat)
    diary.note_keeper(before, summer)
    diary.note_cubs_way(summer, before.cub.spot)
    diary.note_sights(summer)
  }

  diary.check_screens(family)
}

fn check_generations(seed: u32, player: Player, whims: [Action], years: Int) {
  var family = Family.new(seed), fences = Set<Int>(), inherited = Sights()
  for spot, memory in family.summer.mother.inherited.memories {
    if memory is some(first) { inherited[spot] = (first.cell, first.day) }
  }

  for _ in 0..years {
    start_well_fed(edit family)
    var diary = Diary { known_to_mother: inherited }
    play_summer(edit family, edit diary, player, whims)
    inherited = diary.seen
    fences.add_all(diary.found)
    family.next_generation()

    spring = family.summer
    expect spring.mother.skills == diary.watched
    expect onlooker.can_reach_all_food(spring.land)
    for spot in 0..cell_count {
      expect spring.mother.inherited.memories[spot].map(memory => (memory.cell, memory.day))
        == diary.seen.get(spot)
      expect spring.land.cells[spot].is_fenced() == fences.has(spot)
    }
  }
}

test "the rules hold from one generation to the next" (
  seed: u32,
  player: Player,
  whims: List<Action>,
) {
  check_generations(seed, player, whims, years: 2)
}

test "the rules hold through forty years of raids and storms" {
  check_generations(7, Player { raids_farms: true, minds_cub: false }, [], years: 40)
}

test "the cub inherits the place where she learned a skill" {
  var summer = Family.new(1).summer, classrooms = List<Spot>()
  while not summer.is_over() {
    outcome = summer.act(Player { raids_farms: true, minds_cub: false }.choose(summer))
    if outcome is :taught(_) { classrooms.push(summer.mother.spot) }
  }

  expect not classrooms.is_empty()
  expect classrooms.filter(spot => summer.cub.map.memories[spot] is none) == []
}
