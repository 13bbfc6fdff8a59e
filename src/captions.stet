// What the player is told about the cell under the cursor.
import ./calendar { Day, Turn, summer_turns }
import ./grid { Spot }
import ./memory { Memory }
import ./sight { is_in_sight }
import ./site { Site }
import ./summer { Summer }
import ./valley { Cell, Ground }
import ./words

const never_seen = "Never seen."

// Even a cell in sight is read from her map, since she has only just looked at it.
pub fn mothers_cell(summer: Summer, spot: Spot) -> Text {
  bear = summer.mother
  if bear.seen.memories[spot] is some(recent) {
    describe(recent, if bear.can_see(summer.land, spot) { "in sight" } else { seen_on(recent.day) })
  } else if bear.inherited.memories[spot] is some(early) {
    describe(early, "{seen_on(early.day)} last year")
  } else {
    never_seen
  }
}

pub fn cubs_cell(summer: Summer, spot: Spot) -> Text {
  memory = summer.cub.map.memories[spot] else return never_seen
  describe(memory, seen_on(memory.day))
}

fn seen_on(day: Day) -> Text { "seen on day {day}" }

fn describe(memory: Memory, when: Str) -> Text {
  place = memory.cell.site else return "{terrain(memory.cell)}, {when}."
  title = place.kind.title
  "{title[..1].upper_ascii()}{title[1..]}, {when}: {crop(place, memory.day)}{mark(place, memory.day)}."
}

fn terrain(cell: Cell) -> Str {
  if cell.is_bridge() { return "Log bridge" }
  if cell.has_trunk() { "Fallen tree" } else { ground_name(cell.ground) }
}

table ground_name(ground: Ground) -> Str {
  :meadow   => "Meadow"
  :den      => "Den"
  :cabin    => "Cabin"
  :trail    => "Trail"
  :shallows => "Ford"
  :forest   => "Forest"
  :river    => "River"
  :rock     => "Rock"
}

fn crop(place: Site, day: Day) -> Text {
  food = place.kind.food
  if place.meals == 0 or day > food.last_day {
    "no food"
  } else if day < food.first_day {
    "ripe on day {food.first_day}"
  } else {
    Int(place.meals).with_noun("meal", "meals")
  }
}

fn mark(place: Site, day: Day) -> Str {
  match place.protection {
    :fenced => ", fenced"
    :staked => ", staked out"
    :open => if place.shows_damage(day) { ", damaged" } else { "" }
  }
}

pub fn way_there(summer: Summer, spot: Spot) -> Text {
  way = summer.mother.way_to(spot) else return words.no_way
  if way.steps.is_empty() { return "You're here{way_home(summer, spot, summer.turn)}." }
  arrival = Turn.of(summer.turn + way.turns)
    else return "{in_turns(way.turns)} away. The snow would come first."
  day = calendar.day_of(arrival)
  "{in_turns(way.turns)} away. You'd arrive on day {day}{way_home(summer, spot, arrival)}."
}

fn way_home(summer: Summer, spot: Spot, arrival: Turn) -> Text {
  if spot == summer.land.den { return "" }
  home = summer.mother.way_between(spot, summer.land.den)
    else panic("she could come back the way she went")
  if home.turns > summer_turns - arrival {
    ", too late for the {in_turns(home.turns)} home"
  } else {
    ", {in_turns(home.turns)} from the den"
  }
}

fn in_turns(count: Int) -> Text { count.with_noun("turn", "turns") }

// Whatever is really in a cell, and whoever stands there, its description is the same.
pub proof fn mothers_cell_gives_nothing_away(a: Summer, b: Summer, spot: Spot) {
  require a.mother.seen.memories[spot] == b.mother.seen.memories[spot]
  require a.mother.inherited.memories[spot] == b.mother.inherited.memories[spot]
  require is_in_sight(a.land, a.mother.spot, 3, spot) == is_in_sight(b.land, b.mother.spot, 3, spot)

  claim mothers_cell(a, spot) == mothers_cell(b, spot)
}

pub proof fn cubs_cell_gives_nothing_away(a: Summer, b: Summer, spot: Spot) {
  require a.cub.map.memories[spot] == b.cub.map.memories[spot]

  claim cubs_cell(a, spot) == cubs_cell(b, spot)
}

// Nor do the way and its figures depend on the real valley, or on what the cub has seen.
pub proof fn way_gives_nothing_away(a: Summer, b: Summer, spot: Spot) {
  require a.turn == b.turn, a.mother.spot == b.mother.spot, a.land.den == b.land.den
  require a.mother.seen == b.mother.seen, a.mother.inherited == b.mother.inherited

  claim a.mother.way_to(spot) == b.mother.way_to(spot)
  claim way_there(a, spot) == way_there(b, spot)
}
