// A simple computer player for tests of whole games. It knows only what the screen would show.
import ./calendar { summer_turns, turns_per_day }
import ./grid { Spot }
import ./routes { Way }
import ./summer { Action, Summer }
import ./valley { Cell }

pub data Player { raids_farms: Bool, minds_cub: Bool }

// It sets out for a food this many days before the season.
const head_start_days = 4

pub fn Player.choose(self, summer: Summer) -> Action {
  here = summer.mother.spot
  home = route(summer, spot => spot == summer.land.den)
  turns_home = home?.turns else 0
  if summer_turns - summer.turn <= turns_home + 10 { return step_along(home) }

  if @minds_cub and summer.cub.mood is :playing(_) { return :call }
  if @wants(summer, here) and summer.land.cells[here].site is some(place) {
    is_scared = place.kind.is_farmed and summer.keeper?.scares(here) == true
    return if place.has_food(summer.day()) and not is_scared { :eat } else { :wait }
  }

  way = route(summer, spot => @wants(summer, spot))
    else route(summer, spot => known_cell(summer, spot) is none and @would_explore(spot))
    else route(
      summer,
      spot => summer.cub.map.memories[spot] is none and not grid.is_within(here, spot, 2),
    )
  step_along(way)
}

fn Player.would_explore(self, spot: Spot) -> Bool {
  (@raids_farms or grid.column_of(spot) < 27) and 2 <= grid.row_of(spot) < grid.height - 2
}

fn Player.wants(self, summer: Summer, spot: Spot) -> Bool {
  place = known_cell(summer, spot)?.site else return false
  food = place.kind.food
  is_bare = summer.mother.seen.memories[spot] is not none and place.meals == 0
  days_away = grid.distance_squared(summer.mother.spot, spot).isqrt() / turns_per_day
  (@raids_farms or not place.kind.is_farmed)
    and not is_bare
    and food.first_day - head_start_days <= summer.day() + days_away <= food.last_day
}

fn known_cell(summer: Summer, spot: Spot) -> Cell? {
  (summer.mother.seen.memories[spot] else summer.mother.inherited.memories[spot])?.cell
}

fn expected_turns(summer: Summer, spot: Spot) -> Int? {
  if known_cell(summer, spot) is some(cell) { cell.turns_to_enter() } else { 2 }
}

fn route(summer: Summer, is_goal: fn(Spot) -> Bool) -> Way? {
  routes.world_way(summer.mother.spot, is_goal, spot => expected_turns(summer, spot))
}

fn step_along(way: Way?) -> Action {
  step = way?.steps.first() else return :wait
  :walk(step.direction)
}
