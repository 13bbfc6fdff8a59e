// What makes a traveling bear stop.
import ./grid { Spot, Step }
import ./mother { Mother }
import ./snow
import ./summer { Summer }

pub type Stop = way_is_worse | smells_snow | sees_keeper | found_site | cub_ran_off

// The first thing to stop for that the step from `before` to `after` has brought, if any.
pub fn reason_to_stop(before: Summer, after: Summer, ahead: [Step], goal: Spot) -> Stop? {
  if ahead.any(step => looks_worse(before.mother, after.mother, step.to)) {
    :way_is_worse
  } else if goal != after.land.den
      and snow.is_warning_due(after)
      and not snow.is_warning_due(before) {
    :smells_snow
  } else if sees_keeper(after) and not sees_keeper(before) {
    :sees_keeper
  } else if has_found_site(before.mother, after.mother) {
    :found_site
  } else if after.cub.has_just_run_off(before.cub.mood) {
    :cub_ran_off
  } else {
    none
  }
}

// The cell has turned out to be barred, or slower than she remembered.
fn looks_worse(before: Mother, after: Mother, spot: Spot) -> Bool {
  expected = before.remembered_turns(spot) else panic("the way was open until this step")
  turns = after.remembered_turns(spot) else return true
  turns > expected
}

fn sees_keeper(summer: Summer) -> Bool {
  summer.keeper is some(person) and summer.mother.can_see(summer.land, person.spot)
}

fn has_found_site(before: Mother, after: Mother) -> Bool {
  grid
    .spots_where(spot => after.memory_of(spot)?.cell.site is not none)
    .any(spot => before.memory_of(spot) is none)
}
