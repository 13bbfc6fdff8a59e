// What makes a traveling bear stop.
import ./grid { Spot }
import ./mother { Mother }
import ./routes { Step }
import ./snow
import ./summer { Summer }
import ./words

// Returns the message, if the step from `before` to `after` has brought something to stop for.
pub fn reason_to_stop(before: Summer, after: Summer, ahead: [Step], goal: Spot) -> Text? {
  if ahead.any(step => looks_worse(before.mother, after.mother, step.to)) {
    "The way isn't as you remember it."
  } else if goal != after.land.den
      and snow.is_warning_due(after)
      and not snow.is_warning_due(before) {
    "You smell snow."
  } else if sees_keeper(after) and not sees_keeper(before) {
    "You see the keeper."
  } else if has_found_site(before.mother, after.mother) {
    "You spot a feeding place."
  } else if after.cub.mood is :playing(_) and before.cub.mood is not :playing(_) {
    words.cub_runs_off(after.turn)
  } else {
    none
  }
}

// The cell has turned out to be barred, or slower than she remembered.
fn looks_worse(before: Mother, after: Mother, spot: Spot) -> Bool {
  expected = before.remembered_turns(spot) else panic("the way was open until this step")
  turns = after.remembered_turns(spot) else return true
  turns > expected
}

fn sees_keeper(summer: Summer) -> Bool {
  summer.keeper is some(person) and summer.mother.can_see(summer.land, person.spot)
}

fn has_found_site(before: Mother, after: Mother) -> Bool {
  grid
    .spots_where(spot => after.memory_of(spot)?.cell.site is not none)
    .any(spot => before.memory_of(spot) is none)
}
