// What makes a traveling bear stop.
import ./grid { Spot }
import ./mother { Mother }
import ./routes { Step }
import ./summer { Summer }
import ./words

// Returns the message, if the step from `before` to `now` has brought something to stop for.
pub fn reason_to_stop(before: Summer, now: Summer, ahead: [Step], goal: Spot) -> Text? {
  if ahead.any(step => looks_worse(before.mother, now.mother, step.to)) {
    "The way isn't as you remember it."
  } else if goal != now.land.den
      and words.snow_warning(now) is not none
      and words.snow_warning(before) is none {
    "You smell snow."
  } else if sees_keeper(now) and not sees_keeper(before) {
    "You see the keeper."
  } else if has_found_site(before.mother, now.mother) {
    "You spot a feeding place."
  } else if now.cub.mood is :playing(_) and before.cub.mood is not :playing(_) {
    words.cub_runs_off(now.turn)
  } else {
    none
  }
}

// The cell has turned out to be barred, or slower than she remembered.
fn looks_worse(before: Mother, now: Mother, spot: Spot) -> Bool {
  expected = before.remembered_turns(spot) else panic("the way was open until this step")
  turns = now.remembered_turns(spot) else return true
  turns > expected
}

fn sees_keeper(now: Summer) -> Bool {
  now.keeper is some(person) and now.mother.can_see(now.land, person.spot)
}

fn has_found_site(before: Mother, now: Mother) -> Bool {
  grid
    .spots_where(spot => now.memory_of(spot)?.cell.site is not none)
    .any(spot => before.memory_of(spot) is none)
}
