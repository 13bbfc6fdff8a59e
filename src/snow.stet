// When a bear who's out of the den is warned of the snow.
import ./calendar { summer_turns }
import ./summer { Summer }

// From this day on, she's told to go home.
const warning_day = 78

// She's told sooner if her way home would leave no more than this many turns to spare.
const warning_margin = 6

pub fn is_warning_due(summer: Summer) -> Bool {
  claim result
    == (summer.mother.spot != summer.land.den
      and (summer.day() >= 78
        or 270 - summer.turn <= summer.mother.turns_home(summer.land.den) + 6))

  if summer.is_in_den() { return false }
  turns_to_spare = summer_turns - summer.turn - summer.mother.turns_home(summer.land.den)
  summer.day() >= warning_day or turns_to_spare <= warning_margin
}

// Whatever has really become of the valley, and whatever the cub has seen, the warning is the same.
pub proof fn snow_warning_gives_nothing_away(a: Summer, b: Summer) {
  require a.turn == b.turn, a.mother.spot == b.mother.spot, a.land.den == b.land.den
  require a.mother.seen == b.mother.seen, a.mother.inherited == b.mother.inherited

  claim is_warning_due(a) == is_warning_due(b)
}
