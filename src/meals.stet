// Where the mother could eat next, going by what the bears have seen.
import ./calendar { Turn, day_of }
import ./grid { Spot }
import ./memory { Memory }
import ./summer { Summer }

// Offers compare by their fields in this order, so the soonest meal is the least.
data Offer { meal_turn: Turn, turns_away: Int, spot: Spot }

Offer is Ordered

// The site that's offered after `from`, wrapping round. From anywhere else, it's the first.
pub fn next_site(now: Summer, from: Spot?) -> Spot? {
  offers = grid
    .spots_where(spot => now.mother.memory_of(spot)?.cell.site is not none)
    .filter_map(spot => offer_at(now, spot))
  if from is some(spot)
      and offer_at(now, spot) is some(current)
      and offers.filter(offer => offer > current).min() is some(next) {
    return next.spot
  }

  offers.min()?.spot
}

fn offer_at(now: Summer, spot: Spot) -> Offer? {
  food = try now.mother.memory_of(spot)?.cell.site?.kind.food
  if is_known_to_be_lost(now, spot) { return none }
  way = try now.mother.way_to(spot)
  arrival = try Turn.of(now.turn + way.turns)
  if day_of(arrival) > food.last_day { return none }
  Offer { meal_turn: max(arrival, calendar.start_of(food.first_day)), turns_away: way.turns, spot }
}

// Last year's crop says nothing about this year's, but last year's stakes are a fence by now.
fn is_known_to_be_lost(now: Summer, spot: Spot) -> Bool {
  is_bare_or_fenced(now.mother.seen.memories[spot])
    or is_bare_or_fenced(now.cub.map.memories[spot])
    or now.mother.inherited.memories[spot]?.cell.site?.protection == :staked
}

fn is_bare_or_fenced(memory: Memory?) -> Bool {
  memory?.cell.site is some(place) and (place.meals == 0 or place.protection is :fenced)
}
