// Where the mother could eat next, going by what the bears have seen.
import ./calendar { Turn, day_of }
import ./grid { Spot }
import ./memory { Memory }
import ./summer { Summer }

// Offers compare by their fields in this order, so the soonest meal is the least.
data Offer { meal_turn: Turn, turns_away: Int, spot: Spot }

Offer is Ordered

spec fn is_sooner(a: Offer, b: Offer) -> Bool {
  if a.meal_turn != b.meal_turn { return a.meal_turn < b.meal_turn }
  if a.turns_away != b.turns_away { a.turns_away < b.turns_away } else { a.spot < b.spot }
}

// Going from `from` to `to`, and wrapping round if need be, would jump over `offer`.
spec fn is_between(from: Offer, offer: Offer, to: Offer) -> Bool {
  if is_sooner(from, to) {
    is_sooner(from, offer) and is_sooner(offer, to)
  } else {
    is_sooner(from, offer) or is_sooner(offer, to)
  }
}

// The site that's offered after `from`, wrapping round. From anywhere else, it's the first.
pub fn next_site(summer: Summer, from: Spot?) -> Spot? {
  claim if result is some(to) {
    offer_at(summer, to) is not none
  } else {
    every spot: Spot { offer_at(summer, spot) is none }
  }

  // No site is ever jumped over.
  claim if result is some(to) and offer_at(summer, to) is some(chosen) {
    every spot: Spot {
      if offer_at(summer, spot) is some(other) {
        if from is some(start) and offer_at(summer, start) is some(current) {
          not is_between(current, other, chosen)
        } else {
          not is_sooner(other, chosen)
        }
      }
    }
  }

  offers = sites_on_map(summer).filter_map(spot => offer_at(summer, spot))
  if from is some(spot)
      and offer_at(summer, spot) is some(current)
      and offers.filter(offer => offer > current).min() is some(next) {
    return next.spot
  }

  offers.min()?.spot
}

fn sites_on_map(summer: Summer) -> List<Spot> {
  grid.spots_where(spot => summer.mother.memory_of(spot)?.cell.site is not none)
}

// A bear has seen that there will be no meal here this year.
spec fn is_ruled_out(summer: Summer, spot: Spot) -> Bool {
  (summer.mother.inherited.memories[spot] is some(early)
      and early.cell.protection() is :staked | :fenced)
    or any sight in [summer.mother.seen.memories[spot], summer.cub.map.memories[spot]] {
      sight is some(recent)
        and (recent.cell.site?.meals == 0 or recent.cell.protection() is :fenced)
    }
}

fn offer_at(summer: Summer, spot: Spot) -> Offer? {
  claim if (summer.mother.seen.memories[spot] else summer.mother.inherited.memories[spot])
        is some(memory)
      and memory.cell.site is some(place)
      and not is_ruled_out(summer, spot)
      and summer.mother.way_to(spot) is some(way)
      and summer.turn + way.turns < 3 * place.kind.food.last_day {
    result is some(offer)
      and offer.spot == spot
      and offer.turns_away == way.turns
      and offer.meal_turn == max(summer.turn + way.turns, 3 * (place.kind.food.first_day - 1))
  } else {
    result is none
  }

  // She's never sent for a meal that she couldn't be there to eat, in season and before the snow.
  claim if result is some(offer) {
    summer.turn + offer.turns_away <= offer.meal_turn < 270
      and summer.mother.memory_of(spot)?.cell.site is some(place)
      and place.kind.food.is_in_season(day_of(offer.meal_turn))
  }

  food = try summer.mother.memory_of(spot)?.cell.site?.kind.food
  if is_known_to_be_lost(summer, spot) { return none }
  way = try summer.mother.way_to(spot)
  arrival = try Turn.of(summer.turn + way.turns)
  if day_of(arrival) > food.last_day { return none }
  Offer { meal_turn: max(arrival, calendar.start_of(food.first_day)), turns_away: way.turns, spot }
}

// The sites on her map that she knows no way to, and that may yet have a meal this summer.
pub fn sites_out_of_reach(summer: Summer) -> List<Spot> {
  sites_on_map(summer).filter(
    spot => summer.mother.memory_of(spot)?.cell.site is some(place)
      and summer.day() <= place.kind.food.last_day
      and not is_known_to_be_lost(summer, spot)
      and summer.mother.way_to(spot) is none
  )
}

// Last year's crop says nothing about this year's, but last year's stakes are a fence by now.
fn is_known_to_be_lost(summer: Summer, spot: Spot) -> Bool {
  is_bare_or_fenced(summer.mother.seen.memories[spot])
    or is_bare_or_fenced(summer.cub.map.memories[spot])
    or summer.mother.inherited.memories[spot]?.cell.site?.protection is some(:staked | :fenced)
}

fn is_bare_or_fenced(memory: Memory?) -> Bool {
  memory?.cell.site is some(place) and (place.meals == 0 or place.protection is :fenced)
}

// Whatever is really in the valley, and wherever the keeper is, the same site is next, and the
// same ones are out of reach.
pub proof fn next_site_gives_nothing_away(a: Summer, b: Summer, from: Spot?) {
  require a.turn == b.turn, a.mother.spot == b.mother.spot, a.cub.map == b.cub.map
  require a.mother.seen == b.mother.seen, a.mother.inherited == b.mother.inherited

  claim next_site(a, from) == next_site(b, from)
  claim sites_out_of_reach(a) == sites_out_of_reach(b)
}
