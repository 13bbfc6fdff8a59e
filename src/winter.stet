// How the valley changes while the bears sleep.
import random { Rng }
import ./grid { cell_count }
import ./valley { Valley }

// Wild food can't be counted on, so it pays to know more than one place.
const crop_failure_chance = 0.2

pub fn pass(edit land: Valley, edit rng: Rng) {
  for spot in 0..cell_count {
    if edit land.cells[spot].site is some(place) {
      place.begin_year(has_crop: place.kind.is_farmed or not rng.chance(crop_failure_chance))
    }
  }
}
