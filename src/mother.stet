// The bear that the player leads.
import ./calendar { Day }
import ./grid { Spot }
import ./memory { Chart }
import ./sight
import ./site { Food }
import ./valley { Valley }

const sight_range = 3

// Without the skill for a food, she wastes most of each meal until she has worked it out.
pub const fumbles_to_learn = 4
pub const fumbled_kilos = 1

// All that a bear has from her year as a cub.
pub data Inheritance { map: Chart, skills: Set<Food>, fat: Size }

pub data Mother {
  spot: Spot,
  skills: Set<Food>,
  fumbles: Map<Food, Int> = Map(),
  fat: Size,                    // the kilos that she has put on
  inherited: Chart,             // what she saw as a cub
  seen: Chart = Chart.blank(),  // what she has seen this summer
}

pub fn Mother.new(den: Spot, inheritance: Inheritance) -> Mother {
  Mother { spot: den, skills: inheritance.skills, fat: inheritance.fat, inherited: inheritance.map }
}

pub fn Mother.can_see(self, land: Valley, target: Spot) -> Bool {
  claim result == sight.is_in_sight(land, @spot, 3, target)

  sight.can_see(land, @spot, sight_range, target)
}

pub fn Mother.look(edit self, land: Valley, day: Day) { @seen.look(land, @spot, sight_range, day) }

// Returns how many more fumbles it will take her to learn the skill.
pub fn Mother.fumble(edit self, food: Food) -> Int {
  @fat += fumbled_kilos
  @fumbles.increment(food)
  left = fumbles_to_learn - @fumbles[food]
  if left == 0 { @skills.add(food) }
  left
}
