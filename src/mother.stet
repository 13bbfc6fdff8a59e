// The bear that the player leads.
import ./calendar { Day }
import ./grid { Spot }
import ./memory { Chart, Memory }
import ./routes { Way }
import ./sight
import ./site { Food }
import ./valley { Turns, Valley }

const sight_range = 3

// Without the skill for a food, she wastes most of each meal until she has worked it out.
pub const fumbles_to_learn = 4
pub const fumbled_kilos = 1

// All that a bear has from her year as a cub.
pub data Inheritance { map: Chart, skills: Set<Food>, fat: Size }

pub data Mother {
  spot: Spot,
  skills: Set<Food>,
  fumbles: Map<Food, Int> = Map(),
  fat: Size,                    // the kilos that she has put on
  inherited: Chart,             // what she saw as a cub
  seen: Chart = Chart.blank(),  // what she has seen this summer
}

pub fn Mother.new(den: Spot, inheritance: Inheritance) -> Mother {
  Mother { spot: den, skills: inheritance.skills, fat: inheritance.fat, inherited: inheritance.map }
}

pub fn Mother.can_see(self, land: Valley, target: Spot) -> Bool {
  claim result == sight.is_in_sight(land, @spot, 3, target)

  sight.can_see(land, @spot, sight_range, target)
}

pub fn Mother.look(edit self, land: Valley, day: Day) { @seen.look(land, @spot, sight_range, day) }

// What her map holds. This summer's sights cover what she inherited.
pub fn Mother.memory_of(self, spot: Spot) -> Memory? {
  @seen.memories[spot] else @inherited.memories[spot]
}

// The quickest walk, if the valley were as her map shows it.
pub fn Mother.way_between(self, start: Spot, goal: Spot) -> Way? {
  // It never leads her onto a cell that's blank on her map, or barred.
  claim if result is some(way) {
    every step in way.steps {
      (@seen.memories[step.to] else @inherited.memories[step.to]) is some(memory)
        and not memory.cell.is_barrier()
    }
  }

  routes.journey_way(start, goal, spot => @remembered_turns(spot))
}

pub fn Mother.way_to(self, goal: Spot) -> Way? { @way_between(@spot, goal) }

pub fn Mother.turns_home(self, den: Spot) -> Int {
  @way_to(den)?.turns else panic("she walked here from the den, and mapped her way")
}

// Returns none if the cell is barred as she remembers it, or is blank on her map.
pub fn Mother.remembered_turns(self, spot: Spot) -> Turns? {
  @memory_of(spot)?.cell.turns_to_enter()
}

pub spec fn Mother.fumble_count(self, food: Food) -> Int { @fumbles.get(food) else 0 }

// A fumble at this food was counted, if there was one. Only the fourth gives her the skill.
pub spec fn Mother.has_practiced(self, before: Mother, food: Food, has_fumbled: Bool) -> Bool {
  if has_fumbled {
    @fumble_count(food) == before.fumble_count(food) + 1
      and @skills.has(food) == (@fumble_count(food) == 4)
  } else {
    @fumble_count(food) == before.fumble_count(food)
      and @skills.has(food) == before.skills.has(food)
  }
}

// Returns how many more fumbles it will take her to learn the skill.
pub fn Mother.fumble(edit self, food: Food) -> Int {
  proved require @fumble_count(food) < 4
  claim every other: Food {
    @fumble_count(other) == (old self).fumble_count(other) + if other == food { 1 } else { 0 }
  }

  claim result == 4 - @fumble_count(food)

  @fat += fumbled_kilos
  @fumbles.increment(food)
  left = fumbles_to_learn - @fumbles[food]
  if left == 0 { @skills.add(food) }
  left
}
