// One summer in the valley, played an action at a time.
import random { Rng }
import ./calendar { Day, Turn, summer_turns }
import ./cub { Cub }
import ./grid { Direction, Spot }
import ./keeper { Keeper }
import ./memory { Memory, is_after_look, is_first_look }
import ./mother { Inheritance, Mother }
import ./sight
import ./site { Food }
import ./valley { Cell, Turns, Valley }

pub type Action = walk(Direction) | eat | call | wait

// What came of an action.
pub type Outcome =
  | time_passed
  | ate(Food)
  | taught(Food)  // She ate, and the cub learned how.
  | fumbled(Food, fumbles_left: Int)

// Why an action can't be done. No time passes.
pub type Refusal =
  | summer_is_over
  | mountain
  | fence
  | fallen_tree
  | no_food_here
  | out_of_season(Food)
  | nothing_left
  | keeper_is_near

pub type Summer {
  pub readonly land: Valley,
  pub readonly turn: Turn,
  pub readonly mother: Mother,
  pub readonly cub: Cub,
  pub readonly keeper: Keeper?,
  rng: Rng,
}
  // The cub never knows a skill that her mother doesn't.
  claim every food: Food {
    if @cub.skills.has(food) { @mother.skills.has(food) }
  }
  // The mother never goes on fumbling past the fourth time.
  claim every food: Food {
    @mother.skills.has(food) or 0 <= @mother.fumble_count(food) < 4
  }

pub fn Summer.new(land: Valley, inheritance: Inheritance, take rng: Rng) -> Summer {
  claim result.land == land and result.mother.fat == inheritance.fat
  claim result.mother.inherited == inheritance.map and result.mother.skills == inheritance.skills
  claim result.has_new_cub() and result.has_new_mother()

  var summer = Summer {
    land,
    turn: 0,
    mother: Mother.new(land.den, inheritance),
    cub: Cub.newborn(land.den),
    keeper: Keeper.at_cabin(land),
    rng,
  }

  summer.mother.look(land, summer.day())
  summer.cub.look(land, land.den, summer.day())
  summer
}

pub fn Summer.day(self) -> Day { calendar.day_of(@turn) }

pub fn Summer.is_over(self) -> Bool { @turn == summer_turns }

pub fn Summer.is_in_den(self) -> Bool { @mother.spot == @land.den }

// The cub has no skills, and knows only what she can see from where she is.
pub spec fn Summer.has_new_cub(self) -> Bool {
  @cub.skills.is_empty()
    and @cub.spot == @land.den
    and is_first_look(@cub.map, @land, @land.den, 2, 1)
}

// The mother has just woken in the den. This summer, she has seen only what's in sight of it.
pub spec fn Summer.has_new_mother(self) -> Bool {
  @turn == 0
    and @mother.fumbles.is_empty()
    and @mother.spot == @land.den
    and is_first_look(@mother.seen, @land, @land.den, 3, 1)
}

// The cub came by way of `halfway`, and her map has changed by just what she saw.
spec fn Summer.has_cub_mapped_her_way(self, before: Cub, halfway: Spot, action: Action) -> Bool {
  grid.distance_squared(before.spot, halfway) <= 1
    and grid.distance_squared(halfway, @cub.spot) <= 1
    and every spot: Spot {
      is_seen = (action is :eat and before.sees_from(before.spot, @land, @mother.spot, spot))
        or @cub.sees_from(halfway, @land, @mother.spot, spot)
        or @cub.sees_from(@cub.spot, @land, @mother.spot, spot)
      if is_seen {
        @cub.map.memories[spot] == Memory { cell: @land.cells[spot], day: @day() }
      } else {
        @cub.map.memories[spot] == before.map.memories[spot]
      }
    }
}

// The mother is standing on a meal of this food, in its season.
spec fn Summer.is_at_meal(self, food: Food) -> Bool {
  @land.cells[@mother.spot].site is some(place)
    and place.kind.food == food
    and place.meals > 0
    and food.first_day <= @day() <= food.last_day
}

// If the mother ate now, she would use this skill with her cub watching.
spec fn Summer.would_teach(self, food: Food) -> Bool {
  @is_at_meal(food) and @mother.skills.has(food) and @cub.has_eyes_on(@land, @mother.spot)
}

// If the mother ate now, she would be eating this food without the skill.
spec fn Summer.would_fumble(self, food: Food) -> Bool {
  @is_at_meal(food) and not @mother.skills.has(food)
}

// What she would gain from a meal where she stands.
spec fn Summer.kilos_underfoot(self) -> Int {
  place = @land.cells[@mother.spot].site else return 0
  if @mother.skills.has(place.kind.food) { Int(place.kind.food.kilos) } else { 1 }
}

// She's at a farm, and the keeper is within two cells.
spec fn Summer.is_scared(self) -> Bool {
  @land.cells[@mother.spot].site is some(place)
    and place.kind.is_farmed
    and @keeper is some(person)
    and grid.is_near(person.spot, @mother.spot, 2)
}

// How long the action would take, or none if the rules forbid it.
spec fn Summer.turns_for(self, action: Action) -> Turns? {
  if @turn == 270 { return none }
  match action {
    :walk(direction) => if grid.neighbor(@mother.spot, direction) is some(target) {
      @land.cells[target].turns_to_enter()
    } else {
      none
    }
    :eat => if Food.all.any(food => @is_at_meal(food)) and not @is_scared() { 1 } else { none }
    :call | :wait => 1
  }
}

// Only this and `sleep` change a summer.
pub fn Summer.act(edit self, action: Action) -> Outcome {
  claim if fails { identical(self, old self) }

  // It's refused only when a rule forbids it. Otherwise it takes its time, and only a walk moves
  // her.
  claim if (old self).turns_for(action) is some(taken) {
    succeeds and @turn == min(old @turn + taken, 270)
  } else {
    fails
  }

  claim if succeeds {
    if action is :walk(direction) {
      grid.neighbor(old @mother.spot, direction) == @mother.spot
    } else {
      @mother.spot == old @mother.spot
    }
  }

  // The player is told of a lesson exactly when the cub has learned something.
  claim if succeeds {
    every food: Food {
      (result == :taught(food)) == (@cub.skills.has(food) and not (old @cub.skills).has(food))
    }
  }

  // The cub's map gains just what she can see as a meal ends, and after each of her steps.
  claim if succeeds {
    any halfway: Spot { @has_cub_mapped_her_way(old @cub, halfway, action) }
  }

  // The mother's gains just what she can see afterward.
  claim if succeeds {
    is_after_look(@mother.seen, old @mother.seen, @land, @mother.spot, 3, @day())
  }

  claim @mother.inherited == old @mother.inherited

  // The cub learns a skill exactly when she watches it being used, and never forgets one.
  claim if succeeds {
    every food: Food {
      @cub.skills.has(food)
        == ((old @cub.skills).has(food) or (action is :eat and (old self).would_teach(food)))
    }
  }

  // If she was watching a meal, her map has that place as the meal left it.
  claim if succeeds and action is :eat and (old @cub).has_eyes_on(old @land, old @mother.spot) {
    @cub.map.memories[@mother.spot]?.cell == @land.cells[@mother.spot]
  }

  // The keeper never leaves, and misses no turn.
  claim (@keeper is none) == (old @keeper is none)
  claim if succeeds and @keeper is some(person) { person.has_walked(old @turn, @turn) }

  // A site is staked out exactly when he's beside it, in any turn, while it shows damage.
  claim if succeeds {
    every spot: Spot {
      if @keeper is some(person) {
        person.has_inspected(spot, (old @land).cells[spot], @land.cells[spot])
      } else {
        @land.cells[spot].protection() == (old @land).cells[spot].protection()
      }
    }
  }

  // Fat comes only from a meal.
  claim @mother.fat == old @mother.fat
    or (action is :eat and Food.all.any(food => (old self).is_at_meal(food)))
  claim if succeeds {
    @mother.fat == old @mother.fat + if action is :eat { (old self).kilos_underfoot() } else { 0 }
  }

  // A meal and its damage come from the site that she stands on. Nothing else is touched.
  claim if succeeds {
    every spot: Spot {
      before = (old @land).cells[spot]
      if action is :eat and spot == old @mother.spot {
        is_clumsy = Food.all.any(food => (old self).would_fumble(food))
        @land.cells[spot].is_after_meal(before, (old self).day(), is_clumsy)
      } else {
        @land.cells[spot].is_untouched_since(before)
      }
    }
  }

  claim @land.den == old @land.den

  // She gains a skill only by her fourth fumble at that same food, and never loses one.
  claim if succeeds {
    every food: Food {
      @mother.has_practiced(old @mother, food, action is :eat and (old self).would_fumble(food))
    }
  }

  if @is_over() { fail Refusal.summer_is_over }
  var turns: Turns = 1, outcome = Outcome.time_passed
  match action {
    :walk(direction) => turns = @walk(direction)
    :eat => outcome = @eat()
    :call => @cub.hear_call()
    :wait => {}
  }

  // The snow doesn't wait for a slow step to end.
  (start, end) = (@turn, min(@turn + turns, summer_turns))
  if edit @keeper is some(person) { person.patrol(edit @land, start, end) }
  @turn = end
  day = @day()

  // The cub sees what a meal has left, even if she then runs off.
  if action is :eat {
    proof sight.depends_only_on_ground(old @land, @land, @cub.spot, 2, @mother.spot)
    @cub.look(@land, @mother.spot, day)
  }

  @cub.move(@land, @mother.spot, day, edit @rng)
  @mother.look(@land, day)
  outcome
}

// Both bears sleep until the snow falls. Only the keeper goes on.
pub fn Summer.sleep(edit self) {
  require @is_in_den(), not @is_over()
  claim @turn == 270

  // Wherever the cub is, she sees and learns nothing more, and nor does her mother.
  claim identical(@cub, old @cub) and identical(@mother, old @mother)

  // The keeper misses no turn, and stakes out a site just as he would if they were awake.
  claim (@keeper is none) == (old @keeper is none)
  claim if @keeper is some(person) {
    person.has_walked(old @turn, 270) and every spot: Spot {
      person.has_inspected(spot, (old @land).cells[spot], @land.cells[spot])
    }
  } else {
    @land == old @land
  }

  claim every spot: Spot {
    @land.cells[spot].is_untouched_since((old @land).cells[spot])
  }

  claim @land.den == old @land.den

  if edit @keeper is some(person) { person.patrol(edit @land, @turn, summer_turns) }
  @turn = summer_turns
}

fn Summer.walk(edit self, direction: Direction) -> Turns {
  target = grid.neighbor(@mother.spot, direction) else fail Refusal.mountain
  turns = @land.cells[target].turns_to_enter() else fail obstacle(@land.cells[target])
  @mother.spot = target
  turns
}

fn obstacle(cell: Cell) -> Refusal {
  if cell.is_fenced() { :fence } else if cell.has_trunk() { :fallen_tree } else { :mountain }
}

fn Summer.eat(edit self) -> Outcome {
  claim if succeeds {
    every food: Food {
      @mother.has_practiced(old @mother, food, (old self).would_fumble(food))
    }
  }

  day = @day()
  here = @mother.spot
  var place = @land.cells[here].site else fail Refusal.no_food_here
  food = place.kind.food
  if not food.is_in_season(day) { fail Refusal.out_of_season(food) }
  if place.meals == 0 { fail Refusal.nothing_left }
  if place.kind.is_farmed and @keeper is some(person) and person.scares(here) {
    fail Refusal.keeper_is_near
  }

  // A fumble isn't a use of the skill, so it teaches the cub nothing.
  is_skilled = @mother.skills.has(food)
  has_taught = is_skilled and @cub.attend_lesson(@land, here, food)
  place.take_meal(day, is_clumsy: not is_skilled)
  @land.cells[here].site = place

  if not is_skilled { return :fumbled(food, @mother.fumble(food)) }
  @mother.fat += food.kilos
  if has_taught { :taught(food) } else { :ate(food) }
}
