// One summer in the valley, played an action at a time.
import random { Rng }
import ./calendar { Day, Turn, summer_turns }
import ./cub { Cub }
import ./grid { Direction }
import ./keeper { Keeper }
import ./mother { Inheritance, Mother }
import ./site { Food }
import ./valley { Cell, Turns, Valley }

pub type Action = walk(Direction) | eat | call | wait

// What came of an action.
pub type Outcome =
  | time_passed
  | ate(Food)
  | taught(Food)  // She ate, and the cub learned how.
  | fumbled(Food, fumbles_left: Int)

// Why an action can't be done. No time passes.
pub type Refusal =
  | summer_is_over
  | mountain
  | fence
  | fallen_tree
  | no_food_here
  | out_of_season(Food)
  | nothing_left
  | keeper_is_near

pub type Summer {
  pub readonly land: Valley,
  pub readonly turn: Turn,
  pub readonly mother: Mother,
  pub readonly cub: Cub,
  pub readonly keeper: Keeper?,
  rng: Rng,
}

pub fn Summer.new(land: Valley, inheritance: Inheritance, take rng: Rng) -> Summer {
  var summer = Summer {
    land,
    turn: 0,
    mother: Mother.new(land.den, inheritance),
    cub: Cub.newborn(land.den),
    keeper: Keeper.at_cabin(land),
    rng,
  }

  summer.look_around()
  summer
}

pub fn Summer.day(self) -> Day { calendar.day_of(@turn) }

pub fn Summer.is_over(self) -> Bool { @turn == summer_turns }

pub fn Summer.is_in_den(self) -> Bool { @mother.spot == @land.den }

pub fn Summer.act(edit self, action: Action) -> Outcome {
  if @is_over() { fail Refusal.summer_is_over }
  var turns: Turns = 1, outcome = Outcome.time_passed
  match action {
    :walk(direction) => turns = @walk(direction)
    :eat => outcome = @eat()
    :call => @cub.hear_call()
    :wait => {}
  }

  // The snow doesn't wait for a slow step to end.
  @turn = min(@turn + turns, summer_turns)
  day = @day()
  if edit @keeper is some(person) {
    person.walk(@land, turns)
    person.inspect(edit @land, day)
  }

  @cub.move(@land, @mother.spot, edit @rng)
  @look_around()
  outcome
}

fn Summer.look_around(edit self) {
  @mother.look(@land, @day())
  @cub.look(@land, @mother.spot, @day())
}

fn Summer.walk(edit self, direction: Direction) -> Turns {
  target = grid.neighbor(@mother.spot, direction) else fail Refusal.mountain
  turns = @land.cells[target].turns_to_enter() else fail obstacle(@land.cells[target])
  @mother.spot = target
  turns
}

fn obstacle(cell: Cell) -> Refusal {
  if cell.is_fenced() { :fence } else if cell.has_trunk() { :fallen_tree } else { :mountain }
}

fn Summer.eat(edit self) -> Outcome {
  day = @day()
  edit place = @land.cells[@mother.spot].site else fail Refusal.no_food_here
  food = place.kind.food
  if not food.is_in_season(day) { fail Refusal.out_of_season(food) }
  if place.meals == 0 { fail Refusal.nothing_left }
  if place.kind.is_farmed and @keeper is some(person) and person.scares(@mother.spot) {
    fail Refusal.keeper_is_near
  }

  is_skilled = @mother.skills.has(food)
  place.take_meal(day, is_clumsy: not is_skilled)

  // A fumble isn't a use of the skill, so it teaches the cub nothing.
  if not is_skilled { return :fumbled(food, @mother.fumble(food)) }
  @mother.fat += food.kilos
  if @cub.attend_lesson(@land, @mother.spot, food) { :taught(food) } else { :ate(food) }
}
