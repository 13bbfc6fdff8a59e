// One summer in the valley, played an action at a time.
import ./calendar { Day, Turn, summer_turns }
import ./grid { Direction }
import ./mother { Mother }
import ./site { Food }
import ./valley { Turns, Valley }

pub type Action = walk(Direction) | eat | wait

// Why an action can't be done. No time passes.
pub type Refusal = summer_is_over | mountain | no_food_here | out_of_season(Food) | nothing_left

pub type Summer { pub readonly land: Valley, pub readonly turn: Turn, pub readonly mother: Mother }

pub fn Summer.new(land: Valley) -> Summer {
  var bear = Mother { spot: land.den }
  bear.look(land, 1)
  Summer { land, turn: 0, mother: bear }
}

pub fn Summer.day(self) -> Day { calendar.day_of(@turn) }

pub fn Summer.is_over(self) -> Bool { @turn == summer_turns }

pub fn Summer.act(edit self, action: Action) {
  if @is_over() { fail Refusal.summer_is_over }
  turns: Turns = match action {
    :walk(direction) => @walk(direction)
    :eat => @eat()
    :wait => 1
  }

  // The snow doesn't wait for a slow step to end.
  @turn = min(@turn + turns, summer_turns)
  @mother.look(@land, @day())
}

fn Summer.walk(edit self, direction: Direction) -> Turns {
  target = grid.neighbor(@mother.spot, direction) else fail Refusal.mountain
  turns = @land.cells[target].turns_to_enter() else fail Refusal.mountain
  @mother.spot = target
  turns
}

fn Summer.eat(edit self) -> Turns {
  day = @day()
  edit place = @land.cells[@mother.spot].site else fail Refusal.no_food_here
  food = place.kind.food
  if not food.is_in_season(day) { fail Refusal.out_of_season(food) }
  if place.meals == 0 { fail Refusal.nothing_left }
  place.take_meal()
  @mother.fat += food.kilos
  1
}
