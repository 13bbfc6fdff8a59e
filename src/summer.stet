// One summer in the valley, played an action at a time.
import ./calendar { Day, Turn, summer_turns }
import ./grid { Direction, Spot }
import ./valley { Turns, Valley }

pub type Action = walk(Direction) | wait

// Why an action can't be done. No time passes.
pub type Refusal = summer_is_over | mountain

pub type Summer { pub readonly land: Valley, pub readonly turn: Turn, pub readonly mother: Spot }

pub fn Summer.new(land: Valley) -> Summer { Summer { land, turn: 0, mother: land.den } }

pub fn Summer.day(self) -> Day { calendar.day_of(@turn) }

pub fn Summer.is_over(self) -> Bool { @turn == summer_turns }

pub fn Summer.act(edit self, action: Action) {
  if @is_over() { fail Refusal.summer_is_over }
  turns: Turns = match action {
    :walk(direction) => @walk(direction)
    :wait => 1
  }

  // The snow doesn't wait for a slow step to end.
  @turn = min(@turn + turns, summer_turns)
}

fn Summer.walk(edit self, direction: Direction) -> Turns {
  target = grid.neighbor(@mother, direction) else fail Refusal.mountain
  turns = @land.cells[target].turns_to_enter() else fail Refusal.mountain
  @mother = target
  turns
}
