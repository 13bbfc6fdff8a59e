// The bear that the player leads.
import ./calendar { Day }
import ./grid { Spot }
import ./memory { Chart }
import ./sight
import ./valley { Valley }

const sight_range = 4

pub data Mother {
  spot: Spot,
  fat: Size = 0,                // the kilos that she has put on
  seen: Chart = Chart.blank(),  // what she has seen this summer
}

pub fn Mother.can_see(self, land: Valley, target: Spot) -> Bool {
  sight.can_see(land, @spot, sight_range, target)
}

pub fn Mother.look(edit self, land: Valley, day: Day) { @seen.look(land, @spot, sight_range, day) }
