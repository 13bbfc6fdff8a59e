// A bear's map of the valley. Looking is the only way to change one.
import ./calendar { Day }
import ./grid { Spot, cell_count }
import ./sight { can_see, is_in_sight }
import ./valley { Cell, Valley }

// A copy of a cell as it was on that day.
pub data Memory { cell: Cell, day: Day }

pub type Chart { pub readonly memories: [Memory?; cell_count] }

pub fn Chart.blank() -> Chart {
  claim every spot: Spot { result.memories[spot] is none }

  nothing: Memory? = none
  Chart { memories: [nothing; cell_count] }
}

// How much of the valley is on the map, rounded down.
pub fn Chart.percent_known(self) -> Int {
  100 * @memories.count(memory => memory is not none) / cell_count
}

// `after` is `before` with just the cells in sight replaced, by what's there today.
pub spec fn is_after_look(
  after: Chart,
  before: Chart,
  land: Valley,
  eye: Spot,
  range: Int,
  day: Day,
) -> Bool {
  every spot: Spot {
    if is_in_sight(land, eye, range, spot) {
      after.memories[spot] == Memory { cell: land.cells[spot], day }
    } else {
      after.memories[spot] == before.memories[spot]
    }
  }
}

// The chart has just the cells in sight, as they are today.
pub spec fn is_first_look(chart: Chart, land: Valley, eye: Spot, range: Int, day: Day) -> Bool {
  every spot: Spot {
    if is_in_sight(land, eye, range, spot) {
      chart.memories[spot] == Memory { cell: land.cells[spot], day }
    } else {
      chart.memories[spot] is none
    }
  }
}

pub fn Chart.look(edit self, land: Valley, eye: Spot, range: u8, day: Day) {
  claim is_after_look(self, old self, land, eye, range, day)

  for spot in 0..cell_count {
    if can_see(land, eye, range, spot) { @memories[spot] = Memory { cell: land.cells[spot], day } }
  }
}
