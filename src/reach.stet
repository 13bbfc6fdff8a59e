// Where a bear can get to, and that no food is cut off from the den.
import graph
import ./grid { Direction, Spot, cell_count }
import ./valley { Cell, Valley }

spec fn can_step(land: Valley, from: Spot, to: Spot) -> Bool {
  not land.cells[to].is_barrier()
    and any direction: Direction { grid.neighbor(from, direction) == to }
}

// A part of the valley, with true for each cell that's in it.
type Region = [Bool; cell_count]

// The region has the den in it, and no step leads out.
spec fn is_enclosure(land: Valley, region: Region) -> Bool {
  region[land.den] and every from: Spot {
    every to: Spot {
      if region[from] and can_step(land, from, to) { region[to] }
    }
  }
}

spec fn has_all_food(land: Valley, region: Region) -> Bool {
  every spot: Spot {
    if land.cells[spot].site is some(place) and place.protection is not :fenced { region[spot] }
  }
}

// However the bears are hemmed in, every site that isn't fenced is on their side. That's to say
// that there's a walk from the den to each.
pub spec fn has_way_to_all_food(land: Valley) -> Bool {
  opaque
  every region: Region {
    if is_enclosure(land, region) { has_all_food(land, region) }
  }
}

// A search from the den stays inside any enclosure.
proof fn stays_inside(land: Valley, region: Region, found: [Spot], count: Int) {
  require is_enclosure(land, region), 0 <= count <= found.size
  require every at, spot in found {
    spot == land.den or any earlier in 0..at { can_step(land, found[earlier], spot) }
  }

  claim every at in 0..count { region[found[at]] }

  if count > 0 { stays_inside(land, region, found, count - 1) }
}

pub fn open_neighbors(land: Valley, spot: Spot) -> List<Spot> {
  claim every next in result { can_step(land, spot, next) }

  grid.steps_from(spot)
    .filter_map(step => if land.cells[step.to].turns_to_enter() is none { none } else { step.to })
}

// Whether every site and the cabin can be reached from the den. For a fenced site, that means the
// fence, which the keeper still visits.
pub fn is_all_reachable(land: Valley) -> Bool {
  claim if result { has_way_to_all_food(land) }

  reached = graph.reachable([land.den], spot => open_neighbors(land, spot))
  prove every region: Region {
    if is_enclosure(land, region) {
      every spot: Spot {
        if reached.has(spot) { region[spot] }
      }
    }
  } by {
    stays_inside(land, region, reached.keys(), reached.size)
  }

  grid
    .spots_where(spot => is_destination(land.cells[spot]))
    .all(spot => if land.cells[spot].is_fenced() {
      open_neighbors(land, spot).any(outside => reached.has(outside))
    } else {
      reached.has(spot)
    })
}

fn is_destination(cell: Cell) -> Bool { cell.ground is :cabin or cell.site is not none }
