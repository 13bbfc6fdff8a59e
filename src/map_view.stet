// Draws the valley as one of the bears knows it.
import extra/tui { Frame, Style }
import ./calendar { summer_days }
import ./grid { Spot, cell_count }
import ./memory { Memory }
import ./sight { is_in_sight }
import ./summer { Summer }
import ./tiles { Tile }

// These cells are drawn in another style, along with whoever stands there.
pub type Marks = Map<Int, Style>

pub fn mothers_map(summer: Summer, marks: Marks) -> Frame {
  draw(summer, marks, spot => mother_tile(summer, spot))
}

pub fn cubs_map(summer: Summer, marks: Marks = Map()) -> Frame {
  draw(summer, marks, spot => cub_tile(summer, spot))
}

// It shows the cell as it was when it was seen, or is blank if it never was.
spec fn shows_memory(tile: Tile, memory: Memory?) -> Bool {
  if memory is some(seen) {
    tiles.is_picture_of(tile.glyphs, seen.cell, seen.day)
  } else {
    tile == tiles.unknown
  }
}

// The real valley is drawn only where she can see it now.
fn mother_tile(summer: Summer, spot: Spot) -> Tile {
  claim if not is_in_sight(summer.land, summer.mother.spot, 3, spot) {
    shows_memory(
      result,
      summer.mother.seen.memories[spot] else summer.mother.inherited.memories[spot],
    )
  } else if summer.keeper?.spot == spot {
    result == tiles.keeper
  } else {
    tiles.is_picture_of(result.glyphs, summer.land.cells[spot], summer.day())
  }

  bear = summer.mother
  today = summer.day()
  if bear.can_see(summer.land, spot) {
    if summer.keeper?.spot == spot {
      tiles.keeper
    } else {
      tiles.tile_for(summer.land.cells[spot], spot, today)
    }
  } else if bear.seen.memories[spot] is some(recent) {
    tiles.remembered(recent, spot, today - recent.day)
  } else if bear.inherited.memories[spot] is some(early) {
    // The winter's sleep isn't counted.
    tiles.remembered(early, spot, summer_days + today - early.day)
  } else {
    tiles.unknown
  }
}

fn cub_tile(summer: Summer, spot: Spot) -> Tile {
  claim shows_memory(result, summer.cub.map.memories[spot])

  memory = summer.cub.map.memories[spot] else return tiles.unknown
  tiles.remembered(memory, spot, summer.day() - memory.day)
}

// Whatever has really become of a place that she can't see, and wherever the keeper is, not even a
// color gives it away.
pub proof fn mothers_map_gives_nothing_away(a: Summer, b: Summer, spot: Spot) {
  require a.turn == b.turn
  require a.mother.seen.memories[spot] == b.mother.seen.memories[spot]
  require a.mother.inherited.memories[spot] == b.mother.inherited.memories[spot]
  require not is_in_sight(a.land, a.mother.spot, 3, spot)
  require not is_in_sight(b.land, b.mother.spot, 3, spot)

  claim mother_tile(a, spot) == mother_tile(b, spot)
}

// Nor does the cub's map tell anything but what she saw.
pub proof fn cubs_map_gives_nothing_away(a: Summer, b: Summer, spot: Spot) {
  require a.turn == b.turn, a.cub.map.memories[spot] == b.cub.map.memories[spot]

  claim cub_tile(a, spot) == cub_tile(b, spot)
}

fn draw(summer: Summer, marks: Marks, tile_at: fn(Spot) -> Tile) -> Frame {
  var frame = Frame.new((2 * grid.width, grid.height))
  for spot in 0..cell_count { put_tile(edit frame, marks, spot, tile_at(spot)) }
  put_tile(edit frame, marks, summer.mother.spot, tiles.mother)

  // However far she has strayed, the cub finds her mother when the snow falls.
  cubs_spot = if summer.is_over() { summer.mother.spot } else { summer.cub.spot }
  put_tile(edit frame, marks, cubs_spot, tiles.cub, indent: 1)
  frame
}

fn put_tile(edit frame: Frame, marks: Marks, spot: Spot, tile: Tile, indent: Int = 0) {
  style = marks.get(spot) else tile.style()
  frame.put(2 * grid.column_of(spot) + indent, grid.row_of(spot), tile.glyphs, style)
}
