// Draws the valley as one of the bears knows it.
import extra/tui { Frame }
import ./calendar { summer_days }
import ./grid { Spot, cell_count }
import ./summer { Summer }
import ./tiles { Tile }

pub fn mothers_map(season: Summer) -> Frame { draw(season, spot => mother_tile(season, spot)) }

pub fn cubs_map(season: Summer) -> Frame { draw(season, spot => cub_tile(season, spot)) }

// The real valley is drawn only where she can see it now.
fn mother_tile(season: Summer, spot: Spot) -> Tile {
  bear = season.mother
  today = season.day()
  if bear.can_see(season.land, spot) {
    if season.keeper?.spot == spot {
      tiles.keeper
    } else {
      tiles.tile_for(season.land.cells[spot], spot, today)
    }
  } else if bear.seen.memories[spot] is some(recent) {
    tiles.remembered(recent, spot, today - recent.day)
  } else if bear.inherited.memories[spot] is some(early) {
    // The winter's sleep isn't counted.
    tiles.remembered(early, spot, summer_days + today - early.day)
  } else {
    tiles.unknown
  }
}

fn cub_tile(season: Summer, spot: Spot) -> Tile {
  memory = season.cub.map.memories[spot] else return tiles.unknown
  tiles.remembered(memory, spot, season.day() - memory.day)
}

fn draw(season: Summer, tile_at: fn(Spot) -> Tile) -> Frame {
  var frame = Frame.new((2 * grid.width, grid.height))
  for spot in 0..cell_count { put_tile(edit frame, spot, tile_at(spot)) }
  put_tile(edit frame, season.mother.spot, tiles.mother)
  put_tile(edit frame, season.cub.spot, tiles.cub, indent: 1)
  frame
}

fn put_tile(edit frame: Frame, spot: Spot, tile: Tile, indent: Int = 0) {
  frame.put(2 * grid.column_of(spot) + indent, grid.row_of(spot), tile.glyphs, tile.style())
}
