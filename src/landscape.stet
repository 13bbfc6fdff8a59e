// Makes a new valley: a river between two mountain walls, with woods and crags in the west and open
// country in the east.
import random { Rng }
import shading
import ./grid { Spot, cell_count, column_of, height, row_of, spot_at, width }
import ./valley { Cell, Ground, Valley }

// The open country begins at this column.
const first_open_column = 27

pub fn generate(edit rng: Rng) -> Valley {
  den = spot_at(rng.between(11, 17), if rng.chance(0.5) { 2 } else { height - 3 })
  var land = Valley { cells: [Cell { ground: :meadow }; cell_count], den }
  lay_ground(edit land, edit rng)
  lay_river(edit land, edit rng)
  clear_around(edit land, den)
  land.cells[den].ground = :den
  land
}

// Smooth noise from 0 to 1, whose bumps are `scale` cells apart. Each `layer` is a different
// pattern.
fn noise(spot: Spot, scale: F32, layer: Int) -> F32 {
  shading.noise(shading.vec2(F32(column_of(spot)) / scale + F32(layer), F32(row_of(spot)) / scale))
}

fn lay_ground(edit land: Valley, edit rng: Rng) {
  woods = rng.below(10_000)
  crags = rng.below(10_000)
  for spot in 0..cell_count {
    is_open = column_of(spot) >= first_open_column
    rock_level: F32 = match min(row_of(spot), height - 1 - row_of(spot)) {
      0 => 0.25
      1 => 0.6
      else => if is_open { 0.92 } else { 0.76 }
    }

    forest_level: F32 = if is_open { 0.62 } else { 0.36 }
    land.cells[spot].ground = if noise(spot, 2.5, crags) > rock_level {
      Ground.rock
    } else if noise(spot, 3.5, woods) > forest_level {
      Ground.forest
    } else {
      Ground.meadow
    }
  }
}

// The river wanders from west to east, and keeps clear of the den's rows.
fn lay_river(edit land: Valley, edit rng: Rng) {
  var row = rng.between(6, height - 7), drift = 1
  for column in 0..width {
    land.cells[spot_at(column, row)].ground = :river
    if rng.chance(0.25) { drift = -drift }
    if rng.chance(0.5) and 5 <= row + drift <= height - 6 { row += drift }
    land.cells[spot_at(column, row)].ground = :river
  }
}

fn clear_around(edit land: Valley, center: Spot) {
  for spot in grid.spots_where(spot => grid.is_within(center, spot, 1)) {
    land.cells[spot].ground = :meadow
  }
}
