// Makes a new valley: a river between two mountain walls, with woods and crags in the west and open
// country in the east, where people farm.
import random { Rng }
import shading
import ./grid { Spot, cell_count, column_of, height, row_of, spot_at, width }
import ./routes
import ./site { Kind, Site }
import ./valley { Cell, Ground, Valley }

// The open country begins at this column.
const first_open_column = 27

table site_count(kind: Kind) -> Int {
  :bee_tree    => 1
  :berry_patch => 6
  :fish_run    => 3
  :beehive     => 4
  :garden      => 1
  :pond        => 1
}

pub fn generate(edit rng: Rng) -> Valley {
  den = spot_at(rng.between(15, 21), if rng.chance(0.5) { 2 } else { height - 3 })
  var land = Valley { cells: [Cell { ground: :meadow }; cell_count], den }
  lay_ground(edit land, edit rng)
  lay_river(edit land, edit rng)
  clear_around(edit land, den)
  land.cells[den].ground = :den

  var landmarks: List<Spot> = [den]
  for kind in Kind.all {
    for _ in 0..site_count(kind) {
      spot = choose_spot(grid.spots_where(spot => suits(land, spot, kind)), landmarks, edit rng)
      place_site(edit land, spot, kind)
      landmarks.push(spot)
    }
  }

  cabin = choose_spot(grid.spots_where(spot => suits_people(land, spot)), landmarks, edit rng)
  clear_around(edit land, cabin)
  land.cells[cabin].ground = :cabin
  landmarks.push(cabin)

  lay_trails(edit land, landmarks, edit rng)
  land
}

// Smooth noise from 0 to 1, whose bumps are `scale` cells apart. Each `layer` is a different
// pattern.
fn noise(spot: Spot, scale: F32, layer: Int) -> F32 {
  shading.noise(shading.vec2(F32(column_of(spot)) / scale + F32(layer), F32(row_of(spot)) / scale))
}

fn lay_ground(edit land: Valley, edit rng: Rng) {
  woods = rng.below(10_000)
  crags = rng.below(10_000)
  for spot in 0..cell_count {
    is_open = column_of(spot) >= first_open_column
    rock_level: F32 = match min(row_of(spot), height - 1 - row_of(spot)) {
      0 => 0.25
      1 => 0.6
      else => if is_open { 0.92 } else { 0.76 }
    }

    forest_level: F32 = if is_open { 0.66 } else { 0.3 }
    land.cells[spot].ground = if noise(spot, 2.5, crags) > rock_level {
      Ground.rock
    } else if noise(spot, 3.0, woods) > forest_level {
      Ground.forest
    } else {
      Ground.meadow
    }
  }
}

// The river wanders from west to east, and keeps clear of the den's rows.
fn lay_river(edit land: Valley, edit rng: Rng) {
  var row = rng.between(6, height - 7), drift = 1
  for column in 0..width {
    land.cells[spot_at(column, row)].ground = :river
    if rng.chance(0.25) { drift = -drift }
    if rng.chance(0.5) and 5 <= row + drift <= height - 6 { row += drift }
    land.cells[spot_at(column, row)].ground = :river
  }
}

fn suits(land: Valley, spot: Spot, kind: Kind) -> Bool {
  if kind.is_farmed { return suits_people(land, spot) }
  column_of(spot) < first_open_column
    and 1 <= row_of(spot) < height - 1
    and (land.cells[spot].ground is :river) == (kind is :fish_run)
}

// People build where there's room for a yard all around, so a fence never blocks the way past.
fn suits_people(land: Valley, spot: Spot) -> Bool {
  first_open_column <= column_of(spot) < width - 1
    and 2 <= row_of(spot) < height - 2
    and grid.around(spot, 1).all(near => not land.cells[near].is_water())
}

// Draws a few candidates and keeps the loneliest, which spreads landmarks out without a pattern.
fn choose_spot(candidates: [Spot], landmarks: [Spot], edit rng: Rng) -> Spot {
  free = candidates.filter(spot => not landmarks.any(other => grid.is_within(spot, other, 1)))
  rng.sample(free, 4)
      .max_by(spot => landmarks.map(other => grid.distance_squared(spot, other)).min() else 0)
    else panic("the valley has far more room than landmarks")
}

fn place_site(edit land: Valley, spot: Spot, kind: Kind) {
  if kind.is_farmed { clear_around(edit land, spot) }
  land.cells[spot] = Cell {
    ground: if kind is :fish_run { :shallows } else { :meadow },
    site: Site.new(kind),
  }
}

fn clear_around(edit land: Valley, center: Spot) {
  for spot in grid.around(center, 1) { land.cells[spot].ground = :meadow }
}

// How reluctant a new trail is to cross each ground.
table trail_cost(ground: Ground) -> Int {
  :trail or :shallows or :den or :cabin => 2
  :meadow                               => 3
  :forest                               => 5
  :river                                => 16
  :rock                                 => 20
}

// Joins each landmark to the nearest one before it. Trails cut through rock if they have to, so
// every landmark can be reached from the den.
fn lay_trails(edit land: Valley, landmarks: [Spot], edit rng: Rng) {
  // Without this, trails would be ruler-straight.
  roughness = List.filled_by(cell_count, _ => rng.below(3))
  for index in 1..landmarks.size {
    trail = routes.world_way(
      landmarks[index],
      spot => landmarks[..index].has(spot),
      spot => trail_cost(land.cells[spot].ground) + roughness[spot],
    ) else panic("a trail can cross any ground")

    for step in trail.steps {
      edit ground = land.cells[step.to].ground
      match ground {
        :forest | :rock => ground = :trail
        :river => ground = :shallows
        :meadow | :den | :cabin | :trail | :shallows => {}
      }
    }
  }
}
