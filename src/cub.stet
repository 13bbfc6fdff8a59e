// The cub, who follows her mother when she feels like it, and remembers what she sees.
import random { Rng }
import ./calendar { Day }
import ./grid { Spot }
import ./memory { Chart }
import ./reach
import ./routes
import ./sight
import ./site { Food }
import ./valley { Valley }

// Further than this from her mother, she only thinks of catching up.
const close_range = 3

// After a call, she behaves for this many actions.
const obedient_actions = 5

// The numbers count down, by one for each of her mother's actions.
pub type Mood = curious | obedient(u8) | playing(u8)

// `sight_range` is how far she takes in her surroundings.
pub table Attention | sight_range: u8 {
  following         | 2
  playing           | 1
  hurrying          | 0
}

pub type Cub {
  pub readonly spot: Spot,
  pub readonly mood: Mood,
  pub readonly map: Chart,
  pub readonly skills: Set<Food>,
}

pub fn Cub.newborn(den: Spot) -> Cub {
  Cub { spot: den, mood: :obedient(obedient_actions), map: Chart.blank(), skills: Set() }
}

pub fn Cub.attention(self, mother: Spot) -> Attention {
  if @mood is :playing(_) {
    :playing
  } else if grid.is_within(@spot, mother, close_range) {
    :following
  } else {
    :hurrying
  }
}

// She sees one cell while she plays, two while she follows, and just her own when she's far behind.
pub spec fn Cub.sees_from(self, eye: Spot, land: Valley, mother: Spot, target: Spot) -> Bool {
  range = if @mood is :playing(_) { 1 } else if grid.is_near(eye, mother, 3) { 2 } else { 0 }
  sight.is_in_sight(land, eye, range, target)
}

// She isn't playing, and can see her mother from within two cells.
pub spec fn Cub.has_eyes_on(self, land: Valley, mother: Spot) -> Bool {
  @mood is not :playing(_) and sight.is_in_sight(land, @spot, 2, mother)
}

pub fn Cub.is_watching(self, land: Valley, mother: Spot) -> Bool {
  claim result == @has_eyes_on(land, mother)

  // A cub who's at play, or more than two cells away, is never counted as watching.
  claim if result {
    @mood is not :playing(_) and grid.is_within(@spot, mother, 2)
  }

  attention = @attention(mother)
  attention is :following and sight.can_see(land, @spot, attention.sight_range, mother)
}

// Her mother is using a skill. Returns whether the cub has learned something new.
pub fn Cub.attend_lesson(edit self, land: Valley, mother: Spot, food: Food) -> Bool {
  if @skills.has(food) or not @is_watching(land, mother) { return false }
  @skills.add(food)
  true
}

pub fn Cub.look(edit self, land: Valley, mother: Spot, day: Day) {
  @map.look(land, @spot, @attention(mother).sight_range, day)
}

// `mood_before` is the one that she had before her mother's last action.
pub fn Cub.has_just_run_off(self, mood_before: Mood) -> Bool {
  @mood is :playing(_) and mood_before is not :playing(_)
}

pub fn Cub.hear_call(edit self) { @mood = :obedient(obedient_actions) }

// She moves once for each of her mother's actions, and looks around after every step.
pub fn Cub.move(edit self, land: Valley, mother: Spot, day: Day, edit rng: Rng) {
  @mood = match @mood {
    :obedient(left) => if left > 0 { Mood.obedient(left - 1) } else { Mood.curious }
    :playing(left) => if left > 0 { Mood.playing(left - 1) } else { Mood.curious }
    :curious => if @attention(mother) is :following and rng.chance(distraction(land, mother)) {
      Mood.playing(u8(rng.between(6, 14)))
    } else {
      Mood.curious
    }
  }

  (halfway, end) = if @mood is :playing(_) {
    next = romp(land, @spot, edit rng)
    (next, next)
  } else {
    follow(land, @spot, mother)
  }

  @step_to(halfway, land, mother, day)
  @step_to(end, land, mother, day)
}

fn Cub.step_to(edit self, next: Spot, land: Valley, mother: Spot, day: Day) {
  require grid.distance_squared(@spot, next) <= 1

  @spot = next
  @look(land, mother, day)
}

// The chance that she runs off to play. A feeding place is full of things to chase.
fn distraction(land: Valley, mother: Spot) -> F64 {
  if land.cells[mother].site is none { 0.05 } else { 0.5 }
}

fn romp(land: Valley, from: Spot, edit rng: Rng) -> Spot {
  rng.choice(reach.open_neighbors(land, from)) else from
}

// She takes up to two steps, or she would never catch up. Returns where she is after each.
fn follow(land: Valley, from: Spot, mother: Spot) -> (Spot, Spot) {
  way = routes.world_way_on_foot(land, from, mother, range: 1)
    else panic("both bears walked here from the den")
  halfway = way.steps.first()?.to else from
  (halfway, way.steps.get(1)?.to else halfway)
}
