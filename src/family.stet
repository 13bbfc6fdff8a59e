// A line of mothers and daughters, one summer each.
import random { Rng }
import ./calendar { Day }
import ./cub
import ./landscape
import ./memory { Chart }
import ./mother { Inheritance }
import ./routes
import ./site { Food, Kind }
import ./summer { Summer }
import ./valley { Valley }
import ./winter

// What it costs to dig in wherever the snow catches her.
pub const rough_den_kilos = 20

// What's told of a bear after her summer.
pub data Life { fat: Size, percent_shown: Int, taught: Set<Food> }

pub data Family { summer: Summer, ancestors: List<Life> = [], rng: Rng }

pub fn Family.new(seed: u32) -> Family {
  var rng = random.new(seed)
  land = landscape.generate(edit rng)
  Family { summer: Summer.new(land, first_inheritance(land), random.new(rng.next())), rng }
}

// The first bear was a cub once too. She was led to the nearest berries and the nearest fish, but
// only watched the berries being eaten.
fn first_inheritance(land: Valley) -> Inheritance {
  var map = Chart.blank()
  retrace_walk(edit map, land, :berry_patch, Food.berries.first_day)
  retrace_walk(edit map, land, :fish_run, Food.fish.first_day)
  Inheritance { map, skills: Set.of([Food.berries]), fat: 0 }
}

fn retrace_walk(edit map: Chart, land: Valley, kind: Kind, day: Day) {
  way = routes.world_way(
    land.den,
    spot => land.cells[spot].site?.kind == kind,
    spot => land.cells[spot].turns_to_enter(),
  ) else panic("trails lead to every kind of site")
  for spot in [land.den] + way.steps.map(step => step.to) {
    map.look(land, spot, cub.Attention.following.sight_range, day)
  }
}

pub fn Family.year(self) -> Int { @ancestors.size + 1 }

// The winters grow harder for the first few years, as the family comes to know the valley.
pub fn Family.fat_for_den(self) -> Int {
  claim result == min(80 + 10 * @ancestors.size, 150)

  80 + 10 * min(@ancestors.size, 7)
}

// Her fat, less what the winter would take if the snow fell now.
spec fn Family.fat_to_spare(self) -> Int {
  is_home = @summer.mother.spot == @summer.land.den
  @summer.mother.fat - min(80 + 10 * @ancestors.size, 150) - if is_home { 0 } else { 20 }
}

// What she would need if the snow fell now.
pub fn Family.fat_needed(self) -> Int {
  @fat_for_den() + if @summer.is_in_den() { 0 } else { rough_den_kilos }
}

pub fn Family.is_fat_enough(self) -> Bool {
  claim result == (@fat_to_spare() >= 0)

  @summer.mother.fat >= @fat_needed()
}

pub fn Family.has_died_out(self) -> Bool {
  claim result == (@summer.turn == 270 and @fat_to_spare() < 0)

  // However long the family has lasted, 150 kg in the den is enough, and 170 kg anywhere.
  claim if result {
    @summer.mother.fat < if @summer.is_in_den() { 150 } else { 170 }
  }

  @summer.is_over() and not @is_fat_enough()
}

pub fn Family.life(self) -> Life {
  Life {
    fat: @summer.mother.fat,
    percent_shown: @summer.cub.map.percent_known(),
    taught: @summer.cub.skills,
  }
}

// The winter passes, and the cub wakes as a mother. A quarter of any fat to spare is her head
// start.
pub fn Family.next_generation(edit self) {
  require @summer.is_over(), @is_fat_enough()
  claim @summer.mother.inherited == old @summer.cub.map
  claim @summer.mother.skills == old @summer.cub.skills
  claim @summer.has_new_cub() and @summer.has_new_mother()
  claim winter.has_fenced_the_staked(old @summer.land, @summer.land)
  claim winter.has_new_crops(old @summer.land, @summer.land)
  claim winter.has_weathered(old @summer.land, @summer.land, years: 1)
  claim winter.has_felled_safely(old @summer.land, @summer.land)
  claim @summer.mother.fat == (old self).fat_to_spare() / 4
  claim @ancestors.size == (old @ancestors).size + 1

  inheritance = Inheritance {
    map: @summer.cub.map,
    skills: @summer.cub.skills,
    fat: (@summer.mother.fat - @fat_needed()) / 4,
  }

  var land = copy @summer.land
  winter.pass(edit land, edit @rng)
  @ancestors.push(@life())
  @summer = Summer.new(land, inheritance, random.new(@rng.next()))
}
