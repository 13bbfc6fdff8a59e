// Checks that the game rewards what it's about, by having the computer play many valleys.
import ./family { Family }
import ./memory { Chart }
import ./player { Player }
import ./sketch { wait_until_turn, waking_in }

const valleys = 12
const careful = Player { raids_farms: false, minds_cub: true }

fn after_summer(player: Player, take family: Family) -> Family {
  while not family.summer.is_over() { _ = family.summer.act(player.choose(family.summer)) }
  family
}

fn first_summers(player: Player) -> List<Family> {
  List.filled_by(valleys, seed => after_summer(player, Family.new(u32(seed))))
}

test "the first winter can be survived without raiding, and not by sitting still" {
  expect first_summers(careful).all(family => not family.has_died_out())

  var idle = Family.new(1)
  wait_until_turn(edit idle.summer, 270)
  expect idle.has_died_out()
}

test "an inherited map is worth a tenth more fat" {
  var with_map = 0, without_map = 0
  var families = first_summers(careful)
  for edit family in families {
    family.next_generation()
    bear = family.summer.mother
    for map in [bear.inherited, Chart.blank()] {
      summer = waking_in(family.summer.land, map, bear.skills, rng: family.rng)
      fat = after_summer(careful, Family { ..family, summer }).summer.mother.fat
      if map == bear.inherited { with_map += fat } else { without_map += fat }
    }
  }

  expect 10 * with_map > 11 * without_map
}

test "a mother who never calls her cub passes on fewer skills" {
  careless = Player { ..careful, minds_cub: false }
  expect first_summers(careless).sum(family => family.life().taught.size)
    < first_summers(careful).sum(family => family.life().taught.size)
}

test "raiding pays at first, and brings fences" {
  var raiders = first_summers(Player { ..careful, raids_farms: true })
  expect raiders.sum(family => family.life().fat)
    > first_summers(careful).sum(family => family.life().fat)
  for edit family in raiders { family.next_generation() }
  expect raiders.count(family => family.summer.land.cells.any(cell => cell.is_fenced()))
    >= valleys / 3
}
