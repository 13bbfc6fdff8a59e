// Builds small valleys for tests from pictures.
import random
import ./family { Family }
import ./grid { cell_count, spot_at }
import ./memory { Chart }
import ./mother { Inheritance }
import ./site { Food, Kind, Site }
import ./summer { Summer }
import ./valley { Cell, Valley }

fn cell_with(kind: Kind) -> Cell { Cell { ground: :meadow, site: Site.new(kind) } }

table cell_for(symbol: Char) -> Cell {
  '.'  => Cell { ground: :meadow }
  '+'  => Cell { ground: :trail }
  'C'  => Cell { ground: :cabin }
  'X'  => Cell { ground: :trail, trunk_years: 2 }
  '='  => Cell { ground: :river, trunk_years: 2 }
  'D'  => Cell { ground: :den }
  'T'  => Cell { ground: :forest }
  '~'  => Cell { ground: :river }
  ':'  => Cell { ground: :shallows }
  'Y'  => cell_with(:bee_tree)
  '%'  => cell_with(:berry_patch)
  'f'  => cell_with(:fish_run)
  'H'  => cell_with(:beehive)
  'G'  => cell_with(:garden)
  'P'  => cell_with(:pond)
  else => Cell { ground: :rock }
}

// The picture is the valley's north-west corner, and the rest is rock.
pub fn valley_of(picture: [Str]) -> Valley {
  var land = Valley { cells: [cell_for('^'); cell_count], den: 0 }
  for row, line in picture {
    for column, symbol in line.char_list() {
      land.cells[spot_at(column, row)] = cell_for(symbol)
      if symbol == 'D' { land.den = spot_at(column, row) }
    }
  }

  land
}

pub fn summer_in(picture: [Str], skills: [Food] = Food.all, fat: Size = 0) -> Summer {
  inheritance = Inheritance { map: Chart.blank(), skills: Set.of(skills), fat }
  Summer.new(valley_of(picture), inheritance, random.new(1))
}

pub fn family_in(picture: [Str], fat: Size = 0) -> Family {
  Family { summer: summer_in(picture, fat: fat), rng: random.new(1) }
}
