// Builds small valleys for tests from pictures.
import ./grid { cell_count, spot_at }
import ./valley { Cell, Valley }

table cell_for(symbol: Char) -> Cell {
  '.'  => Cell { ground: :meadow }
  'D'  => Cell { ground: :den }
  'T'  => Cell { ground: :forest }
  '~'  => Cell { ground: :river }
  else => Cell { ground: :rock }
}

// The picture is the valley's north-west corner, and the rest is rock.
pub fn valley_of(picture: [Str]) -> Valley {
  var land = Valley { cells: [cell_for('^'); cell_count], den: 0 }
  for row, line in picture {
    for column, symbol in line.char_list() {
      land.cells[spot_at(column, row)] = cell_for(symbol)
      if symbol == 'D' { land.den = spot_at(column, row) }
    }
  }

  land
}
