// The rule of sight in NOTES.md, written a second time for tests to judge the game by. It calls
// nothing of the game's, so that a slip there can't change both.
import ./grid { Spot }
import ./valley { Valley }

pub fn sees(land: Valley, eye: Spot, range: Int, target: Spot) -> Bool {
  (column, row) = (eye % 40, eye / 40)
  (east, south) = (target % 40 - column, target / 40 - row)
  if F64(east * east + south * south).sqrt() > F64(range) + 0.5 { return false }

  steps = max(east.abs(), south.abs())
  var trees = 0
  for step in 1..steps {
    between = 40 * rounded(row, south * step, steps) + rounded(column, east * step, steps)
    if land.cells[between].ground is :rock { return false }
    if land.cells[between].ground is :forest { trees += 1 }
  }

  trees <= 1
}

fn rounded(whole: Int, numerator: Int, denominator: Int) -> Int {
  (F64(whole) + F64(numerator) / F64(denominator)).round().to_int()
    else panic("it's a small number")
}
