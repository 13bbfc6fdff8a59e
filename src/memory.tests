import ./grid { spot_at }
import ./sketch { valley_of }

test "a memory stays as it was until the cell is seen again" {
  before = valley_of(["D%...."])
  after = valley_of(["D~...."])
  var chart = Chart.blank()
  chart.look(before, spot_at(0, 0), 1, 5)
  chart.look(after, spot_at(4, 0), 1, 6)
  expect chart.memories[1] == Memory { cell: before.cells[1], day: 5 }
  expect chart.memories[2] is none

  chart.look(after, spot_at(2, 0), 1, 7)
  expect chart.memories[1] == Memory { cell: after.cells[1], day: 7 }
}

test "the share of the valley that's known is rounded down" {
  var chart = Chart.blank()
  land = valley_of([])
  for spot in 0..cell_count {
    expect chart.percent_known() == spot * 10 / 72
    chart.look(land, spot, 0, 1)
  }

  expect chart.percent_known() == 100
}
