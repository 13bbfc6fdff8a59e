import ./sketch { valley_of }

test "farms always have a new crop, and wild sites usually do" {
  var land = valley_of(["D%H"]), rng = random.new(1), wild_crops = 0
  for _ in 0..100 {
    if edit land.cells[2].site is some(hive) { hive.take_meal(10, is_clumsy: false) }
    pass(edit land, edit rng)
    expect land.cells[2].site?.meals == 4
    if land.cells[1].site?.meals == 5 { wild_crops += 1 }
  }

  expect 70 <= wild_crops <= 90
}
