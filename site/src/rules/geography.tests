import ./fixtures { at }

test "the top and bottom rows are at the chosen latitudes" {
  latitudes = Latitudes { south: -10, north: 44 }
  expect [0, 1, 22, 27].map(row => latitudes.at(at(7, row))) == [440, 420, 0, -100]
}

test "it's colder toward either pole, and higher up" {
  var land = Geography { ..Geography.all_of(:sea), latitudes: Latitudes { south: -90, north: 0 } }
  land.ground[at(1, 0)] = :peaks
  expect land.air_warmth(at(0, 0)) == 270
  expect land.air_warmth(at(1, 0)) == 90
  expect land.air_warmth(at(0, 27)) == -288
}

test "the ground is never more than 1.2 degrees from its air" (cell: Cell) {
  land = Geography.all_of(:plains)
  expect (land.warmth(cell) - land.air_warmth(cell)).abs() <= 12
}
