import ./fixtures { Sketch, at, fill_column, west_coast }

test "forest gives way to steppe and then to desert, going inland" {
  world = World.of(west_coast())
  expect [4, 5, 18, 39].map(column => world.landscape(at(column, 10)))
    == [none, some(:forest), some(:steppe), some(:desert)]
}

test "a ridge puts a desert where there was forest" {
  var land = west_coast()
  expect World.of(land).landscape(at(9, 10)) == :forest
  fill_column(edit land, 7, :peaks)
  expect World.of(land).landscape(at(9, 10)) == :desert
}

test "each season brings its own rain" {
  var land = west_coast()
  land.winds.winter = :east
  expect World.of(land).climate(at(8, 3)).rain * 2 == World.of(west_coast()).climate(at(8, 3)).rain
}

test "a world with no sea has no rain" (sketch: Sketch) {
  var land = sketch.geography()
  for cell in grid.cells_where(cell => land.is_sea(cell)) { land.ground[cell] = :hills }
  world = World.of(land)
  expect every cell in 0..grid.cell_count { world.climate(cell).rain == 0 }
}

test "there are as many landscapes as land cells" (sketch: Sketch) {
  world = World.of(sketch.geography())
  expect world.landscapes().count(it => it is not none) == world.land.ground.count(it => it != :sea)
}
