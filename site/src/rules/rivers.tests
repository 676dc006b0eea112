import ./fixtures { Sketch, at, west_coast }

test "no stream runs uphill, and all the runoff reaches the sea" (sketch: Sketch) {
  world = World.of(sketch.geography())
  (all, ground) = (streams(world), world.land.ground)
  expect all.all(it => grid.distance(it.from, it.to) == 1)
  expect all.all(it => ground[it.to].meters <= ground[it.from].meters)
  expect all.filter(it => ground[it.to] == :sea).sum(it => it.flow)
    == all.sum(it => max(world.climate(it.from).rain - 350, 0))
}

test "a basin has no way out" {
  var land = west_coast()
  for cell in grid.neighbors(at(20, 10)) { land.ground[cell] = :hills }
  all = streams(World.of(land))
  expect all.size == 35 * grid.rows - 1 and not all.any(it => it.from == at(20, 10))
}
