import ./fixtures { at, west_coast }

test "touching cells make one wish only if they want the same thing" {
  var painting = Painting("", west_coast())
  for (column, wanted) in [(13, Landscape.desert), (11, :ice), (10, :desert), (9, :desert)] {
    painting.wish(at(column, 3), wanted)
  }

  expect all_in(painting) == [
    Wish { landscape: :desert, cells: [at(9, 3), at(10, 3)] },
    Wish { landscape: :ice, cells: [at(11, 3)] },
    Wish { landscape: :desert, cells: [at(13, 3)] },
  ]
}

test "a wish is explained by the cell that's furthest off" {
  world = World.of(west_coast())
  (coast, inland, interior) = (at(6, 3), at(20, 3), at(38, 3))
  wish = Wish { landscape: :desert, cells: [inland, coast, interior] }
  expect wish.granted(world) == 1 and not wish.is_granted(world)
  expect wish.gap(world) == world.climate(coast).rain + world.climate(inland).rain - 2 * 249
  expect wish.witness(world) == coast and wish.heart() == inland
}
