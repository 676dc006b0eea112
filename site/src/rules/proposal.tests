import ./fixtures { Longing, Sketch, at, west_coast }

fn proposed(kind: Kind, painting: Painting) -> List<Change> {
  all_for(painting, wish.all_in(painting)[0]).filter(it => it.kind == kind).map(it => it.change)
}

fn wishing_at(column: Int) -> Painting {
  var painting = Painting("", west_coast())
  painting.wish(at(column, 10), :desert)
  painting
}

test "ridges are tried upwind at three distances, and just downwind" {
  crests = proposed(:ridge, wishing_at(20)).map(change => change.cells()[0])
  expect Set.of(crests).keys() == [at(19, 10), at(18, 10), at(17, 10), at(21, 10)]
}

test "a town is stepped around" {
  var painting = wishing_at(20)
  painting.name_town(at(18, 10), "Ys")
  changes = proposed(:ridge, painting) + proposed(:inlet, painting)
  expect changes.size > 0 and changes.all(change => not change.cells().has(at(18, 10)))
}

test "the map is never moved past a pole" {
  var painting = wishing_at(20)
  painting.set_latitudes(Latitudes { south: -90, north: 83 })
  expect proposed(:latitude, painting) == [:move(Latitudes { south: -85, north: 88 })]
}

test "an inlet is always joined to the sea" (sketch: Sketch, longing: Longing) {
  var painting = sketch.painting([longing])
  for row in 0..grid.rows { painting.shape(at(0, row), :sea) }
  if painting.wishes.size == 0 { return }

  old_sea = grid.cells_where(cell => painting.land.is_sea(cell))
  for inlet in proposed(:inlet, painting) {
    flooded = inlet.applied_to(painting).land
    joined = Set.of(grid.flood(old_sea, cell => flooded.is_sea(cell)))
    expect inlet.cells().all(cell => joined.has(cell))
  }
}

test "locked ground is gone around just as a town is" (
  sketch: Sketch,
  longing: Longing,
  offsets: List<i8>,
) {
  var locked = sketch.painting([longing]), settled = sketch.painting([longing])
  wished = wish.all_in(locked).first() else return
  near = grid.disc(longing.center, 4)
  for offset in offsets {
    cell = near[Int(offset).floor_mod(near.size)]
    locked.lock_ground(cell, true)
    settled.name_town(cell, "Ys")
  }

  expect all_for(locked, wished) == all_for(settled, wished)
}

test "a lock on the winds or the latitudes rules out just that kind of change" {
  (winds, latitudes) = (each(false, true), each(false, true))
  var painting = wishing_at(20)
  wished = wish.all_in(painting)[0]
  unlocked = all_for(painting, wished)
  painting.lock_winds(winds)
  painting.lock_latitudes(latitudes)
  expect all_for(painting, wished) == unlocked.filter(it => {
    not (winds and it.kind == :wind) and not (latitudes and it.kind == :latitude)
  })
}
