import ./rules/fixtures { at, west_coast }
import ./rules/geography { Geography, Latitudes }

fn wish_at(column: Int, row: Int, landscape: Landscape) -> Wish {
  Wish { landscape, cells: [at(column, row)] }
}

test "a wish is named for the nearest town, or else for its part of the map" {
  var painting = Painting("", west_coast())
  painting.name_town(at(10, 10), "Ys")
  painting.name_town(at(16, 10), "Lud")
  names = [(10, 10), (12, 10), (10, 6), (7, 13), (15, 10), (37, 25), (22, 16)].map(
    ((column, row)) => name_of(wish_at(column, row, :ice), painting)
  )
  expect names == [
    "Ice at Ys",
    "Ice east of Ys",
    "Ice north of Ys",
    "Ice southwest of Ys",
    "Ice west of Lud",
    "Ice in the southeast",
    "Ice in the middle",
  ]
}

test "a verdict gives each thing that's wrong, and the figures" {
  world = World.of(Geography {
    ..Geography.all_of(:plains),
    latitudes: Latitudes { south: 40, north: 40 },
  })

  expect of_wish(wish_at(0, 0, :jungle), world)
    == "It's too cold and too dry. Jungle needs at least 18.0°C and at least 1,200 mm a year,"
      + " but the marked hex has 15.5°C and 0 mm."
  expect of_wish(wish_at(0, 0, :tundra), world)
    == "It's too warm. Tundra needs under 0.0°C, but the marked hex has 15.5°C."
  expect of_wish(wish_at(0, 0, :desert), world)
    == "The climate agrees. The marked hex averages 15.5°C and gets 0 mm of rain a year."
}
