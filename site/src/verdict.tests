import ./rules/fixtures { Longing, Sketch, at, west_coast }
import ./rules/geography { Geography, Latitudes }
import ./rules/landscape { Landscape }

fn wish_at(column: Int, row: Int, landscape: Landscape) -> Wish {
  Wish { landscape, cells: [at(column, row)] }
}

test "a wish is named for the nearest town, or else for its part of the map" {
  var painting = Painting("", west_coast())
  painting.name_town(at(10, 10), "Ys")
  painting.name_town(at(16, 10), "Lud")
  names = [(10, 10), (12, 10), (10, 6), (7, 13), (15, 10), (37, 25), (22, 16)].map(
    ((column, row)) => name_of(wish_at(column, row, :ice), painting)
  )
  expect names == [
    "Ice at Ys",
    "Ice east of Ys",
    "Ice north of Ys",
    "Ice southwest of Ys",
    "Ice west of Lud",
    "Ice in the southeast",
    "Ice in the middle",
  ]
}

test "a verdict gives each thing that's wrong, and the figures" {
  world = World.of(Geography {
    ..Geography.all_of(:plains),
    latitudes: Latitudes { south: 40, north: 40 },
  })

  expect of_wish(wish_at(0, 0, :jungle), world)
    == "It's too cold and too dry. Jungle needs at least 18.0°C and at least 1,200 mm a year,"
      + " but the marked hex has 15.5°C and 0 mm."
  expect of_wish(wish_at(0, 0, :tundra), world)
    == "It's too warm. Tundra needs under 0.0°C, but the marked hex has 15.5°C."
  expect of_wish(wish_at(0, 0, :desert), world)
    == "The climate agrees. The marked hex averages 15.5°C and gets 0 mm of rain a year."
}

// Reads "−7.5°C" as -75 and "1,200 mm" as 1200.
fn figures_in(text: Str) -> List<Int> {
  digits = text.replace("−", "-").replace("°C", " ").replace(",", "").replace(".", "")
  digits.split(' ').list().filter_map(word => word.to_int())
}

test "on any map, a verdict's words and figures are true of the marked hex" (
  sketch: Sketch,
  longing: Longing,
) {
  painting = sketch.painting([longing])
  wish = wish.all_in(painting).first() else return
  world = World.of(painting.land)
  (wanted, here) = (wish.landscape, world.climate(wish.witness(world)))
  said = of_wish(wish, world)
  if wish.cells.all(cell => world.landscape(cell) == wanted) {
    expect said.starts_with("The climate agrees.")
    expect figures_in(said) == [Int(here.warmth), here.rain]
    return
  }

  // Each is whether it's so, its name, how the need is put, that need and the hex's own figure.
  faults: List<(Bool, Str, Str, Int, Int)> = [
    (here.warmth > wanted.warmest, "too warm", "under", wanted.warmest + 1, here.warmth),
    (here.warmth < wanted.coldest, "too cold", "at least", wanted.coldest, here.warmth),
    (here.rain > wanted.wettest, "too wet", "under", wanted.wettest + 1, here.rain),
    (here.rain < wanted.driest, "too dry", "at least", wanted.driest, here.rain),
  ].filter(fault => fault.0)

  opening = "It's {faults.map(it => it.1).join(" and ")}. {wanted.label} needs "
  needs = said.strip_prefix(opening) else panic("it begins wrongly: {said}")
  for at, need in needs.split_text(" and ").list()[..faults.size] {
    expect need.starts_with(faults[at].2)
  }

  expect figures_in(said) == faults.map(it => it.3) + faults.map(it => it.4)
}
