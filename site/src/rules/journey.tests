import ./fixtures { Sketch, at, fill_column, west_coast }
import ./geography { Geography, Latitudes }

fn journey_to(land: Geography, column: Int) -> Journey {
  Journey.to(World.of(land), at(column, 10), :summer)
}

fn with_range(column: Int, ground: Ground) -> Geography {
  var land = west_coast()
  fill_column(edit land, column, ground)
  land
}

test "each kind of place is given its own cause" {
  ridged = with_range(12, :peaks)
  expect [2, 6, 11, 12, 14, 35].map(column => journey_to(ridged, column).cause())
    == [:open_water, :sea_air, :rising_ground, :rising_ground, :rain_shadow, :rain_shadow]
  expect journey_to(west_coast(), 35).cause() == :far_inland
  expect journey_to(Geography.all_of(:hills), 35).cause() == :no_sea

  subtropics = Geography { ..west_coast(), latitudes: Latitudes { south: -25, north: -25 } }
  expect journey_to(subtropics, 6).cause() == :dry_belt
}

test "low hills far upwind aren't blamed for a dry interior" {
  expect journey_to(with_range(30, :hills), 38).cause() == :far_inland
}

test "a pond behind a range doesn't hide the range, but a wide sea does" {
  var land = with_range(10, :peaks)
  for column in 11..14 { fill_column(edit land, column, :peaks) }
  fill_column(edit land, 15, :sea)
  expect journey_to(land, 30).shore() == 4 and journey_to(land, 30).summit(4) == 13
  expect journey_to(land, 30).legs()
    == [Leg { shore: 4, summit: 13 }, Leg { shore: 15, summit: none }]

  for column in 16..28 { fill_column(edit land, column, :sea) }
  expect journey_to(land, 30).shore() == 27 and journey_to(land, 30).summit(27) is none
  expect journey_to(land, 30).legs() == [Leg { shore: 27, summit: none }]
}

test "what's lost since the shore is a real percentage" (
  sketch: Sketch,
  cell: Cell,
  season: Season,
) {
  journey = Journey.to(World.of(sketch.geography()), cell, season)
  shore = journey.shore() else return
  for position in shore..journey.stops.size {
    if journey.stops[position].ground == :sea { continue }
    expect 0 <= journey.percent_lost(shore, position) <= 100
  }
}

test "sea air reaches ten hexes inland" {
  expect [14, 15].map(column => journey_to(west_coast(), column).cause()) == [:sea_air, :far_inland]
}
