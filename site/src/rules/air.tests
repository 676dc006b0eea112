import ./fixtures { Sketch, at, fill_column, west_coast }
import ./geography { Latitudes }

fn rain_at(land: Geography, column: Int) -> Int { blow(land, :west)[at(column, 10)].dropped }

test "the first hexes of a crossing, worked by hand" {
  air = blow(west_coast(), :west)

  // At 40 degrees the sea is at 16.0°C, so the air holds 860 × 860 / 50, and drops 3.5% of it.
  expect air[at(0, 10)] == Crossing { picked_up: 14_792, dropped: 517 }

  // It makes up a quarter of what it lost. It's then 97.3% full, and drops 3.4% of 14,404.
  expect air[at(1, 10)] == Crossing { arrived_with: 14_275, picked_up: 129, dropped: 489 }
}

test "rain thins out inland" {
  air = blow(west_coast(), :west)
  expect every column in 6..grid.columns {
    air[at(column, 10)].dropped <= air[at(column - 1, 10)].dropped
  }

  expect air[at(39, 10)].dropped * 3 < air[at(5, 10)].dropped
}

test "a range takes the rain, and leaves a shadow behind it" {
  flat = west_coast()
  var ridged = copy flat
  fill_column(edit ridged, 10, :mountains)
  expect rain_at(ridged, 8) == rain_at(flat, 8)
  expect rain_at(ridged, 9) > rain_at(flat, 9)
  expect rain_at(ridged, 10) > rain_at(flat, 10) * 3
  expect rain_at(ridged, 12) * 3 < rain_at(flat, 12)
}

test "an inland sea refills the air" {
  var flooded = west_coast()
  for column in 25..28 { fill_column(edit flooded, column, :sea) }
  expect rain_at(flooded, 29) > rain_at(west_coast(), 29) * 2
}

test "the tropics' edge is drier than the equator and the storm belt, in both hemispheres" {
  rain = [0, 25, 50, -25, -50].map(degrees => {
    rain_at(
      Geography { ..west_coast(), latitudes: Latitudes { south: degrees, north: degrees } },
      5,
    )
  })

  expect rain[1] < rain[0] and rain[1] < rain[2]
  expect rain[1..3] == rain[3..5]
}

test "with no sea upwind, there's no rain" {
  expect blow(west_coast(), :east)[at(5, 10)].dropped == 0
}

test "over the whole map, the rain and what blows away add up to what the sea gave" (
  sketch: Sketch,
  wind: Compass,
) {
  air = blow(sketch.geography(), wind)
  exits = grid.cells_where(cell => grid.step(cell, wind.opposite()) is none)
  blown_away = exits.sum(cell => Int(air[cell].left_with()))
  expect air.sum(it => Int(it.dropped)) + blown_away == air.sum(it => Int(it.picked_up))
}

test "a route runs downwind from the edge" (cell: Cell, wind: Compass) {
  expect route(cell, wind) == grid.ray(cell, wind).reversed()
}
