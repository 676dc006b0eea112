import ./rules/air
import ./rules/fixtures { Radius, Sketch, at, fill_column, west_coast }
import ./rules/geography { Geography, Ground, Latitudes, Winds }
import ./rules/painting { Painting }
import ./gazetteer

// A coast one hex from the edge, with peaks just behind it, is short enough to work by hand.
//
// | hex    | holds  | could hold | share  | drops |
// | sea    | 14,792 | 14,792     | 3.72%  | 550   |
// | plains | 14,242 | 14,620     | 11.62% | 1,654 |
// | peaks  | 12,588 | 9,248      | 33.33% | 4,195 |
// | plains | 8,393  | 14,620     | 0.35%  | 29    |
fn told_at(column: Int) -> Text {
  var land = west_coast()
  for inland in 1..5 { fill_column(edit land, inland, :plains) }
  fill_column(edit land, 2, :peaks)
  of_journey(Journey.to(World.of(land), at(column, 10), :winter))
}

test "the story of a coast, a summit and the shadow behind it" {
  expect told_at(0)
    == "The winter wind comes from the west, takes up water from the sea, and drops 550 mm here."
  expect told_at(1)
    == "The winter wind comes from the west, straight off the sea."
      + " Here it rises toward the higher ground ahead, cools, and drops 1,654 mm."
  expect told_at(2)
    == "The winter wind comes from the west, and leaves the sea 2 hexes away."
      + " It loses 12% of its water on the way. Here it's forced up 3,500 m, cools, and drops 4,195 mm."
  expect told_at(3)
    == "The winter wind comes from the west, and leaves the sea 3 hexes away."
      + " By the top of the peaks 1 hex upwind, it has lost 41% of its water."
      + " Here it's sinking and its clouds are clearing, so it drops 29 mm."
}

test "the story of a world with no sea" {
  expect of_journey(Journey.to(World.of(Geography.all_of(:plains)), at(9, 9), :summer))
    == "The summer wind comes from the southwest over dry land all the way, and has no rain to give."
}

// The label and the story of the summer air in this column.
fn told(land: Geography, column: Int) -> (Text, Text) {
  journey = Journey.to(World.of(land), at(column, 10), :summer)
  (journey.cause().label, of_journey(journey))
}

test "a strait far inland is the sea that the air last crossed, in the notes too" {
  var land = west_coast()
  fill_column(edit land, 34, :sea)
  on_shore = "The summer wind comes from the west, straight off the sea. It drops 211 mm here."
  beyond = "The summer wind comes from the west, and leaves the sea 4 hexes away."
    + " It loses 6% of its water on the way. It drops 156 mm here."
  expect told(land, 35) == ("Sea air", on_shore)
  expect told(land, 38) == ("Sea air", beyond)

  var painting = Painting("", land)
  for column in [35, 38] { painting.name_town(at(column, 10), "Ys") }
  notes = gazetteer.of(painting).lines()
  expect notes.has(on_shore) and notes.has(beyond)
}

test "without the strait, the same hex is far from the sea" {
  expect told(west_coast(), 35)
    == (
      "Far from the sea",
      "The summer wind comes from the west, and leaves the sea 31 hexes away."
        + " It loses 50% of its water on the way. It drops 108 mm here.",
    )
}

test "each range that still matters is told in its turn, with its own share" {
  var land = west_coast()
  for (column, ground) in [
    (8, Ground.peaks),
    (10, :sea),
    (12, :mountains),
    (14, :sea),
    (17, :hills),
  ] {
    fill_column(edit land, column, ground)
  }

  // The air's water goes from 13,333 mm to 7,579, from 9,327 to 9,117, and from 10,436 to 10,163.
  expect told(land, 19).1
    == "The summer wind comes from the west, and first leaves a sea 15 hexes away."
      + " By the top of the peaks 11 hexes upwind, it has lost 43% of its water."
      + " Then it takes up water again, and leaves another sea 9 hexes away."
      + " By the top of the mountains 7 hexes upwind, it has lost 2% of its water since that sea."
      + " Then it takes up water again, and leaves the sea 5 hexes away."
      + " By the top of the hills 2 hexes upwind, it has lost 3% of its water since that sea."
      + " Here it's sinking and its clouds are clearing, so it drops 115 mm."
  expect told(land, 16).1.contains("2 hexes away. It loses 1% of its water on the way from there.")
}

test "a range is told of while the air sinks behind it, though a sea has filled the air again" {
  var land = west_coast()
  fill_column(edit land, 8, :peaks)
  for column in 9..17 { fill_column(edit land, column, :sea) }
  expect told(land, 17)
    == (
      "Rain shadow",
      "The summer wind comes from the west, and first leaves a sea 13 hexes away."
        + " By the top of the peaks 9 hexes upwind, it has lost 43% of its water."
        + " Then it takes up water again, and comes straight off the sea."
        + " Here it's sinking and its clouds are clearing, so it drops 160 mm.",
    )
  expect told(land, 22)
    == (
      "Sea air",
      "The summer wind comes from the west, and leaves the sea 6 hexes away."
        + " It loses 8% of its water on the way. It drops 381 mm here.",
    )
}

test "air that has cooled too much to take up water isn't said to" {
  var land = Geography.all_of(:plains)
  land.latitudes = Latitudes { south: 0, north: 90 }
  land.winds = Winds { summer: :south, winter: :south }
  for (row, ground) in [(27, Ground.sea), (4, :highlands), (2, :sea)] {
    land.ground[at(9, row)] = ground
  }

  expect of_journey(Journey.to(World.of(land), at(9, 1), :summer))
    == "The summer wind comes from the south, and first leaves a sea 26 hexes away."
      + " By the top of the highlands 3 hexes upwind, it has lost 63% of its water."
      + " Then, too full to take up more water, it comes straight off the sea. It drops 162 mm here."
}

test "a valley between two ranges is in a rain shadow, right up to the foot of the second" {
  var land = west_coast()
  for column in [8, 11] { fill_column(edit land, column, :mountains) }

  // Without the mountains, it would get 309 mm.
  expect told(land, 10)
    == (
      "Rain shadow",
      "The summer wind comes from the west, and leaves the sea 6 hexes away."
        + " By the top of the mountains 2 hexes upwind, it has lost 29% of its water."
        + " Here it's sinking and its clouds are clearing, so it drops 84 mm.",
    )
}

test "the ridge that casts the shadow is named, though the air crossed a higher one long ago" {
  var land = west_coast()
  fill_column(edit land, 6, :peaks)
  fill_column(edit land, 25, :mountains)
  expect told(land, 26).1
    == "The summer wind comes from the west, and leaves the sea 22 hexes away."
      + " By the top of the peaks 20 hexes upwind, it has lost 41% of its water."
      + " Here it's sinking behind the mountains 1 hex upwind and its clouds are clearing,"
      + " so it drops 22 mm."
}

test "a range that comes before any sea is named while the air sinks behind it" {
  var land = west_coast()
  fill_column(edit land, 0, :peaks)
  expect told(land, 5).1
    == "The summer wind comes from the west, straight off the sea."
      + " Here it's sinking behind the peaks 5 hexes upwind and its clouds are clearing,"
      + " so it drops 56 mm."
}

// The number that comes just before these words, if the sentence has them.
fn number_before(phrase: Str, sentence: Str) -> Int? {
  (before, some(_)) = sentence.cut_text(phrase) else return none
  try before.words().list().last()?.to_int()
}

// Follows the story a sentence at a time, and checks each against the hexes that the air crossed.
fn expect_true_story(journey: Journey) {
  (stops, end, said) = (journey.stops, journey.stops.size - 1, of_journey(journey))
  last_sea = stops.find_last_where(stop => stop.ground == :sea) else return
  if last_sea == end { return }

  // The shore that was last named, and how far the telling has got.
  var shore = -1, reached = -1
  for sentence in said.split_text(". ") {
    away = if sentence.contains("straight off the sea") {
      1
    } else {
      number_before(" hexes away", sentence)
    }

    if away is some(back) {
      expect end - back > reached
      expect stops[end - back].ground == :sea and stops[end - back + 1].ground != :sea
      has_drunk = stops[reached + 1..=end - back].any(stop => stop.air.picked_up > 0)
      expect sentence.contains("takes up water again") == (shore >= 0 and has_drunk)
      shore = end - back
      reached = shore
    }

    if number_before("% of its water", sentence) is some(percent) {
      summit = number_before(" hex", sentence).map(back => end - back)
      reached = summit else end - 1
      stretch = stops[shore + 1..=reached]
      expect stretch.all(stop => stop.ground != :sea)
      expect summit is none or sentence.contains("the {stops[reached].ground.name} ")
      share = F64(stretch.sum(stop => Int(stop.air.dropped))) / F64(stops[shore].air.left_with())
      expect (share * 100.0 - F64(percent)).abs() <= 0.500001
    }
  }

  expect shore == last_sea
  if journey.cause() == :far_inland { expect end - last_sea > 10 }
  if journey.cause() == :rain_shadow and stops[0].ground == :sea {
    expect said.contains("By the top of the")
  }

  // Air comes down 250 m with each hex, so its height tells which ground it's sinking from.
  if journey.cause() == :rain_shadow and stops[end].air.altitude > stops[end].ground.meters {
    expect any at, stop in stops {
      stop.ground.meters - 250 * (end - at) == stops[end].air.altitude
        and said.contains("the {stop.ground.name} {words.hexes(end - at)} upwind")
    }
  }
}

data Stretch { ground: Ground, length: Radius, sea_after: Radius }

// The sketch, with `edge` and then these stretches laid along the summer wind's way to the goal.
fn laid_out(sketch: Sketch, goal: Cell, stretches: [Stretch], edge: Ground = :sea) -> World {
  var land = sketch.geography()
  grounds = stretches.flat_map(it => {
    List.filled(it.length, it.ground) + List.filled(it.sea_after / 3, Ground.sea)
  })

  for position, cell in air.route(goal, land.winds.summer) {
    land.ground[cell] = if position == 0 {
      edge
    } else {
      grounds.get(position - 1) else land.ground[cell]
    }
  }

  World.of(land)
}

test "every story is true of the map, however seas and ranges take turns" (
  sketch: Sketch,
  goal: Cell,
  stretches: List<Stretch>,
) {
  for edge in [Ground.sea, sketch.base] {
    world = laid_out(sketch, goal, stretches, edge: edge)
    for cell in air.route(goal, sketch.winds.summer) {
      expect_true_story(Journey.to(world, cell, :summer))
    }
  }
}

test "rising ground is the reason only for more rain than level ground gets, and a lee for less" (
  sketch: Sketch,
  goal: Cell,
  stretches: List<Stretch>,
) {
  world = laid_out(sketch, goal, stretches)
  for cell in air.route(goal, sketch.winds.summer) {
    journey = Journey.to(world, cell, :summer)
    (here, ground) = (journey.end().air, journey.end().ground)
    fullness = F64(here.arrived_with) / F64(air.capacity(world.land.air_warmth(cell)))
    share = F64(air.raininess(world.land.latitudes.at(cell))) / 10_000.0 * fullness

    // The model rounds down three times, which costs it less than 5 mm.
    extra = F64(here.dropped) - F64(here.arrived_with) * share
    if journey.cause() == :rising_ground { expect extra > -5.0 }
    if journey.cause() == :rain_shadow and here.altitude >= ground.meters + 300 {
      expect extra <= 0.0
    }
  }
}
