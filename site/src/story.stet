// Tells of a hex and of its air's journey, in sentences that a novelist could borrow.
import ./rules/grid { Cell }
import ./rules/journey { Journey, Leg }
import ./rules/world { World }
import ./words

// As in "Forest on hills".
pub fn heading(world: World, cell: Cell) -> Text {
  landscape = world.landscape(cell) else return "Sea"
  "{landscape.label} on {world.land.ground[cell].name}"
}

pub fn of_climate(world: World, cell: Cell) -> Text {
  (climate, latitude) = (world.climate(cell), world.land.latitudes.at(cell))
  "At {words.latitude(latitude)}, it averages {words.celsius(climate.warmth)}"
    + " and gets {words.millimeters(climate.rain)} of rain a year."
}

pub fn of_journey(journey: Journey) -> Text {
  opening = "The {journey.season.name} wind comes from the {journey.wind.name}"
  legs = journey.legs()
  if legs.is_empty() {
    return "{opening} over dry land all the way, and has no rain to give."
  }

  if journey.cause() == :open_water {
    return "{opening}, takes up water from the sea, and drops {rain(journey)} here."
  }

  var sentences: List<Text> = ["{opening}, {first_landfall(journey, legs)}."]
  sentences.push(overland(journey, legs[0], is_first: true))
  for at in 1..legs.size {
    sentences.push(later_landfall(journey, legs, at))
    sentences.push(overland(journey, legs[at], is_first: false))
  }

  sentences.push(arrival(journey, legs))
  sentences.filter(sentence => not sentence.is_empty()).join(" ")
}

fn rain(journey: Journey) -> Text { words.millimeters(journey.end().air.dropped) }

fn first_landfall(journey: Journey, legs: [Leg]) -> Text {
  inland = journey.hexes_back(legs[0].shore)
  if legs.size > 1 { return "and first leaves a sea {inland} hexes away" }
  if inland == 1 { "straight off the sea" } else { "and leaves the sea {inland} hexes away" }
}

fn later_landfall(journey: Journey, legs: [Leg], at: Int) -> Text {
  (shore, inland) = (legs[at].shore, journey.hexes_back(legs[at].shore))
  leaves = if at < legs.size - 1 {
    "leaves another sea {inland} hexes away"
  } else if inland == 1 {
    "comes straight off the sea"
  } else {
    "leaves the sea {inland} hexes away"
  }

  // Air that has blown toward a pole may have cooled so much that it has no room.
  if journey.stops[legs[at - 1].shore + 1..=shore].any(stop => stop.air.picked_up > 0) {
    "Then it takes up water again, and {leaves}."
  } else {
    "Then, too full to take up more water, it {leaves}."
  }
}

// A share is of the water that the air had at this leg's shore, and a later leg says so.
fn overland(journey: Journey, leg: Leg, is_first: Bool) -> Text {
  if leg.summit is some(summit) {
    lost = journey.percent_lost(leg.shore, summit)
    since = if is_first { "" } else { " since that sea" }
    return "By the top of {heights(journey, summit)}, it has lost {lost}% of its water{since}."
  }

  if journey.hexes_back(leg.shore) == 1 { return "" }
  lost = journey.percent_lost(leg.shore, journey.stops.size - 2)
  "It loses {lost}% of its water on the way{if is_first { "" } else { " from there" }}."
}

// As in "the peaks 3 hexes upwind".
fn heights(journey: Journey, position: Int) -> Text {
  "the {journey.stops[position].ground.name} {words.hexes(journey.hexes_back(position))} upwind"
}

fn arrival(journey: Journey, legs: [Leg]) -> Text {
  end = journey.end()
  match journey.cause() {
    :rising_ground if journey.is_lifted_ahead => {
      "Here it rises toward the higher ground ahead, cools, and drops {rain(journey)}."
    }
    :rising_ground => {
      "Here it's forced up {Int(end.air.climb).with_commas()} m, cools, and drops {rain(journey)}."
    }
    :rain_shadow if end.air.altitude > end.ground.meters => {
      crest = journey.crest()
      is_told = legs.any(leg => leg.summit == crest)
      behind = if is_told { "" } else { " behind {heights(journey, crest)}" }
      "Here it's sinking{behind} and its clouds are clearing, so it drops {rain(journey)}."
    }
    :dry_belt => "Air tends to sink at this latitude, so it drops {rain(journey)}."
    else => "It drops {rain(journey)} here."
  }
}
