// Tells of a hex and of its air's journey, in sentences that a novelist could borrow.
import ./rules/grid { Cell }
import ./rules/journey { Journey }
import ./rules/world { World }
import ./words

// As in "Forest on hills".
pub fn heading(world: World, cell: Cell) -> Text {
  landscape = world.landscape(cell) else return "Sea"
  "{landscape.label} on {world.land.ground[cell].name}"
}

pub fn of_climate(world: World, cell: Cell) -> Text {
  (climate, latitude) = (world.climate(cell), world.land.latitudes.at(cell))
  "At {words.latitude(latitude)}, it averages {words.celsius(climate.warmth)}"
    + " and gets {words.millimeters(climate.rain)} of rain a year."
}

pub fn of_journey(journey: Journey) -> Text {
  opening = "The {journey.season.name} wind comes from the {journey.wind.name}"
  shore =
    journey.shore() else return "{opening} over dry land all the way, and has no rain to give."
  if journey.cause() == :open_water {
    return "{opening}, takes up water from the sea, and drops {rain(journey)} here."
  }

  inland = journey.hexes_back(shore)
  landfall = if inland == 1 {
    "straight off the sea"
  } else {
    "and leaves the sea {inland} hexes away"
  }

  ["{opening}, {landfall}.", overland(journey, shore), arrival(journey)]
    .filter(sentence => not sentence.is_empty())
    .join(" ")
}

fn rain(journey: Journey) -> Text { words.millimeters(journey.end().air.dropped) }

fn overland(journey: Journey, shore: Int) -> Text {
  if journey.summit() is some(summit) {
    (heights, back) = (journey.stops[summit].ground.name, words.hexes(journey.hexes_back(summit)))
    lost = journey.percent_lost(shore, summit)
    return "By the top of the {heights} {back} upwind, it has lost {lost}% of its water."
  }

  if journey.hexes_back(shore) == 1 { return "" }
  "It loses {journey.percent_lost(shore, journey.stops.size - 2)}% of its water on the way."
}

fn arrival(journey: Journey) -> Text {
  end = journey.end()
  match journey.cause() {
    :rising_ground if journey.has_slope_ahead => {
      "Here it rises toward the higher ground ahead, cools, and drops {rain(journey)}."
    }
    :rising_ground => {
      "Here it's forced up {Int(end.air.climb).with_commas()} m, cools, and drops {rain(journey)}."
    }
    :rain_shadow if end.air.altitude > end.ground.meters => {
      "Here it's sinking and its clouds are clearing, so it drops {rain(journey)}."
    }
    :dry_belt => "Air tends to sink at this latitude, so it drops {rain(journey)}."
    else => "It drops {rain(journey)} here."
  }
}
