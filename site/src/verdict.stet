// Names a wish, and says what stands in its way.
import ./drawing/layout { Point }
import ./rules/grid
import ./rules/judgment { Fault, Judgment }
import ./rules/landscape { Climate }
import ./rules/painting { Painting }
import ./rules/wish { Wish }
import ./rules/world { World }
import ./words

// A town gives its name to what's within this many hexes.
const town_reach = 8

// As in "Desert east of Ambrath".
pub fn name_of(wish: Wish, painting: Painting) -> Text {
  "{wish.landscape.label} {whereabouts(wish, painting)}"
}

fn whereabouts(wish: Wish, painting: Painting) -> Text {
  heart = wish.heart()
  nearest = painting.towns.keys().min_by(town => (grid.distance(town, heart), town))
  if nearest is some(town) and grid.distance(town, heart) <= town_reach {
    name = painting.town_name(town)
    if wish.cells.has(town) { return "at {name}" }
    return "{layout.bearing(layout.center(town), layout.center(heart)).name} of {name}"
  }

  (middle, place) = (Point { x: layout.width / 2, y: layout.height / 2 }, layout.center(heart))
  if grid.distance(layout.cell_at(middle), heart) <= 5 { return "in the middle" }
  "in the {layout.bearing(middle, place).name}"
}

pub fn of_wish(wish: Wish, world: World) -> Text {
  Judgment { climate, faults } = judgment.of(wish, world)
  if faults.is_empty() {
    return "The climate agrees. The marked hex averages {words.celsius(climate.warmth)}"
      + " and gets {words.millimeters(climate.rain)} of rain a year."
  }

  told = faults.map(fault => tell(fault, climate))
  "It's {told.map(it => it.word).join(" and ")}."
    + " {wish.landscape.label} needs {told.map(it => it.needs).join(" and ")},"
    + " but the marked hex has {told.map(it => it.has).join(" and ")}."
}

data Complaint { word: Text, needs: Text, has: Text }

fn tell(fault: Fault, climate: Climate) -> Complaint {
  (warmth, rain) = (words.celsius(climate.warmth), words.millimeters(climate.rain))
  match fault {
    :too_warm(limit) => Complaint {
      word: "too warm",
      needs: "under {words.celsius(limit)}",
      has: warmth,
    }
    :too_cold(least) => Complaint {
      word: "too cold",
      needs: "at least {words.celsius(least)}",
      has: warmth,
    }
    :too_wet(limit) => Complaint {
      word: "too wet",
      needs: "under {words.millimeters(limit)} a year",
      has: rain,
    }
    :too_dry(least) => Complaint {
      word: "too dry",
      needs: "at least {words.millimeters(least)} a year",
      has: rain,
    }
  }
}
