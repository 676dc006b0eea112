// Names a wish, and says what stands in its way.
import ./drawing/layout { Point }
import ./rules/grid
import ./rules/landscape { Climate, Landscape }
import ./rules/painting { Painting }
import ./rules/wish { Wish }
import ./rules/world { World }
import ./words

// A town gives its name to what's within this many hexes.
const town_reach = 8

// As in "Desert east of Ambrath".
pub fn name_of(wish: Wish, painting: Painting) -> Text {
  "{wish.landscape.label} {whereabouts(wish, painting)}"
}

fn whereabouts(wish: Wish, painting: Painting) -> Text {
  heart = wish.heart()
  nearest = painting.towns.keys().min_by(town => (grid.distance(town, heart), town))
  if nearest is some(town) and grid.distance(town, heart) <= town_reach {
    name = painting.town_name(town)
    if wish.cells.has(town) { return "at {name}" }
    return "{layout.bearing(layout.center(town), layout.center(heart)).name} of {name}"
  }

  (middle, place) = (Point { x: layout.width / 2, y: layout.height / 2 }, layout.center(heart))
  if grid.distance(layout.cell_at(middle), heart) <= 5 { return "in the middle" }
  "in the {layout.bearing(middle, place).name}"
}

pub fn of_wish(wish: Wish, world: World) -> Text {
  climate = world.climate(wish.witness(world))
  if wish.is_granted(world) {
    return "The climate agrees. The marked hex averages {words.celsius(climate.warmth)}"
      + " and gets {words.millimeters(climate.rain)} of rain a year."
  }

  faults = [warmth_fault(wish.landscape, climate), rain_fault(wish.landscape, climate)].filter_map(
    fault => fault
  )
  "It's {faults.map(it => it.word).join(" and ")}."
    + " {wish.landscape.label} needs {faults.map(it => it.needs).join(" and ")},"
    + " but the marked hex has {faults.map(it => it.has).join(" and ")}."
}

data Fault { word: Text, needs: Text, has: Text }

fn warmth_fault(wanted: Landscape, climate: Climate) -> Fault? {
  (miss, has) = (wanted.miss(climate).warmth, words.celsius(climate.warmth))
  if miss > 0 {
    Fault { word: "too warm", needs: "under {words.celsius(wanted.warmest + 1)}", has }
  } else if miss < 0 {
    Fault { word: "too cold", needs: "at least {words.celsius(wanted.coldest)}", has }
  } else {
    none
  }
}

fn rain_fault(wanted: Landscape, climate: Climate) -> Fault? {
  (miss, has) = (wanted.miss(climate).rain, words.millimeters(climate.rain))
  if miss > 0 {
    Fault { word: "too wet", needs: "under {words.millimeters(wanted.wettest + 1)} a year", has }
  } else if miss < 0 {
    Fault { word: "too dry", needs: "at least {words.millimeters(wanted.driest)} a year", has }
  } else {
    none
  }
}
