// Says what a hint would change, and what its rerun showed.
import ./drawing/layout { Point }
import ./rules/advice { Advice, Hint }
import ./rules/geography { Season, Winds }
import ./rules/grid { Cell }
import ./rules/proposal { Earthwork, Kind }
import ./rules/world { World }
import ./words

pub fn title(hint: Hint, advice: Advice) -> Text {
  land = advice.painting.land
  match hint.proposal.change {
    :reshape(works) => earthworks(hint.proposal.kind, works, advice.wish.heart())
    :turn(winds) => turn(land.winds, winds)
    :move(latitudes) => {
      degrees = latitudes.south - land.latitudes.south
      "Move the whole map {degrees.abs()}° {if degrees > 0 { "north" } else { "south" }}"
    }
  }
}

fn earthworks(kind: Kind, works: [Earthwork], heart: Cell) -> Text {
  centers = works.map(work => layout.center(work.cell))
  middle = Point {
    x: centers.sum(it => it.x) / works.size,
    y: centers.sum(it => it.y) / works.size,
  }

  side = layout.bearing(layout.center(heart), middle).name

  // A ridge's crest comes before its foothills.
  ground = works[0].ground.name
  match kind {
    :ridge => "Raise a ridge of {ground} to the {side}"
    :inlet => "Let the sea in to the {side}"
    :pass => "Cut a pass to the {side}"
    :raising => "Raise the ground here to {ground}"
    else => "Lower the ground here to {ground}"
  }
}

fn turn(before: Winds, after: Winds) -> Text {
  match Season.all.filter(season => before.during(season) != after.during(season)) {
    [season] => "Bring the {season.name} wind from the {after.during(season).name}"
    else => "Bring both winds from the {after.summer.name}"
  }
}

pub fn gain(hint: Hint, advice: Advice) -> Text {
  (size, granted, gap) =
    (advice.wish.cells.size, advice.wish.granted(advice.world), advice.wish.gap(advice.world))
  if hint.granted == size { return "Grants the whole wish." }
  if hint.granted > granted { return "Grants {hint.granted} of {words.hexes(size)}." }
  "Comes {(gap - hint.gap) * 100 / gap}% closer, but grants no more hexes."
}

// What else it does, apart from granting the wish.
pub fn cost(hint: Hint, advice: Advice) -> Text {
  (before, after) = (advice.world, World.of(hint.after.land))
  changed = grid.cells_where(cell => {
    before.landscape(cell) != after.landscape(cell) and not advice.wish.cells.has(cell)
  })

  if changed.is_empty() { return "No other landscape changes." }

  towns = changed.filter(cell => advice.painting.towns.has(cell)).filter_map(cell => {
    "{advice.painting.town_name(cell)} to {(try after.landscape(cell)).name}"
  })

  others = "Changes {changed.size.with_noun("other hex", "other hexes")}"
  match towns {
    [] => "{others}."
    [_] | [_, _] => "{others}, turning {towns.join(" and ")}."
    else => "{others}, including those of {towns.size} towns."
  }
}
