// Which sides of a wish a change lies on. README.md gives the rule in words.
import ./drawing/layout { Point }
import ./rules/grid { Cell, Compass }
import ./rules/wish { Wish }

// The middle of a wish, which is always on the map.
pub type Middle = Point where 0 <= it.x <= layout.width and 0 <= it.y <= layout.height

pub fn middle_of(wish: Wish) -> Middle {
  centers = wish.cells.map(cell => layout.center(cell))
  Point { x: centers.sum(it => it.x) / centers.size, y: centers.sum(it => it.y) / centers.size }
}

// A hex in the very middle, as the hole in a ring may be, is on no side.
fn side_of(cell: Cell, middle: Middle) -> Compass? {
  claim never panics
  claim (result is none) == (layout.center(cell) == middle)
  claim if result is some(side) { layout.lies_toward(side, middle, layout.center(cell)) }

  if layout.center(cell) == middle { none } else { layout.bearing(middle, layout.center(cell)) }
}

fn hexes_on(side: Compass, cells: [Cell], middle: Middle) -> Int {
  cells.count(cell => side_of(cell, middle) == side)
}

// Whether some of a place is on one of these sides, unless it's on no side at all.
spec fn is_covered(place: [Cell], sides: [Compass], middle: Middle) -> Bool {
  place.all(cell => layout.center(cell) == middle)
    or place.any(cell => side_of(cell, middle) is some(side) and sides.has(side))
}

proof fn stays_covered(place: [Cell], chosen: [Compass], named: [Compass], middle: Middle) {
  require is_covered(place, chosen, middle)
  require every cell in place {
    if side_of(cell, middle) is some(side) and chosen.has(side) { named.has(side) }
  }

  claim is_covered(place, named, middle)
}

// The sides to name for a change to these cells, clockwise from the north. It's all eight if the
// change rings the wish.
pub fn named_for(cells: [Cell], middle: Middle) -> List<Compass> {
  // A side is named only if it has changed ground, and never without the one that faces it if that
  // has some too.
  claim every side in result { cells.any(cell => side_of(cell, middle) == side) }
  claim every side in result {
    result.has(side.opposite()) == cells.any(cell => side_of(cell, middle) == side.opposite())
  }

  // Each separate place is named, so no side is named only if there's none to name.
  claim every place in grid.patches(cells) { is_covered(place, result, middle) }
  claim result.is_empty() == cells.all(cell => layout.center(cell) == middle)

  // Someone who looks toward a side that's named finds changed ground there.
  claim every side in result {
    cells.any(cell => layout.lies_toward(side, middle, layout.center(cell)))
  }

  places = grid.patches(cells)
  chosen = main_sides(cells, places, middle)
  named = all_sides(cells, middle).filter(side => chosen.has(side) or chosen.has(side.opposite()))
  prove every place in places { is_covered(place, named, middle) } by {
    stays_covered(place, chosen, named, middle)
  }

  prove every cell in cells { layout.center(cell) == middle or not named.is_empty() }
  prove if named.first() is some(side) { cells.any(cell => side_of(cell, middle) == side) }
  named
}

fn all_sides(cells: [Cell], middle: Middle) -> List<Compass> {
  claim every side in result { cells.any(cell => side_of(cell, middle) == side) }
  claim every cell in cells {
    if side_of(cell, middle) is some(side) { result.has(side) }
  }

  Compass.all.filter(side => cells.any(cell => side_of(cell, middle) == side))
}

// One side for each separate place, and one of two that face each other.
fn main_sides(cells: [Cell], places: [List<Cell>], middle: Middle) -> List<Compass> {
  proved require every place in places {
    every cell in place { cells.has(cell) }
  }

  claim every place in places { is_covered(place, result, middle) }

  all = all_sides(cells, middle)
  if places.any(place => all_sides(place, middle).size == Compass.all.size) { return all }

  mains = places.filter_map(place => main_side(place, middle))

  // The tips of an arc may face each other, but it's still on one side.
  is_one_arc =
    places.size == 1 and Compass.all.any(bend => all.all(side => side.eighths_from(bend) <= 2))
  if is_one_arc or mains.any(side => all.has(side.opposite())) { return mains }

  most_faced = all.filter(side => all.has(side.opposite())).max_by(side => {
    min(hexes_on(side, cells, middle), hexes_on(side.opposite(), cells, middle))
  })

  if most_faced is some(side) { mains + [side] } else { mains }
}

// Of the sides that a place is on, the one that's nearest to the center of the box around it.
fn main_side(place: [Cell], middle: Middle) -> Compass? {
  claim (result is none) == place.all(cell => layout.center(cell) == middle)
  claim if result is some(side) { place.any(cell => side_of(cell, middle) == side) }

  centers = place.map(cell => layout.center(cell))
  (xs, ys) = (centers.map(it => it.x), centers.map(it => it.y))
  top_left = Point { x: try xs.min(), y: try ys.min() }
  toward = layout.bearing(middle, top_left.halfway_to(Point { x: try xs.max(), y: try ys.max() }))
  all_sides(place, middle).min_by(side => side.eighths_from(toward))
}
