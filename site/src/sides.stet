// Which sides of a wish a change lies on. README.md gives the rule in words.
import ./drawing/layout { Point }
import ./rules/grid { Cell, Compass }
import ./rules/wish { Wish }

pub fn middle_of(wish: Wish) -> Point {
  centers = wish.cells.map(cell => layout.center(cell))
  Point { x: centers.sum(it => it.x) / centers.size, y: centers.sum(it => it.y) / centers.size }
}

// A hex in the very middle, as the hole in a ring may be, is on no side.
fn side_of(cell: Cell, middle: Point) -> Compass? {
  if layout.center(cell) == middle { none } else { layout.bearing(middle, layout.center(cell)) }
}

fn hexes_on(side: Compass, cells: [Cell], middle: Point) -> Int {
  cells.count(cell => side_of(cell, middle) == side)
}

// The sides to name for a change to these cells, clockwise from the north. It's all eight if the
// change rings the wish.
pub fn named_for(cells: [Cell], middle: Point) -> List<Compass> {
  // A side is named only if it has changed ground, and never without the one that faces it if that
  // has some too.
  claim every side in result { cells.any(cell => side_of(cell, middle) == side) }
  claim every side in result {
    result.has(side.opposite()) == cells.any(cell => side_of(cell, middle) == side.opposite())
  }

  chosen = main_sides(cells, middle)
  all_sides(cells, middle).filter(side => chosen.has(side) or chosen.has(side.opposite()))
}

fn all_sides(cells: [Cell], middle: Point) -> List<Compass> {
  Compass.all.filter(side => cells.any(cell => side_of(cell, middle) == side))
}

// One side for each separate place, and one of two that face each other.
fn main_sides(cells: [Cell], middle: Point) -> List<Compass> {
  (places, all) = (grid.patches(cells), all_sides(cells, middle))
  if places.any(place => all_sides(place, middle).size == Compass.all.size) { return all }

  mains = places.filter_map(place => main_side(place, middle))

  // The tips of an arc may face each other, but it's still on one side.
  is_one_arc =
    places.size == 1 and Compass.all.any(bend => all.all(side => side.eighths_from(bend) <= 2))
  if is_one_arc or mains.any(side => all.has(side.opposite())) { return mains }

  most_faced = all.filter(side => all.has(side.opposite())).max_by(side => {
    min(hexes_on(side, cells, middle), hexes_on(side.opposite(), cells, middle))
  })

  if most_faced is some(side) { mains + [side] } else { mains }
}

// Of the sides that a place is on, the one that's nearest to the center of the box around it.
fn main_side(place: [Cell], middle: Point) -> Compass? {
  centers = place.map(cell => layout.center(cell))
  (xs, ys) = (centers.map(it => it.x), centers.map(it => it.y))
  top_left = Point { x: try xs.min(), y: try ys.min() }
  toward = layout.bearing(middle, top_left.halfway_to(Point { x: try xs.max(), y: try ys.max() }))
  all_sides(place, middle).min_by(side => side.eighths_from(toward))
}
