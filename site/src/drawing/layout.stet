// Where each hex lies in the picture. The units are small enough that whole numbers will do.
import ../rules/grid { Cell, Compass, Hex }

pub const hex_width = 100
const row_height = 87
pub const hex_radius = 58

pub const width = grid.columns * hex_width + hex_width / 2
pub const height = (grid.rows - 1) * row_height + 2 * hex_radius

// A path around the whole map.
pub const frame: Text = "M0 0H{width}V{height}H0Z"

pub data Point { x: Int, y: Int }

// As it's written in a path.
pub fn Point.svg(self) -> Text { "{@x} {@y}" }

pub fn Point.halfway_to(self, other: Point) -> Point {
  Point { x: (@x + other.x) / 2, y: (@y + other.y) / 2 }
}

// A number below `limit` that looks random, but is always the same for this point and salt.
pub fn Point.scatter(self, salt: Int, limit: Int) -> Int {
  var bits = u32.wrap(@x * 7919 + @y * 104_729 + salt * 15_485_863)
  bits = (bits ^ (bits >> 15)) *% 0x2c1b3c6d
  bits = (bits ^ (bits >> 12)) *% 0x297a2d39
  Int(bits ^ (bits >> 15)) % limit
}

// The point moved by up to `reach` each way, as if it had been drawn by hand.
pub fn Point.wobbled(self, reach: Int) -> Point {
  span = 2 * reach + 1
  Point { x: @x + @scatter(1, span) - reach, y: @y + @scatter(2, span) - reach }
}

pub fn hex_center(hex: Hex) -> Point {
  Point {
    x: hex.column * hex_width + (1 + hex.row.floor_mod(2)) * hex_width / 2,
    y: hex.row * row_height + hex_radius,
  }
}

pub fn center(cell: Cell) -> Point { hex_center(Hex.of(cell)) }

const corner_offsets = [(0, -58), (50, -29), (50, 29), (0, 58), (-50, 29), (-50, -29)]

// Corners are counted clockwise from the top, so each of `grid.sides` begins at the corner that has
// its number.
pub fn corner(hex: Hex, number: Int) -> Point {
  (middle, (right, down)) = (hex_center(hex), corner_offsets[number % 6])
  Point { x: middle.x + right, y: middle.y + down }
}

pub fn hexagon(cell: Cell) -> Text {
  "M" + List.filled_by(6, number => corner(Hex.of(cell), number).svg()).join("L") + "Z"
}

// The cell under a point, or the nearest one if the point is off the map.
pub fn cell_at(point: Point) -> Cell {
  guess = Hex { column: point.x.floor_div(hex_width), row: point.y.floor_div(row_height) }
  nearby = [guess.nearest_cell()] + grid.neighbors(guess.nearest_cell())
  nearby.min_by(cell => squared_distance(center(cell), point)) else panic("the list has a cell")
}

fn squared_distance(a: Point, b: Point) -> Int { (a.x - b.x).pow(2) + (a.y - b.y).pow(2) }

// The cells that a straight line passes over, so that a quick stroke leaves no gaps.
pub fn cells_between(from: Cell, to: Cell) -> List<Cell> {
  (start, end, steps) = (center(from), center(to), grid.distance(from, to))
  List.filled_by(steps + 1, done => {
    // The line is nudged, so that one that runs along an edge keeps to one side of it.
    cell_at(Point {
      x: start.x + (end.x - start.x) * done / max(steps, 1) + 2,
      y: start.y + (end.y - start.y) * done / max(steps, 1),
    })
  })
}

// Whether `to` is that way from `from` in the ordinary sense: north is more up than sideways, and
// northeast is both up and to the right.
pub spec fn lies_toward(side: Compass, from: Point, to: Point) -> Bool {
  (right, up) = (to.x - from.x, from.y - to.y)
  match side {
    :north => up > right.abs()
    :northeast => up > 0 and right > 0
    :east => right > up.abs()
    :southeast => up < 0 and right > 0
    :south => -up > right.abs()
    :southwest => up < 0 and right < 0
    :west => -right > up.abs()
    :northwest => up > 0 and right < 0
  }
}

// So a wind that's called west does come from the left of the map.
pub proof fn steps_go_their_way(cell: Cell, direction: Compass) {
  claim if grid.step(cell, direction) is some(next) {
    lies_toward(direction, center(cell), center(next))
  }
}

// The nearest point of the compass.
pub fn bearing(from: Point, to: Point) -> Compass {
  claim from == to or lies_toward(result, from, to)

  (right, up) = (to.x - from.x, from.y - to.y)
  if is_near_axis(up.abs(), right.abs()) {
    return if up < 0 { :south } else { :north }
  }

  if is_near_axis(right.abs(), up.abs()) {
    return if right < 0 { :west } else { :east }
  }

  if up > 0 {
    return if right > 0 { :northeast } else { :northwest }
  }

  if right > 0 { :southeast } else { :southwest }
}

// Whether a line is within 22.5° of an axis. The tangent of that is √2 − 1.
fn is_near_axis(along: Int, across: Int) -> Bool {
  (along + across) * (along + across) <= 2 * along * along
}

// Which part of some writing goes at a point. The cases have SVG's names.
pub type Anchor = start | middle | end

// `y` is the baseline.
pub data Label { x: Int, y: Int, anchor: Anchor }

// The lettering depends on the device, so these are only about how wide a character is.
const usual_letter = 32
const widest_letter = 110

const label_margin = 16

// Writing that's centered on a point. If it might then run off the map, it's held by its outer end.
pub fn label(text: Str, x: Int, y: Int) -> Label {
  (usual, most) = (text.char_count() * usual_letter / 2, text.char_count() * widest_letter / 2)
  if min(x, width - x) >= most + label_margin { return Label { x, y, anchor: :middle } }
  if x < width / 2 {
    return Label { x: max(x - usual, label_margin), y, anchor: :start }
  }

  Label { x: min(x + usual, width - label_margin), y, anchor: :end }
}

// A name goes above its town, except in the top row.
pub fn town_label(cell: Cell, name: Str) -> Label {
  town = center(cell)
  label(name, town.x, if cell < grid.columns { town.y + 78 } else { town.y - 44 })
}
