// Traces the borders between regions of hexes as rounded, slightly wobbly paths. Neighboring
// regions get the very same curve, so they fit together with no gaps.
import ../rules/grid { Cell, Hex }
import ./layout { Point }

// One side of a hex, by its place in `grid.sides`.
data Edge { hex: Hex, side: Int }

fn Edge.beyond(self) -> Hex { @hex.toward(grid.sides[@side]) }

fn Edge.start(self) -> Point { layout.corner(@hex, @side).wobbled(13) }

fn Edge.clockwise(self) -> Edge { Edge { hex: @hex, side: (@side + 1) % 6 } }

fn Edge.middle(self) -> Point { @start().halfway_to(@clockwise().start()) }

// Regions run on for this many hexes past the edge of the map, so that their borders are out of
// sight there.
const margin = 2

fn kind_at<T: Copy>(kinds: [T?], hex: Hex) -> T? {
  is_near =
    -margin <= hex.column < grid.columns + margin and -margin <= hex.row < grid.rows + margin
  if is_near { kinds[hex.nearest_cell()] } else { none }
}

// Given each cell's kind, this gives a path around all the cells of one kind.
pub fn around<T: Copy + Equal>(kinds: [T?], kind: T) -> Text {
  var path = "", traced = Set<Int>()
  for row in -margin..grid.rows + margin {
    for column in -margin..grid.columns + margin {
      // Every loop has a stretch with the region to its west.
      edge = Edge { hex: Hex { column, row }, side: east_side }
      if kind_at(kinds, edge.hex) != kind or kind_at(kinds, edge.beyond()) == kind { continue }
      if not traced.has(edge.key()) { path.add(trace_loop(kinds, edge, edit traced)) }
    }
  }

  path
}

const east_side = 1

fn Edge.key(self) -> Int { (@hex.row * 2 * grid.columns + @hex.column) * 6 + @side }

pub fn around_cells(cells: [Cell]) -> Text {
  var kinds = List<Bool?>.filled(grid.cell_count, none)
  for cell in cells { kinds[cell] = true }
  around(kinds, true)
}

// Follows a border, with its region on the right, until it comes back to where it began.
fn trace_loop<T: Copy + Equal>(kinds: [T?], first: Edge, edit traced: Set<Int>) -> Text {
  inside = kind_at(kinds, first.hex)
  var path = "M{first.middle().svg()}", edge = first
  loop {
    traced.add(edge.key())
    turn = edge.clockwise()
    ahead = kind_at(kinds, turn.beyond())
    next = if ahead == inside {
      Edge { hex: turn.beyond(), side: (edge.side + 5) % 6 }
    } else {
      turn
    }

    // Where three kinds meet, rounding the corner would leave a hole between them.
    is_junction = ahead != inside and ahead != kind_at(kinds, edge.beyond())
    path.add("{if is_junction { "L" } else { "Q" }}{next.start().svg()} {next.middle().svg()}")
    edge = next
    if edge == first { return path + "Z" }
  }
}
