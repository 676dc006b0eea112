test "a point just inside any of a hex's corners belongs to it" (cell: Cell) {
  middle = center(cell)
  for number in 0..6 {
    tip = corner(Hex.of(cell), number)
    inside = Point { x: (tip.x * 9 + middle.x) / 10, y: (tip.y * 9 + middle.y) / 10 }
    expect cell_at(inside) == cell
  }
}

test "a point off the map belongs to the nearest edge" {
  expect cell_at(Point { x: -500, y: -500 }) == 0
  expect cell_at(Point { x: 9000, y: 9000 }) == grid.cell_count - 1
}

test "a line joins its ends without a gap" (from: Cell, to: Cell) {
  line = cells_between(from, to)
  expect line.first() == from and line.last() == to
  expect every at in 1..line.size { grid.distance(line[at - 1], line[at]) == 1 }
}

test "a name in a corner stays on the map" {
  expect town_label(0, "Gullhaven") == Label { x: 16, y: 136, anchor: :start }
  expect town_label(grid.cell_count - 1, "Gullhaven") == Label { x: 4034, y: 2363, anchor: :end }
}

fn bearing_by_angle(to: Point) -> Compass {
  degrees = F64(to.x).atan2(F64(-to.y)).to_degrees()
  Compass.all[(degrees / 45.0).round().to_int_clamped(-4, 4).floor_mod(8)]
}

test "a bearing is the point of the compass that's nearest by angle" {
  // The farthest of these are as near to a border between two points as the map's size allows.
  borders = [(169, 408), (408, 985), (985, 2378), (1393, 3363)]
  for (across, along) in borders.flat_map(((a, b)) => [(a, b), (b, a), (-a, b), (b, -a)]) {
    for to in [Point { x: across, y: along }, Point { x: -across, y: -along }] {
      expect bearing(Point { x: 0, y: 0 }, to) == bearing_by_angle(to)
    }
  }

  for x in -75..=75 {
    for y in -75..=75 {
      expect bearing(Point { x: 7, y: 9 }, Point { x: 7 + x, y: 9 + y })
        == bearing_by_angle(Point { x, y })
    }
  }
}
