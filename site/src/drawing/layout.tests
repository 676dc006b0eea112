test "a point just inside any of a hex's corners belongs to it" (cell: Cell) {
  middle = center(cell)
  for number in 0..6 {
    tip = corner(Hex.of(cell), number)
    inside = Point { x: (tip.x * 9 + middle.x) / 10, y: (tip.y * 9 + middle.y) / 10 }
    expect cell_at(inside) == cell
  }
}

test "a point off the map belongs to the nearest edge" {
  expect cell_at(Point { x: -500, y: -500 }) == 0
  expect cell_at(Point { x: 9000, y: 9000 }) == grid.cell_count - 1
}

test "a line joins its ends without a gap" (from: Cell, to: Cell) {
  line = cells_between(from, to)
  expect line.first() == from and line.last() == to
  expect every at in 1..line.size { grid.distance(line[at - 1], line[at]) == 1 }
}

test "a name in a corner stays on the map" {
  expect town_label(0, "Gullhaven") == Point { x: 172, y: 136 }
  expect town_label(grid.cell_count - 1, "Gullhaven").x == width - 172
}
