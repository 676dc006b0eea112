fn at(column: Int, row: Int) -> Cell { row * columns + column }

test "an odd row is set to the east" {
  expect neighbors(at(5, 4)) == [at(5, 3), at(6, 4), at(5, 5), at(4, 5), at(4, 4), at(4, 3)]
  expect neighbors(at(5, 3)) == [at(6, 2), at(6, 3), at(6, 4), at(5, 4), at(4, 3), at(5, 2)]
}

test "the map doesn't wrap around" {
  expect neighbors(0) == [at(1, 0), at(0, 1)]
  expect step(at(39, 4), :east) is none
}

test "every step goes to a neighbor, and can be taken back" (cell: Cell, direction: Compass) {
  next = step(cell, direction) else return
  expect distance(cell, next) == 1 and neighbors(cell).has(next)
  expect step(next, direction.opposite()) == cell
}

test "a ray runs to the edge" {
  expect ray(at(2, 7), :west) == [at(2, 7), at(1, 7), at(0, 7)]
  expect ray(at(2, 3), :northeast) == [at(2, 3), at(3, 2), at(3, 1), at(4, 0)]
}

test "discs hold 1, 7 and 19 hexes" {
  expect [0, 1, 2].map(radius => disc(at(10, 9), radius).size) == [1, 7, 19]
}

test "a flood doesn't cross a wall" {
  expect flood([0], cell => Hex.of(cell).column != 3).size == 3 * rows
}

test "distances from a group are those from its nearest cell" (a: Cell, b: Cell, cell: Cell) {
  expect distances_from([a, b])[cell] == min(distance(a, cell), distance(b, cell))
}
