import ../rules/fixtures { at }

fn loops(path: Str) -> Int { path.bytes.count(it => it == 'M') }

fn curves(path: Str) -> Int { path.bytes.count(it => it == 'Q') }

test "one hex has six rounded corners, and two that touch have ten" {
  expect curves(around_cells([at(5, 5)])) == 6
  expect curves(around_cells([at(5, 5), at(6, 5)])) == 10
}

test "each island and each lake has a loop of its own" {
  expect around_cells([]) == ""
  expect loops(around_cells([at(5, 5), at(7, 5)])) == 2
  expect loops(around_cells(grid.neighbors(at(5, 5)))) == 2
}

test "corners stay sharp where three kinds meet" {
  var kinds = List<Int?>.filled(grid.cell_count, none)
  kinds[at(5, 5)] = 1
  kinds[at(6, 5)] = 2
  expect curves(around(kinds, 1)) == 4
}
