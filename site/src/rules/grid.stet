// The map's hexagons, and how to get from one to another. They stand on a point, and each odd row
// is set half a hex to the east.
import json { Json }

pub const columns = 40
pub const rows = 28
pub const cell_count = columns * rows

// A hex that's on the map. They're numbered in reading order, from the northwest corner.
pub type Cell = Int where 0 <= it < cell_count

pub table Compass | short: Str | down: Int {
  north           | "N"        | -1
  northeast       | "NE"       | -1
  east            | "E"        | 0
  southeast       | "SE"       | 1
  south           | "S"        | 1
  southwest       | "SW"       | 1
  west            | "W"        | 0
  northwest       | "NW"       | -1
}

pub Compass is Json

// A hex's sides, clockwise. It has none due north or south, so a line that goes that way zigzags.
pub const sides: List<Compass> = [:northeast, :east, :southeast, :southwest, :west, :northwest]

pub fn Compass.opposite(self) -> Compass {
  claim Int(result) == (Int(self) + 4) % 8

  match self {
    :north => :south
    :northeast => :southwest
    :east => :west
    :southeast => :northwest
    :south => :north
    :southwest => :northeast
    :west => :east
    :northwest => :southeast
  }
}

// How far apart two directions are, in eighths of a turn.
pub fn Compass.eighths_from(self, other: Compass) -> Int {
  apart = (Int(self) - Int(other)).abs()
  min(apart, 8 - apart)
}

// A hex that may lie beyond the edge of the map.
pub data Hex { column: Int, row: Int }

pub fn Hex.of(cell: Cell) -> Hex { Hex { column: cell % columns, row: cell / columns } }

pub fn Hex.cell(self) -> Cell? {
  if 0 <= @column < columns and 0 <= @row < rows { @row * columns + @column } else { none }
}

pub fn Hex.nearest_cell(self) -> Cell {
  @row.clamp(0, rows - 1) * columns + @column.clamp(0, columns - 1)
}

pub fn Hex.toward(self, direction: Compass) -> Hex {
  indent = @row.floor_mod(2)
  across = match direction {
    :north | :south => 0
    :east => 1
    :west => -1
    :northeast | :southeast => indent
    :northwest | :southwest => indent - 1
  }

  Hex { column: @column + across, row: @row + direction.down }
}

// The next cell in a direction, or none at the edge of the map.
pub fn step(cell: Cell, direction: Compass) -> Cell? { Hex.of(cell).toward(direction).cell() }

// A step never jumps, or wraps around the map.
pub proof fn steps_are_to_neighbors(cell: Cell, direction: Compass) {
  claim if step(cell, direction) is some(next) { distance(cell, next) == 1 }
}

// A step is refused only at the edge of the map, so no air is lost or begins in the middle of it.
pub proof fn steps_end_only_at_the_edge(cell: Cell, direction: Compass) {
  claim if 0 < cell % columns < columns - 1 and 0 < cell / columns < rows - 1 {
    step(cell, direction) is not none
  }
}

// Two lines that go the same way never meet.
pub proof fn lines_never_merge(a: Cell, b: Cell, direction: Compass) {
  claim if a != b and step(a, direction) is some(next) { step(b, direction) != next }
}

pub fn neighbors(cell: Cell) -> List<Cell> { sides.filter_map(side => step(cell, side)) }

// The cells from this one to the edge of the map, beginning with this one.
pub fn ray(cell: Cell, direction: Compass) -> List<Cell> {
  claim result.first() == cell

  var cells: List<Cell> = [cell], at = cell
  while step(at, direction) is some(next) {
    cells.push(next)
    at = next
  }

  cells
}

// The fewest steps between two cells.
pub fn distance(a: Cell, b: Cell) -> Int {
  (from, to) = (Hex.of(a), Hex.of(b))
  down = to.row - from.row
  across = (to.column - to.row / 2) - (from.column - from.row / 2)
  (across.abs() + down.abs() + (across + down).abs()) / 2
}

pub fn cells_where(is_wanted: fn(Cell) -> Bool) -> List<Cell> {
  claim every cell in result { is_wanted(cell) }
  claim every cell in 0..cell_count {
    if is_wanted(cell) { result.has(cell) }
  }

  claim has_no_repeats(result)

  var cells = List<Cell>()
  for cell in 0..cell_count {
    invariant has_no_repeats(cells) and every found in cells { found < cell }

    if is_wanted(cell) { cells.push(cell) }
  }

  cells
}

pub fn disc(center: Cell, radius: Int) -> List<Cell> {
  cells_where(cell => distance(center, cell) <= radius)
}

pub spec fn has_no_repeats(cells: [Cell]) -> Bool {
  every later in 0..cells.size {
    every earlier in 0..later { cells[earlier] != cells[later] }
  }
}

// The starting cells, and then all those that they're joined to through open cells.
pub fn flood(starts: [Cell], is_open: fn(Cell) -> Bool) -> List<Cell> {
  claim result.size >= starts.size and result[..starts.size] == starts
  claim every cell in result { starts.has(cell) or is_open(cell) }
  claim if has_no_repeats(starts) { has_no_repeats(result) }

  var reached: List<Cell> = copy starts, seen = Set.of(starts), done = 0
  while done < reached.size {
    invariant every cell in reached { seen.has(cell) }
    invariant if has_no_repeats(starts) { has_no_repeats(reached) }

    for next in neighbors(reached[done]) {
      invariant every cell in reached { seen.has(cell) }
      invariant if has_no_repeats(starts) { has_no_repeats(reached) }

      if is_open(next) and not seen.has(next) {
        seen.add(next)
        reached.push(next)
      }
    }

    done += 1
  }

  reached
}

// These cells, in groups that touch.
pub fn patches(cells: [Cell]) -> List<List<Cell>> {
  claim every patch in result {
    every cell in patch { cells.has(cell) }
  }

  claim every cell in cells { result.any(patch => patch.has(cell)) }

  var found = List<List<Cell>>(), left = Set.of(cells)
  for first in cells {
    if not left.has(first) { continue }
    patch = flood([first], cell => left.has(cell))
    for cell in patch { _ = left.swap_remove(cell) }
    found.push(patch)
  }

  found
}

// How many steps each cell is from the nearest of these.
pub fn distances_from(starts: [Cell]) -> List<Int> {
  var steps = List.filled(cell_count, cell_count)
  for cell in starts { steps[cell] = 0 }
  for cell in flood(starts, _ => true) {
    for next in neighbors(cell) { steps[next] = min(steps[next], steps[cell] + 1) }
  }

  steps
}
