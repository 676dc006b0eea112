// The storyteller's wishes, and how near a world comes to granting them.
import ./grid { Cell }
import ./landscape { Landscape }
import ./painting { Painting }
import ./world { World }

// A patch of touching cells that all wish for the same landscape.
pub data Wish { landscape: Landscape, cells: List<Cell> } where 0 < cells.size <= grid.cell_count

// In reading order, whatever order they were painted in.
pub fn all_in(painting: Painting) -> List<Wish> {
  var wishes = List<Wish>(), gathered = Set<Cell>()
  for first in 0..grid.cell_count {
    landscape = painting.wishes.get(first) else continue
    if gathered.has(first) { continue }
    cells = grid.flood([first], cell => painting.wishes.get(cell) == landscape)
    for cell in cells { gathered.add(cell) }
    wishes.push(Wish { landscape, cells })
  }

  wishes
}

// How many of its cells have the landscape that's wished for.
pub fn Wish.granted(self, world: World) -> Int {
  @cells.count(cell => world.landscape(cell) == @landscape)
}

pub fn Wish.is_granted(self, world: World) -> Bool { @granted(world) == @cells.size }

// How far its cells' climates are from the ones that they need, all added up.
pub fn Wish.gap(self, world: World) -> Int {
  claim never panics
  claim (result == 0) == every cell in @cells { @landscape.suits(world.climate(cell)) }

  @cells.sum(cell => @landscape.gap(world.climate(cell)))
}

// The cell that's nearest to all the others.
pub fn Wish.heart(self) -> Cell {
  middle = grid.Hex {
    column: @cells.sum(cell => cell % grid.columns) / @cells.size,
    row: @cells.sum(cell => cell / grid.columns) / @cells.size,
  }.nearest_cell()

  @cells.min_by(cell => grid.distance(cell, middle)) else panic("a wish has a cell")
}

// The cell to explain the wish by. That's the one that misses by most, or the heart if none does.
pub fn Wish.witness(self, world: World) -> Cell {
  if @is_granted(world) { return @heart() }
  @cells.max_by(cell => @landscape.gap(world.climate(cell))) else panic("a wish has a cell")
}
