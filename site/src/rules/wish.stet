// The storyteller's wishes, and how near a world comes to granting them.
import ./grid { Cell }
import ./landscape { Landscape }
import ./painting { Painting }
import ./world { World }

// A patch of touching cells that all wish for the same landscape.
pub data Wish { landscape: Landscape, cells: List<Cell> } where 0 < cells.size <= grid.cell_count

// She has wished for this landscape on each of its cells, and none is counted twice.
pub spec fn Wish.is_painted_in(self, painting: Painting) -> Bool {
  grid.has_no_repeats(@cells) and every cell in @cells { painting.wishes.get(cell) == @landscape }
}

// In reading order, whatever order they were painted in.
pub fn all_in(painting: Painting) -> List<Wish> {
  claim every wish in result { wish.is_painted_in(painting) }
  claim every cell in 0..grid.cell_count {
    if painting.wishes.has(cell) { result.any(wish => wish.cells.has(cell)) }
  }

  var wishes = List<Wish>(), gathered = Set<Cell>()
  for first in 0..grid.cell_count {
    invariant every cell in gathered { wishes.any(wish => wish.cells.has(cell)) }

    landscape = painting.wishes.get(first) else continue
    if gathered.has(first) { continue }
    cells = grid.flood([first], cell => painting.wishes.get(cell) == landscape)
    for cell in cells { gathered.add(cell) }
    wishes.push(Wish { landscape, cells })
  }

  wishes
}

// These three say what a wish's figures mean. The claims on hints and verdicts use them, and never
// the code below, so that a slip in that code can't change a claim with it.
pub spec fn Wish.is_met_at(self, cell: Cell, world: World) -> Bool {
  world.land.ground[cell] != :sea and @landscape.suits(world.climate(cell))
}

pub spec fn Wish.hexes_met(self, world: World) -> Int {
  @cells.count(cell => @is_met_at(cell, world))
}

pub spec fn Wish.distance_from(self, world: World) -> Int {
  @cells.sum(cell => @landscape.distance_from(world.climate(cell)))
}

// How many of its cells have the landscape that's wished for.
pub fn Wish.granted(self, world: World) -> Int {
  claim result == @hexes_met(world)

  @cells.count(cell => world.landscape(cell) == @landscape)
}

pub fn Wish.is_granted(self, world: World) -> Bool {
  claim result == every cell in @cells { @is_met_at(cell, world) }

  @granted(world) == @cells.size
}

// How far its cells' climates are from the ones that they need, all added up.
pub fn Wish.gap(self, world: World) -> Int {
  claim never panics
  claim result == @distance_from(world)
  claim (result == 0) == every cell in @cells { @landscape.suits(world.climate(cell)) }

  @cells.sum(cell => @landscape.gap(world.climate(cell)))
}

// The cell that's nearest to all the others.
pub fn Wish.heart(self) -> Cell {
  claim @cells.has(result)

  middle = grid.Hex {
    column: @cells.sum(cell => cell % grid.columns) / @cells.size,
    row: @cells.sum(cell => cell / grid.columns) / @cells.size,
  }.nearest_cell()

  @cells.min_by(cell => grid.distance(cell, middle)) else panic("a wish has a cell")
}

// The cell to explain the wish by. That's the one that misses by most, or the heart if none does.
pub fn Wish.witness(self, world: World) -> Cell {
  claim @cells.has(result)
  claim every cell in @cells {
    @landscape.distance_from(world.climate(cell)) <= @landscape.distance_from(world.climate(result))
  }

  if @is_granted(world) { return @heart() }
  @cells.max_by(cell => @landscape.gap(world.climate(cell))) else panic("a wish has a cell")
}
