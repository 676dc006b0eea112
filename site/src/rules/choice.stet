// Which wish she has chosen, as wishes are painted over each other, joined, split and undone.
import ./grid { Cell }
import ./landscape { Landscape }
import ./painting { Painting }
import ./wish { Wish }

// A wish is known by all the hexes that it has had, each with the landscape that it wished for
// there. The oldest come first, so that if a join is undone, it's the part that she began with.
pub type Choice { hexes: List<(Cell, Landscape)> }

pub fn Choice.new() -> Choice { Choice { hexes: [] } }

// The oldest of its hexes that it still has. With none left, it gives way to a wish in its place.
pub fn Choice.cell_in(self, painting: Painting) -> Cell? {
  claim if @hexes.any(it => painting.wishes.get(it.0) == it.1) {
    result is some(cell)
      and painting.wishes.get(cell) is some(wanted)
      and @hexes.has((cell, wanted))
  }

  if @hexes.first_where(it => painting.wishes.get(it.0) == it.1) is some(kept) { return kept.0 }
  @hexes.first_where(it => painting.wishes.has(it.0))?.0
}

// Counts all of this wish as part of the chosen one.
pub fn Choice.include(edit self, wish: Wish) {
  claim every cell in wish.cells { @hexes.has((cell, wish.landscape)) }
  claim every hex in old @hexes { @hexes.has(hex) }

  had = Set.of(@hexes)
  @hexes += wish.cells.map(cell => (cell, wish.landscape)).filter(it => not had.has(it))
}

// Chooses this wish, and nothing else.
pub fn Choice.switch_to(edit self, wish: Wish) {
  claim every cell in wish.cells { @hexes.has((cell, wish.landscape)) }
  claim every hex in @hexes { wish.cells.has(hex.0) and hex.1 == wish.landscape }

  cells = Set.of(wish.cells)
  @hexes.retain(it => cells.has(it.0) and it.1 == wish.landscape)
  @include(wish)
}
