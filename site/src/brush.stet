// The tool that's in hand, and what the pointer does with it.
import ./atlas
import ./drawing/layout
import ./rules/geography { Ground }
import ./rules/grid { Cell }

pub table BrushSize | label: Str     | radius: Int {
  fine              | "Fine brush"   | 0
  medium            | "Medium brush" | 1
  broad             | "Broad brush"  | 2
}

pub var ground = Ground.mountains
pub var size = BrushSize.fine

// The hex that the pointer or the keyboard is on.
pub var cursor: Cell? = none

// Where the stroke that's being painted has got to.
var stroke_end: Cell? = none

pub live is_painting = @stroke_end is not none

pub live covered: List<Cell> = if @cursor is some(cell) {
  grid.disc(cell, @size.radius)
} else {
  []
}

pub fn choose_ground(chosen: Ground) { @ground = chosen }

pub fn choose_size(chosen: BrushSize) { @size = chosen }

pub fn press(cell: Cell) {
  @cursor = cell
  @stroke_end = cell
  dab([cell])
}

pub fn move_to(cell: Cell) {
  @cursor = cell
  from = @stroke_end else return
  if from == cell { return }
  @stroke_end = cell
  dab(layout.cells_between(from, cell))
}

pub fn release() {
  @stroke_end = none
  atlas.finish()
}

// Takes back the stroke that's under way.
pub fn cancel() {
  if @stroke_end.take() is not none { atlas.abandon() }
}

pub fn leave() { @cursor = none }

fn dab(centers: [Cell]) {
  cells = centers.flat_map(center => grid.disc(center, @size.radius))
  atlas.sketch(painting => for cell in cells { painting.shape(cell, @ground) })
}
