// What the page is showing. None of this is part of the painting.
import ./atlas
import ./drawing/lens { Lens }
import ./rules/geography { Season }
import ./rules/grid { Cell }
import ./rules/wish { Wish }

pub table Note | label: Str {
  wishes       | "Wishes"
  why          | "Why here?"
  skies        | "Winds & latitudes"
}

pub var lens = Lens.landscape
pub var note = Note.wishes
pub var season = Season.summer
pub var shows_help = false

// The hex that was last asked about.
pub var asked: Cell? = none

// Wishes merge and split as they're painted, so the chosen one is known by all the cells it has
// had.
var wish_cells = Set<Cell>()

pub live wish: Wish? = atlas.wishes.first_where(it => it.cells.any(cell => @wish_cells.has(cell)))
  else atlas.wishes.first()

pub fn look_through(chosen: Lens) { @lens = chosen }

pub fn open(chosen: Note) { @note = chosen }

pub fn follow(chosen: Season) { @season = chosen }

pub fn show_help(is_shown: Bool) { @shows_help = is_shown }

pub fn ask_about(cell: Cell) {
  @asked = cell
  @note = :why
}

pub fn choose_wish(cell: Cell) {
  @wish_cells = Set.of([cell])
  hold_wish()
  @note = :wishes
}

// Keeps the wish that's shown as the chosen one, for as long as any of its cells is left.
pub fn hold_wish() {
  shown = @wish else return
  for cell in shown.cells { @wish_cells.add(cell) }
}

// What was picked on one map means nothing on the next.
pub fn forget_hexes() {
  @asked = none
  @wish_cells.clear()
}
