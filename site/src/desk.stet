// What the page is showing. None of this is part of the painting.
import ./atlas
import ./drawing/lens { Lens }
import ./rules/choice { Choice }
import ./rules/geography { Season }
import ./rules/grid { Cell }
import ./rules/wish { Wish }

pub table Note | label: Str {
  wishes       | "Wishes"
  why          | "Why here?"
  skies        | "Winds & latitudes"
}

pub var lens = Lens.landscape
pub var note = Note.wishes
pub var season = Season.summer
pub var shows_help = false

// The hex that was last asked about.
pub var asked: Cell? = none

pub var choice = Choice()

pub live wish: Wish? = if @choice.cell_in(atlas.painting) is some(cell) {
  wish_at(cell)
} else {
  atlas.wishes.first()
}

fn wish_at(cell: Cell) -> Wish? { atlas.wishes.first_where(it => it.cells.has(cell)) }

pub fn look_through(chosen: Lens) { @lens = chosen }

pub fn open(chosen: Note) { @note = chosen }

pub fn follow(chosen: Season) { @season = chosen }

pub fn show_help(is_shown: Bool) { @shows_help = is_shown }

pub fn ask_about(cell: Cell) {
  @asked = cell
  @note = :why
}

pub fn choose_wish(cell: Cell) {
  if wish_at(cell) is some(chosen) { @choice.switch_to(chosen) }
  @note = :wishes
}

// Keeps the wish that's shown as the chosen one, for as long as any of its cells is left.
pub fn hold_wish() {
  if @wish is some(shown) { @choice.include(shown) }
}

pub fn go_back_to(earlier: Choice) { @choice = earlier }

// What was picked on one map means nothing on the next.
pub fn forget_hexes() {
  @asked = none
  @choice = Choice()
}
