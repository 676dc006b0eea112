// What the page is showing. None of this is part of the painting.
import ./atlas
import ./drawing/lens { Lens }
import ./rules/geography { Season }
import ./rules/grid { Cell }

pub table Note | label: Str {
  wishes       | "Wishes"
  why          | "Why here?"
  skies        | "Winds & latitudes"
}

pub var lens = Lens.landscape
pub var note = Note.wishes
pub var season = Season.summer
pub var shows_help = false

// The hex that was last asked about.
pub var asked: Cell? = none

pub fn look_through(chosen: Lens) { @lens = chosen }

pub fn open(chosen: Note) { @note = chosen }

pub fn follow(chosen: Season) { @season = chosen }

pub fn show_help(is_shown: Bool) { @shows_help = is_shown }

pub fn ask_about(cell: Cell) {
  @asked = cell
  @note = :why
}

pub fn choose_wish(cell: Cell) {
  atlas.choose_wish(cell)
  @note = :wishes
}

// What was picked on one map means nothing on the next.
pub fn forget_hexes() {
  @asked = none
  atlas.forget_choice()
}
