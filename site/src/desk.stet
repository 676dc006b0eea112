// What the page is showing. None of this is part of the painting.
import ./drawing/lens { Lens }
import ./rules/geography { Season }
import ./rules/grid { Cell }

pub table Note | label: Str {
  why          | "Why here?"
  skies        | "Winds & latitudes"
}

pub var lens = Lens.landscape
pub var note = Note.skies
pub var season = Season.summer

// The hex that was last asked about.
pub var asked: Cell? = none

// The hex whose air is traced on the map.
pub live traced: Cell? = if @note == :why { @asked } else { none }

pub fn look_through(chosen: Lens) { @lens = chosen }

pub fn open(chosen: Note) { @note = chosen }

pub fn follow(chosen: Season) { @season = chosen }

pub fn ask_about(cell: Cell) {
  @asked = cell
  @note = :why
}
