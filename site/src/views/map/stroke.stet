// Follows the pointer that's painting a stroke, from its press until it lifts.
import ../../atlas
import ../../brush
import ../../rules/grid { Cell }

// Only the pointer that began a stroke may carry it on.
var holder: Int? = none

pub fn press(event: PointerEvent, cell: Cell) {
  if atlas.has_stroke { return }
  @holder = event.id
  brush.begin_stroke(cell)
}

// With no stroke under way, any pointer moves the cursor.
pub fn slide(event: PointerEvent, cell: Cell) {
  if is_held_by(event) or not atlas.has_stroke { brush.move_to(cell) }
}

pub fn lift(event: PointerEvent) {
  if is_held_by(event) { atlas.end_stroke() }
}

pub fn interrupt(event: PointerEvent) {
  if is_held_by(event) { atlas.drop_stroke() }
}

pub fn is_held_by(event: PointerEvent) -> Bool { atlas.has_stroke and @holder == event.id }
