// The top layer of the map. It shows the cursor, and hands each event to the stroke, the pinch or
// the keys.
import ../../brush
import ../../double_press
import ../../drawing/layout { Point }
import ../../drawing/outline
import ../../rules/grid { Cell }
import ./keys
import ./pinch
import ./stroke

pub view Surface(children: view()) {
  <svg
    class="surface"
    viewBox="0 0 {layout.width} {layout.height}"
    role="application"
    aria-label="The map. The arrow keys move over it, and Enter uses the tool."
    tabindex="0"
    on.pointerdown={press(event)}
    on.pointermove={slide(event)}
    on.pointerup={lift(event)}
    on.pointercancel={interrupt(event)}
    on.pointerleave={brush.leave()}
    on.dblclick={event.stop_propagation()}
    on.keydown={keys.press(event)}
  >
    children()
    <path class="cursor" d={outline.around_cells(brush.covered)}/>
    if brush.cursor is some(cell) {
      <path id="cursor-hex" d={layout.hexagon(cell)} fill="none"/>
    }
  </svg>
}

fn press(event: PointerEvent) {
  if event.button != 0 or event.ctrl or not brush.tool.paints { return }

  // Otherwise the frame would take this for the start of a pan.
  event.stop_propagation()
  pinch.press(event)
  if pinch.is_under_way or double_press.is_second_half(event) { return }
  stroke.press(event, cell_under(event))
}

fn slide(event: PointerEvent) {
  pinch.slide(event)
  if not pinch.is_under_way { stroke.slide(event, cell_under(event)) }
}

fn lift(event: PointerEvent) {
  if pinch.is_held_by(event) or stroke.is_held_by(event) { double_press.overlook(event) }
  pinch.lift(event)
  stroke.lift(event)
}

fn interrupt(event: PointerEvent) {
  pinch.lift(event)
  stroke.interrupt(event)
}

pub fn cell_under(event: PointerEvent) -> Cell {
  scale = F64(layout.width) / event.width
  layout.cell_at(Point {
    x: (event.x * scale).to_int_clamped(0, layout.width),
    y: (event.y * scale).to_int_clamped(0, layout.height),
  })
}
