// The map itself, which takes the pointer and the arrow keys.
import extra/zoomable { Zoom, Zoomable }
import ../brush
import ../desk
import ../double_press
import ../drawing/layout { Point }
import ../drawing/outline
import ../drawing/panning
import ../drawing/picture
import ../hints
import ../plans
import ../rules/grid { Cell, Compass, Hex }
import ./hint_list { Footprint }
import ./journey { Trails }
import ./layers { Layers }
import ./locks { Fences, Padlocks }
import ./margins { Margins }
import ./towns { TownMarks }
import ./wishes { WishMarks }

var zoom = Zoom.new()

pub view MapView() {
  live layers = picture.layers(hints.shown_world, desk.lens)

  // The hex whose air is traced on the map.
  live traced: Cell? = match desk.note {
    :wishes => desk.wish.map(it => it.witness(hints.shown_world))
    :why => desk.asked
    :skies => none
  }

  <Zoomable
    label="Zoom and pan"
    class="map"
    class.has-cursor={brush.cursor is not none}
    zoom={edit @zoom}
    most={panning.most_zoom}
  >
    // A tool that doesn't paint waits for a click, which leaves dragging free to pan the map.
    <div
      class="sheet"
      role="presentation"
      on.click={if not brush.tool.paints { brush.tap(cell_under(event)) }}
    >
      <svg
        class="picture"
        width={layout.width}
        viewBox="0 0 {layout.width} {layout.height}"
        aria-hidden="true"
      >
        <Layers layers={@layers}/>
      </svg>
      // What moves is in a picture of its own, so that the browser needn't redraw every tree.
      <Surface>
        <Margins land={hints.shown_world.land}/>
        <Fences/>
        <WishMarks world={hints.shown_world}/>
        <Padlocks/>
        if hints.previewed is some(hint) { <Footprint cells={hint.proposal.change.cells()}/> }
        if hints.previewed_step is some(number) and plans.offered is some(plan) {
          <Footprint cells={plan.reshaped(number)}/>
        }
        if @traced is some(cell) { <Trails key={cell} cell={cell}/> }
        <TownMarks/>
        <path class="cursor" d={outline.around_cells(brush.covered)}/>
        if brush.cursor is some(cell) {
          <path id="cursor-hex" d={layout.hexagon(cell)} fill="none"/>
        }
      </Surface>
    </div>
  </Zoomable>
}

view Surface(children: view()) {
  // Only the pointer that began a stroke may carry it on.
  var holder: Int? = none

  fn press(event: PointerEvent) {
    if event.button != 0 or event.ctrl or not brush.tool.paints { return }

    // Otherwise the frame around the map would take this for the start of a pan.
    event.stop_propagation()
    if brush.is_painting or double_press.is_second_half(event) { return }
    @holder = event.id
    brush.begin_stroke(cell_under(event))
  }

  fn lift(event: PointerEvent) {
    if not is_holder(event) { return }

    // Otherwise the next quick dab would be taken for the rest of a double click on a control.
    event.stop_propagation()
    brush.release()
  }

  fn is_holder(event: PointerEvent) -> Bool { brush.is_painting and @holder == event.id }

  <svg
    class="surface"
    viewBox="0 0 {layout.width} {layout.height}"
    role="application"
    aria-label="The map. The arrow keys move over it, and Enter uses the tool."
    tabindex="0"
    on.pointerdown={press(event)}
    on.pointermove={
      if is_holder(event) or not brush.is_painting { brush.move_to(cell_under(event)) }
    }
    on.pointerup={lift(event)}
    on.pointercancel={if is_holder(event) { brush.cancel() }}
    on.pointerleave={brush.leave()}
    on.dblclick={event.stop_propagation()}
    on.keydown={use_key(event)}
  >
    children()
  </svg>
}

fn cell_under(event: PointerEvent) -> Cell {
  scale = F64(layout.width) / event.width
  layout.cell_at(Point {
    x: (event.x * scale).to_int_clamped(0, layout.width),
    y: (event.y * scale).to_int_clamped(0, layout.height),
  })
}

const middle: Cell = Hex { column: grid.columns / 2, row: grid.rows / 2 }.nearest_cell()

fn use_key(event: KeyEvent) {
  match event.key {
    "ArrowUp" => move_cursor(:north)
    "ArrowDown" => move_cursor(:south)
    "ArrowLeft" => move_cursor(:west)
    "ArrowRight" => move_cursor(:east)
    "Enter" | " " => brush.tap(brush.cursor else middle)
    else => return
  }

  event.prevent_default()
  event.stop_propagation()
  show_cursor()
}

// In a short window, the part of the frame that it's in may have to be scrolled to as well.
fn show_cursor() {
  cell = brush.cursor else return
  @zoom = panning.to_show(cell, @zoom)
  Window.scroll_into_view("cursor-hex")
}

fn move_cursor(direction: Compass) {
  from = brush.cursor else return brush.move_to(middle)
  brush.move_to(grid.step(from, direction) else from)
}
