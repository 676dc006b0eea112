// The map itself, which takes the pointer and the arrow keys.
import page as screen
import extra/gestures
import extra/zoomable { Zoom, Zoomable }
import extra/zoomable/zoom as zooming { Extent }
import ../atlas
import ../brush
import ../desk
import ../double_press
import ../drawing/layout { Point }
import ../drawing/outline
import ../drawing/panning
import ../drawing/picture
import ../preview
import ../rules/grid { Cell, Compass, Hex }
import ./journey { Trails }
import ./layers { Layers }
import ./locks { Fences, Padlocks }
import ./margins { Margins }
import ./previewing { Footprint }
import ./towns { TownMarks }
import ./wishes { WishMarks }

var zoom = Zoom.new()

// From when a second finger lands with a brush in hand, until every finger has lifted.
var is_pinching = false

pub view MapView() {
  live layers = picture.layers(preview.shown_world, desk.lens)

  // The hex whose air is traced on the map.
  live traced: Cell? = match desk.note {
    :wishes => atlas.chosen_wish.map(it => it.witness(preview.shown_world))
    :why => desk.asked
    :skies => none
  }

  <Zoomable
    label="Zoom and pan"
    class="map"
    class.has-cursor={brush.cursor is not none}
    class.is-pinched={@is_pinching}
    zoom={edit @zoom}
    most={panning.most_zoom}
  >
    // A tool that doesn't paint waits for a click, which leaves dragging free to pan the map.
    <div
      class="sheet"
      role="presentation"
      on.click={if not brush.tool.paints { brush.tap(cell_under(event)) }}
    >
      <svg
        class="picture"
        width={layout.width}
        viewBox="0 0 {layout.width} {layout.height}"
        aria-hidden="true"
      >
        <Layers layers={@layers}/>
      </svg>
      // What moves is in a picture of its own, so that the browser needn't redraw every tree.
      <Surface>
        <Margins land={preview.shown_world.land}/>
        <Fences/>
        <WishMarks world={preview.shown_world}/>
        <Padlocks/>
        if preview.current is some(shown) { <Footprint shown={shown}/> }
        if @traced is some(cell) { <Trails key={cell} cell={cell}/> }
        <TownMarks/>
        <path class="cursor" d={outline.around_cells(brush.covered)}/>
        if brush.cursor is some(cell) {
          <path id="cursor-hex" d={layout.hexagon(cell)} fill="none"/>
        }
      </Surface>
    </div>
  </Zoomable>
}

view Surface(children: view()) {
  // Only the pointer that began a stroke may carry it on.
  var holder: Int? = none

  // The frame around the map never hears of a brush's fingers, so their pinch is followed here.
  var fingers = gestures.Pointers.new()

  fn press(event: PointerEvent) {
    if event.button != 0 or event.ctrl or not brush.tool.paints { return }

    // Otherwise the frame would take this for the start of a pan.
    event.stop_propagation()
    if event.touch { @fingers.press(in_frame(event)) }
    if @fingers.count() > 1 {
      @is_pinching = true
      atlas.drop_stroke()
    }

    if @is_pinching or atlas.has_stroke or double_press.is_second_half(event) { return }
    @holder = event.id
    brush.begin_stroke(cell_under(event))
  }

  fn slide(event: PointerEvent) {
    motion = if event.touch { @fingers.move(in_frame(event)) } else { none }
    if @is_pinching {
      if motion is some(pinch) { follow(pinch) }
    } else if is_holder(event) or not atlas.has_stroke {
      brush.move_to(cell_under(event))
    }
  }

  fn lift(event: PointerEvent) {
    was_pinching = forget_finger(event)

    // Otherwise the next quick dab would be taken for the rest of a double click on a control.
    if was_pinching or is_holder(event) { event.stop_propagation() }
    if is_holder(event) { atlas.end_stroke() }
  }

  fn interrupt(event: PointerEvent) {
    _ = forget_finger(event)
    if is_holder(event) { atlas.drop_stroke() }
  }

  // Returns whether it was one of a pinch's.
  fn forget_finger(event: PointerEvent) -> Bool {
    had = @fingers.count()
    @fingers.cancel(event)
    was_pinching = @is_pinching and @fingers.count() < had
    if @fingers.count() == 0 { @is_pinching = false }
    was_pinching
  }

  fn is_holder(event: PointerEvent) -> Bool { atlas.has_stroke and @holder == event.id }

  <svg
    class="surface"
    viewBox="0 0 {layout.width} {layout.height}"
    role="application"
    aria-label="The map. The arrow keys move over it, and Enter uses the tool."
    tabindex="0"
    on.pointerdown={press(event)}
    on.pointermove={slide(event)}
    on.pointerup={lift(event)}
    on.pointercancel={interrupt(event)}
    on.pointerleave={brush.leave()}
    on.dblclick={event.stop_propagation()}
    on.keydown={use_key(event)}
  >
    children()
  </svg>
}

fn frame_rect() -> screen.Rect {
  screen.rect(".map .zoomable-frame") else panic("the map is always drawn")
}

// An event's position is on the map, which moves under the fingers. The frame stays still.
fn in_frame(event: PointerEvent) -> PointerEvent {
  around = frame_rect()
  PointerEvent { ..event, x: event.client_x - around.x, y: event.client_y - around.y }
}

// With no zoom, the map just fills its frame.
fn follow(pinch: gestures.Motion) {
  around = frame_rect()
  (across, down) = (Extent(around.width, around.width), Extent(around.height, around.height))
  @zoom.follow(pinch, across, down, panning.most_zoom)
}

fn cell_under(event: PointerEvent) -> Cell {
  scale = F64(layout.width) / event.width
  layout.cell_at(Point {
    x: (event.x * scale).to_int_clamped(0, layout.width),
    y: (event.y * scale).to_int_clamped(0, layout.height),
  })
}

const middle: Cell = Hex { column: grid.columns / 2, row: grid.rows / 2 }.nearest_cell()

fn use_key(event: KeyEvent) {
  match event.key {
    "ArrowUp" => move_cursor(:north)
    "ArrowDown" => move_cursor(:south)
    "ArrowLeft" => move_cursor(:west)
    "ArrowRight" => move_cursor(:east)
    "Enter" | " " => brush.tap(brush.cursor else middle)
    else => return
  }

  event.prevent_default()
  event.stop_propagation()
  show_cursor()
}

// In a short window, the part of the frame that it's in may have to be scrolled to as well.
fn show_cursor() {
  cell = brush.cursor else return
  @zoom = panning.to_show(cell, @zoom)
  Window.scroll_into_view("cursor-hex")
}

fn move_cursor(direction: Compass) {
  from = brush.cursor else return brush.move_to(middle)
  brush.move_to(grid.step(from, direction) else from)
}
