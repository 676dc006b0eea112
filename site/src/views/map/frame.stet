// The frame around the map, in which it's zoomed and panned.
import page as screen
import extra/gestures
import extra/zoomable { Zoom, Zoomable }
import extra/zoomable/zoom as zooming { Extent }
import ../../brush
import ../../drawing/panning
import ../../rules/grid { Cell }

var zoom = Zoom.new()

pub view Frame(is_pinched: Bool, children: view()) {
  <Zoomable
    label="Zoom and pan"
    class="map"
    class.has-cursor={brush.cursor is not none}
    class.is-pinched={is_pinched}
    zoom={edit @zoom}
    most={panning.most_zoom}
  >
    children()
  </Zoomable>
}

fn rect() -> screen.Rect {
  screen.rect(".map .zoomable-frame") else panic("the map is always drawn")
}

// An event's position is on the map, which moves under the fingers. The frame stays still.
pub fn relative(event: PointerEvent) -> PointerEvent {
  around = rect()
  PointerEvent { ..event, x: event.client_x - around.x, y: event.client_y - around.y }
}

// With no zoom, the map just fills its frame.
pub fn follow(motion: gestures.Motion) {
  around = rect()
  (across, down) = (Extent(around.width, around.width), Extent(around.height, around.height))
  @zoom.follow(motion, across, down, panning.most_zoom)
}

pub fn pan_to(cell: Cell) { @zoom = panning.to_show(cell, @zoom) }
