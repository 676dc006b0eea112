// The first half of a double click or tap may close a dialog or scroll the page, and so put the map
// under the second. Stet drops that half's click, but a stroke would have begun on its press.

const longest_ms = 500.0
const farthest_pixels = 24.0

data Release { x: F64, y: F64, ms: F64 }

// The last one that wasn't overlooked. Clicks won't do, since the page doesn't hear the one that
// closes a dialog.
var last_release: Release? = none

pub fn note_release(event: PointerEvent) {
  @last_release = Release { x: event.client_x, y: event.client_y, ms: event.time_stamp }
}

// Keeps the page from noting a release that ends a stroke or a pinch. Otherwise the next quick dab
// would be taken for the rest of a double click on a control.
pub fn overlook(release: PointerEvent) { release.stop_propagation() }

pub fn is_second_half(press: PointerEvent) -> Bool {
  first = @last_release else return false
  press.time_stamp - first.ms <= longest_ms
    and (press.client_x - first.x).hypot(press.client_y - first.y) <= farthest_pixels
}
