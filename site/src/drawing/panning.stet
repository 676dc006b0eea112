// Pans a zoomed map to a hex.
import extra/zoomable { Zoom }
import ../rules/grid { Cell }
import ./layout

pub const most_zoom = 4.0

// The cursor's outline strays a little beyond its hex, so a pan leaves it this share of the map.
const margin = 0.006

// The zoom that has all of this hex in the frame, which is the same one if it's there already.
pub fn to_show(cell: Cell, zoom: Zoom) -> Zoom {
  claim result.scale == zoom.scale
  claim if zoom.scale <= most_zoom { shows(result, cell, 0.00001) }
  claim if shows(zoom, cell, -0.00001) { result.x == zoom.x and result.y == zoom.y }

  (center, reach) = (layout.center(cell), 0.5 / zoom.scale)
  (across, down) = (layout.hex_width / 2, layout.hex_radius)
  Zoom.new(
    scale: zoom.scale,
    x: middle_for(span(center.x, across, layout.width), zoom.x, reach),
    y: middle_for(span(center.y, down, layout.height), zoom.y, reach),
  )
}

// Whether the hex is in the frame, or outside it by no more than this share of the map.
spec fn shows(zoom: Zoom, cell: Cell, slack: F64) -> Bool {
  (center, reach) = (layout.center(cell), 0.5 / zoom.scale)
  (width, height) = (F64(layout.width), F64(layout.height))
  zoom.x - reach <= F64(center.x - 50) / width + slack
    and F64(center.x + 50) / width <= zoom.x + reach + slack
    and zoom.y - reach <= F64(center.y - 58) / height + slack
    and F64(center.y + 58) / height <= zoom.y + reach + slack
}

// Where a hex begins and ends along one side of the map, as shares of that side.
data Span { from: F64, to: F64 }

fn span(center: Int, radius: Int, length: Int) -> Span {
  Span { from: F64(center - radius) / F64(length), to: F64(center + radius) / F64(length) }
}

// Where the middle of a frame has to be, if it shows `reach` to each side.
fn middle_for(hex: Span, middle: F64, reach: F64) -> F64 {
  if hex.from < middle - reach { return max(hex.from - margin, 0.0) + reach }
  if hex.to > middle + reach { return min(hex.to + margin, 1.0) - reach }
  middle
}
