// Draws a journey from the side: the ground, the water that the air carries over it, and the rain.
import ../rules/journey { Journey, Stop }
import ./layout { Point }

pub const width = 1000
pub const height = 270
pub const sea_level = 235

// Only this much of the sea before the first land is shown, since nothing happens there.
const sea_shown = 3
const meters_per_unit = 28
const water_per_unit = 330
const water_per_streak = 90

// Where the air flows, above its altitude.
const clearance = 52

pub data Section { ground: Text, cloud: Text, rain: Text, end: Point }

pub fn of_journey(journey: Journey) -> Section {
  first_land = journey.stops.find_where(stop => stop.ground != :sea) else journey.stops.size
  stops = journey.stops[max(first_land - sea_shown, 0)..]
  pitch = width / stops.size
  xs = List.filled_by(stops.size, at => (2 * at + 1) * width / (2 * stops.size))
  along = List.filled_by(stops.size, at => (xs[at], stops[at]))

  ground = along.map(((x, stop)) => Point { x, y: ground_level(stop) })
  top = along.map(((x, stop)) => Point { x, y: cloud_base(stop) - thickness(stop) })
  base = along.map(((x, stop)) => Point { x, y: cloud_base(stop) })
  Section {
    ground: "M0 {height}L{through(to_edges(ground))}V{height}Z",
    cloud: "M{rounded(to_edges(top))}L{rounded(to_edges(base).reversed())}Z",
    rain: along.map(((x, stop)) => streaks(x, pitch, stop)).join(""),
    end: ground[ground.size - 1],
  }
}

fn ground_level(stop: Stop) -> Int {
  if stop.ground == :sea {
    sea_level + 22
  } else {
    sea_level - 5 - stop.ground.meters / meters_per_unit
  }
}

fn cloud_base(stop: Stop) -> Int { sea_level - clearance - stop.air.altitude / meters_per_unit }

fn thickness(stop: Stop) -> Int { stop.air.left_with() / water_per_unit }

// The more rain, the more streaks, as far as there's room for them.
fn streaks(x: Int, pitch: Int, stop: Stop) -> Text {
  count = min(stop.air.dropped / water_per_streak, pitch / 6)
  (top, bottom) = (cloud_base(stop) + 6, min(ground_level(stop), sea_level))
  List
    .filled_by(count, at => {
      "M{x - pitch / 2 + (2 * at + 1) * pitch / (2 * count)} {top + at % 2 * 7}V{bottom}"
    })
    .join("")
}

fn to_edges(points: [Point]) -> List<Point> {
  [Point { x: 0, y: points[0].y }] + points + [Point { x: width, y: points[points.size - 1].y }]
}

fn through(points: [Point]) -> Text { points.map(point => point.svg()).join("L") }

// A line from the first point to the last, which bends at each of the others. It leaves out the
// path's first command.
pub fn rounded(points: [Point]) -> Text {
  var path = points[0].svg()
  for at in 1..points.size - 1 {
    path.add("Q{points[at].svg()} {points[at].halfway_to(points[at + 1]).svg()}")
  }

  path + "L{points[points.size - 1].svg()}"
}
