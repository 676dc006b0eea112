// Draws the streams that carry enough water to be rivers.
import ../rules/grid { Cell }
import ../rules/rivers { Stream }
import ../rules/world { World }
import ./layer { Layer }
import ./layout { Point }

// The least flow for each width of river.
const widths = [(2600, 7), (5000, 11), (9000, 16)]

pub fn layers(world: World) -> List<Layer> {
  big = rivers.streams(world).filter(stream => stream.flow >= widths[0].0)
  onward = Map.of(big, stream => (stream.from, stream))
  fed = Set.of(big.map(stream => stream.to))
  widths.map(((least, width)) => {
    bends = big.filter(stream => stream.flow >= least).map(stream => {
      bend(stream, onward.get(stream.to), is_source: not fed.has(stream.from))
    })

    Layer { path: bends.join(""), stroke: "#5b97b0", width }
  })
}

fn spot(cell: Cell) -> Point { layout.center(cell).wobbled(20) }

fn crossing(stream: Stream) -> Point { spot(stream.from).halfway_to(spot(stream.to)) }

// From where a stream leaves its hex, around the middle of the next, to where it leaves that one.
fn bend(stream: Stream, next: Stream?, is_source: Bool = false) -> Text {
  spring = if is_source { "{spot(stream.from).svg()}L" } else { "" }
  start = "M{spring}{crossing(stream).svg()}"
  onward = next else return start
  "{start}Q{spot(stream.to).svg()} {crossing(onward).svg()}"
}
