// Where the rain runs off to. Rivers are for the picture, and have no effect on the climate.
import ./grid { Cell }
import ./world { World }

// The water that runs from one land cell to the next on its way to the sea, in millimeters.
pub data Stream { from: Cell, to: Cell, flow: Int }

// The ground soaks up this much of a year's rain.
const soaked_up = 350

// A stream for each land cell that has a way downhill to the sea. A closed basin has none.
pub fn streams(world: World) -> List<Stream> {
  var streams = courses(world), flows = List.filled(grid.cell_count, 0)

  // Going backward, a stream comes after all those that feed it.
  for edit stream in reverse streams {
    stream.flow = flows[stream.from] + max(world.climate(stream.from).rain - soaked_up, 0)
    flows[stream.to] += stream.flow
  }

  streams
}

// Works uphill from the sea, always by the easiest way that's left.
fn courses(world: World) -> List<Stream> {
  ground = world.land.ground
  var streams = List<Stream>(), is_drained = ground.map(it => it == :sea)
  var frontier = Heap<(Int, Cell)>()
  for cell in grid.cells_where(cell => is_drained[cell]) {
    frontier.push((0, cell), (a, b) => a < b)
  }

  while frontier.pop((a, b) => a < b) is some((effort, to)) {
    for from in grid.neighbors(to) {
      if is_drained[from] or ground[from].meters < ground[to].meters { continue }
      is_drained[from] = true
      streams.push(Stream { from, to, flow: 0 })
      frontier.push((effort + roughness(from) + ground[from].meters / 20, from), (a, b) => a < b)
    }
  }

  streams
}

// Uneven going makes rivers wind and join, where they'd otherwise run side by side.
fn roughness(cell: Cell) -> Int { (cell * cell * 31 + cell * 17) % 97 % 11 * 12 }
