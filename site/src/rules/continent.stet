// Makes up a continent, for someone who would rather not start from an empty sea.
import extra/perlin { Noise }
import ./geography { Geography, Ground, Latitudes, Winds }
import ./grid { Cell, Hex }

// Bands of the Earth, with the winds that they tend to have.
const settings: List<(Latitudes, Winds)> = [
  (Latitudes { south: 25, north: 65 }, Winds { summer: :southwest, winter: :west }),
  (Latitudes { south: 5, north: 45 }, Winds { summer: :southwest, winter: :northeast }),
  (Latitudes { south: -15, north: 30 }, Winds { summer: :east, winter: :northeast }),
  (Latitudes { south: -60, north: -15 }, Winds { summer: :west, winter: :northwest }),
]

const land_cells = grid.cell_count * 48 / 100

// How many of the land cells are at least this high.
const heights = [(Ground.hills, 150), (:highlands, 85), (:mountains, 45), (:peaks, 12)]

pub fn invent(seed: u32) -> Geography {
  (latitudes, winds) = settings[seed % settings.size]
  var land = Geography { ..Geography.all_of(:sea), latitudes, winds }

  // Cells are ranked, and not measured, so every seed gives the same amount of each kind of ground.
  dry = grid.cells_where(_ => true).sorted_by(cell => rank(elevation(seed, cell)))[..land_cells]
  for cell in dry { land.ground[cell] = :plains }

  rugged = dry.sorted_by(cell => rank(ruggedness(seed, cell)))
  for (ground, count) in heights {
    for cell in rugged[..count] { land.ground[cell] = ground }
  }

  land
}

// A key that sorts the largest first.
fn rank(value: F64) -> Int { (value * -1e6).to_int_clamped() }

// Noise on a dome, which keeps the land away from the edges.
fn elevation(seed: u32, cell: Cell) -> F64 {
  (x, y) = position(cell)
  from_middle = (x / F64(grid.columns) - 0.5).hypot(y / F64(grid.rows) - 0.49)
  Noise { grid_spacing: 14.0, seed, octaves: 3 }.sample(x, y) - 7.0 * from_middle.powi(2)
}

// Ranges run along the lines where a second noise crosses zero, and are highest inland.
fn ruggedness(seed: u32, cell: Cell) -> F64 {
  (x, y) = position(cell)
  fault = Noise { grid_spacing: 26.0, seed: u64(seed) + 1, octaves: 2, gain: 0.3 }.sample(x, y)
  0.35 * elevation(seed, cell) - fault.abs()
}

fn position(cell: Cell) -> (F64, F64) {
  hex = Hex.of(cell)
  (F64(hex.column) + F64(hex.row % 2) / 2.0, F64(hex.row))
}

test "a seed always gives the same continent, with every kind of ground" (seed: u32) {
  land = invent(seed)
  expect land == invent(seed) and land.ground != invent(seed +% 4).ground
  expect Ground.all.map(ground => land.ground.count(it => it == ground))
    == [583, 387, 65, 40, 33, 12]
}
