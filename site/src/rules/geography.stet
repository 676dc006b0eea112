// All that the climate depends on: the lie of the land, its latitudes and its winds.
import json { Json }
import ./grid { Cell, Compass, cell_count }

pub table Ground | label: Str  | meters: Int {
  sea            | "Sea"       | 0
  plains         | "Plains"    | 100
  hills          | "Hills"     | 500
  highlands      | "Highlands" | 1100
  mountains      | "Mountains" | 2200
  peaks          | "Peaks"     | 3600
}

pub Ground is Json

pub table Season | label: Str {
  summer         | "Summer"
  winter         | "Winter"
}

// In degrees, with the south below zero.
pub type Latitude = Int where -90 <= it <= 90

// The latitudes of the map's bottom and top rows.
pub data Latitudes { south: Latitude, north: Latitude } where south <= north

pub Latitudes is Json

// A wind is named for where it comes from.
pub data Winds { summer: Compass, winter: Compass }

pub Winds is Json

pub fn Winds.during(self, season: Season) -> Compass {
  match season {
    :summer => @summer
    :winter => @winter
  }
}

pub fn Winds.turned(self, season: Season, from: Compass) -> Winds {
  match season {
    :summer => Winds { ..self, summer: from }
    :winter => Winds { ..self, winter: from }
  }
}

pub type Terrain = List<Ground> where it.size == cell_count

pub data Geography { ground: Terrain, latitudes: Latitudes, winds: Winds }

pub Geography is Json

pub fn Geography.all_of(ground: Ground) -> Geography {
  Geography {
    ground: List.filled(cell_count, ground),
    latitudes: Latitudes { south: 25, north: 55 },
    winds: Winds { summer: :southwest, winter: :west },
  }
}

pub fn Geography.is_sea(self, cell: Cell) -> Bool { @ground[cell] == :sea }

// The model counts in whole numbers, so that no browser can round it differently.
pub type TenthsOfLatitude = Int where -900 <= it <= 900

// In tenths of a degree Celsius.
pub type Warmth = Int where -600 <= it <= 300

pub fn Latitudes.at(self, cell: Cell) -> TenthsOfLatitude {
  row = cell / grid.columns
  @north * 10 - (@north - @south) * 10 * row / (grid.rows - 1)
}

// The year's mean. It's 27°C by the sea at the equator, and falls toward the poles and by 5°C for
// each kilometer of height.
pub fn Geography.air_warmth(self, cell: Cell) -> Warmth {
  latitude = @latitudes.at(cell)
  270 - latitude * latitude / 1450 - @ground[cell].meters / 20
}

// Lines of equal warmth wander on the Earth, and a map looks wrong if they're ruled straight. So
// the ground in each column is warmer or cooler than its air by this many tenths of a degree.
const wander = [
  0, 4, 8, 11, 12, 10, 5, -1, -7, -11, -12, -10, -6, -3, -2, -4, -7, -9, -8, -4,
  2, 8, 12, 12, 9, 4, 0, -2, -1, 3, 6, 6, 2, -4, -9, -12, -11, -7, -3, 0,
]

pub fn Geography.warmth(self, cell: Cell) -> Warmth {
  @air_warmth(cell) + wander[cell % grid.columns]
}
