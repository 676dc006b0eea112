// Small worlds for the tests of the rules.
import ./geography { Geography, Ground, Latitudes, Winds }
import ./grid { Cell }
import ./landscape { Landscape }
import ./painting { Painting }
import ./sample

pub fn at(column: Int, row: Int) -> Cell { row * grid.columns + column }

// Plains at 40 degrees, with a sea in the five western columns and a west wind all year.
pub fn west_coast() -> Geography {
  var land = Geography.all_of(:plains)
  land.latitudes = Latitudes { south: 40, north: 40 }
  land.winds = Winds { summer: :west, winter: :west }
  for column in 0..5 { fill_column(edit land, column, :sea) }
  land
}

pub fn sample_with(cell: Cell, wanted: Landscape) -> Painting {
  var painting = sample.painting()
  painting.wish(cell, wanted)
  painting
}

// A round island of plains, with a desert wished on the seven hexes in its middle.
pub fn island(winds: Winds) -> Painting {
  var painting = Painting("Island", Geography.all_of(:sea))
  painting.set_latitudes(Latitudes { south: 35, north: 45 })
  painting.set_winds(winds)
  for cell in grid.disc(at(20, 14), 8) { painting.shape(cell, :plains) }
  for cell in grid.disc(at(20, 14), 1) { painting.wish(cell, :desert) }
  painting
}

pub fn fill_column(edit land: Geography, column: Int, ground: Ground) {
  for row in 0..grid.rows { land.ground[at(column, row)] = ground }
}

pub type Radius = Int where 0 <= it <= 9

pub data Blob { center: Cell, radius: Radius, ground: Ground }

// Any map at all, in a form that's easy to generate and to shrink.
pub data Sketch { base: Ground, blobs: List<Blob>, latitudes: Latitudes, winds: Winds }

pub fn Sketch.geography(self) -> Geography {
  var land = Geography { ..Geography.all_of(@base), latitudes: @latitudes, winds: @winds }
  for blob in @blobs {
    for cell in grid.disc(blob.center, blob.radius) { land.ground[cell] = blob.ground }
  }

  land
}

pub data Longing { center: Cell, landscape: Landscape }

// A painting with a wish around each of these cells that's on land, and a town beside it.
pub fn Sketch.painting(self, longings: [Longing]) -> Painting {
  var painting = Painting("Sketch", @geography())
  for longing in longings {
    for cell in grid.disc(longing.center, 1) { painting.wish(cell, longing.landscape) }
    painting.name_town(max(longing.center - 2, 0), "Ys")
  }

  painting
}

// Any number picks one of the map's hexes of land.
pub fn dry_cell(painting: Painting, number: Int) -> Cell {
  dry = grid.cells_where(cell => not painting.land.is_sea(cell))
  dry[number % dry.size]
}

// Paints a wish around the hex of land that this number picks.
pub fn wish_on_land(edit painting: Painting, number: Int, wanted: Landscape) {
  for cell in grid.disc(dry_cell(painting, number), 1) { painting.wish(cell, wanted) }
}

pub fn all_locked(take painting: Painting) -> Painting {
  painting.lock_winds(true)
  painting.lock_latitudes(true)
  for cell in 0..grid.cell_count { painting.lock_ground(cell, true) }
  painting
}

// Its plan moves it 50° south, lowers the forest's hills, and moves it 15° north again.
pub fn polar_isles() -> Painting {
  var painting = Painting("Polar isles", Geography.all_of(:sea))
  painting.set_latitudes(Latitudes { south: 50, north: 90 })
  painting.lock_winds(true)
  for cell in [at(8, 4)] + grid.disc(at(17, 14), 1) {
    painting.shape(cell, :plains)
    painting.wish(cell, :desert)
  }

  painting.shape(at(28, 12), :hills)
  painting.wish(at(28, 12), :forest)
  painting
}
