// The world that a geography gives rise to.
import ./air { Crossing, Crossings }
import ./geography { Geography, Season }
import ./grid { Cell }
import ./landscape { Climate, Landscape }

pub type World { pub readonly land: Geography, summer: Crossings, winter: Crossings }
  // The weather follows from the land alone, so the same land always has the same weather.
  claim @summer == air.blow(@land, @land.winds.summer)
  claim @winter == air.blow(@land, @land.winds.winter)

pub fn World.of(take land: Geography) -> World {
  claim result.land == old land

  (summer, winter) = (air.blow(land, land.winds.summer), air.blow(land, land.winds.winter))
  World { land, summer, winter }
}

pub fn World.crossing(self, cell: Cell, season: Season) -> Crossing {
  claim result == air.blow(@land, @land.winds.during(season))[cell]

  match season {
    :summer => @summer[cell]
    :winter => @winter[cell]
  }
}

pub fn World.climate(self, cell: Cell) -> Climate {
  claim result.rain == @crossing(cell, :summer).dropped + @crossing(cell, :winter).dropped

  Climate { warmth: @land.warmth(cell), rain: Int(@summer[cell].dropped) + @winter[cell].dropped }
}

// The sea has no landscape, and every other cell has the one that suits its climate.
pub fn World.landscape(self, cell: Cell) -> Landscape? {
  claim never panics
  claim (result is none) == (@land.ground[cell] == :sea)
  claim every landscape: Landscape {
    (result == landscape) == (@land.ground[cell] != :sea and landscape.suits(@climate(cell)))
  }

  if @land.is_sea(cell) { none } else { @climate(cell).landscape() }
}

// Each cell's landscape, in the cells' order.
pub fn World.landscapes(self) -> List<Landscape?> {
  List.filled_by(grid.cell_count, cell => @landscape(cell))
}

pub proof fn same_land_gives_same_world(a: World, b: World, cell: Cell) {
  claim if a.land == b.land {
    a.climate(cell) == b.climate(cell) and a.landscape(cell) == b.landscape(cell)
  }
}
