// Draws a world as a storybook map.
import ../rules/grid { Cell, Hex }
import ../rules/landscape { Landscape }
import ../rules/world { World }
import ./colors
import ./layer { Layer, ink, no_paint }
import ./layout { Point }
import ./lens { Lens }
import ./outline
import ./symbols
import ./waterways

pub fn layers(world: World, lens: Lens) -> List<Layer> {
  landscapes = world.landscapes()
  coast = outline.around(landscapes.map(it => it.map(_ => true)), true)

  lines = [
    Layer { path: hex_lines, stroke: "#4a3b2a14", width: 3 },
    Layer { path: coast, stroke: ink, width: 7 },
  ]

  if lens == :landscape {
    growth = plants(world) + waterways.layers(world)
    sea(coast) + landscape_washes(landscapes) + growth + lines + high_ground(world, lens)
  } else {
    sea(coast) + band_washes(world, lens) + lines + high_ground(world, lens)
  }
}

fn landscape_washes(landscapes: [Landscape?]) -> List<Layer> {
  Landscape.all.map(landscape => {
    Layer { path: outline.around(landscapes, landscape), fill: colors.of_landscape(landscape) }
  })
}

fn band_washes(world: World, lens: Lens) -> List<Layer> {
  bands = lens.bands()
  cell_bands = List.filled_by(grid.cell_count, cell => {
    if world.land.is_sea(cell) { none } else { lens.band_of(world.climate(cell)) }
  })

  List.filled_by(bands.size, at => {
    Layer { path: outline.around(cell_bands, at), fill: bands[at].color }
  })
}

// Wide strokes along the coast, each a little narrower than the last, leave rings of ripples.
fn sea(coast: Str) -> List<Layer> {
  [
    Layer { path: layout.frame, fill: colors.sea },
    Layer { path: coast, stroke: "#a9cbcb", width: 170 },
    Layer { path: coast, stroke: "#92b7bb", width: 96 },
    Layer { path: coast, stroke: "#b5d3d0", width: 88 },
    Layer { path: coast, stroke: "#86acb1", width: 46 },
    Layer { path: coast, fill: colors.sand, stroke: "#c6ded6", width: 38 },
  ]
}

// Each hex draws three of its sides, and its neighbors draw the rest.
const hex_lines: Text = List
  .filled_by(grid.cell_count, cell => { "M{layout.corner(Hex.of(cell), 0).svg()}l50 29v58l-50 29" })
  .join("")

fn plants(world: World) -> List<Layer> {
  var feet = Map<Landscape, List<Point>>()
  for cell in grid.cells_where(cell => world.land.ground[cell] == :plains) {
    landscape = world.landscape(cell) else continue
    middle = layout.center(cell)
    for (right, down) in symbols.plant_offsets(landscape) {
      foot = Point { x: middle.x + right, y: middle.y + down }
      feet.get_or_insert(landscape, []).push(foot.wobbled(8))
    }
  }

  Landscape.all.flat_map(landscape => {
    symbols.of_landscape(landscape).map(part => symbols.placed(part, feet.get(landscape) else []))
  })
}

// These go from north to south, so that a nearer mountain hides the one behind it.
fn high_ground(world: World, lens: Lens) -> List<Layer> {
  var all = List<Layer>()
  for cell in 0..grid.cell_count {
    cover = colors.of_landscape(world.landscape(cell) else continue)
    middle = layout.center(cell)
    foot = Point { x: middle.x, y: middle.y + 28 }.wobbled(9)
    for part in symbols.of_ground(world.land.ground[cell], cover) {
      // The other lenses keep just the outlines, which leave their colors in view.
      if lens == :landscape or part.fill == no_paint { all.push(symbols.placed(part, [foot])) }
    }
  }

  all
}
