import ../rules/fixtures { at }
import ../rules/geography { Geography, Ground }

// The cells at the feet of the symbols that are drawn in this color.
fn cells_marked(all: [Layer], fill: Literal) -> List<Cell> {
  all.filter(layer => layer.fill == fill).flat_map(layer => {
    layer.path.split('M').list()[1..].map(symbol => {
      (x, y) = symbol.cut('m').0.cut(' ')
      layout.cell_at(Point { x: x.to_int() else panic("no x"), y: y?.to_int() else panic("no y") })
    })
  })
}

test "trees stand on wooded plains, and snow lies on peaks" {
  var land = Geography.all_of(:sea)
  for (column, ground) in [(5, Ground.plains), (15, :hills), (25, :mountains), (35, :peaks)] {
    land.ground[at(column, 10)] = ground
  }

  drawn = layers(World.of(land), :landscape)
  expect cells_marked(drawn, "#7ea457") == [at(5, 10), at(5, 10), at(5, 10)]
  expect cells_marked(drawn, "#ffffff") == [at(35, 10)]
  expect cells_marked(drawn, "#e4d6b8") == [at(25, 10), at(35, 10)]
}
