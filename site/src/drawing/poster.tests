import test_tabs { css, open_tab, wait }
import ../page { download, open_with, saved }
import ../rules/fixtures { at }
import ../rules/geography { Geography }
import ../rules/grid { Cell }
import ../rules/landscape { Landscape }
import ../rules/sample
import ./colors
import ./png { Image }

with test_tabs

fn color_on_map(image: Image, x: Int, y: Int) -> Text {
  image.color_at(border + x, border + title_height + y)
}

// The open sea, and the ripples along a coast.
const waters: List<Text> = ["#9fc3c6", "#a9cbcb", "#92b7bb", "#b5d3d0", "#86acb1", "#c6ded6"]

// Which of these colors, or else "water", the middle of a hex has most of. A coast may cut across
// it, and symbols and names hide some.
fn wash_of(image: Image, cell: Cell, palette: [Text]) -> Text? {
  var counts = Map<Text, Int>()
  middle = layout.center(cell)
  for x in middle.x - 30..=middle.x + 30 by 4 {
    for y in middle.y - 30..=middle.y + 30 by 4 {
      color = color_on_map(image, x, y)
      if waters.has(color) { counts.get_or_insert("water", 0) += 1 }
      if palette.has(color) { counts.get_or_insert(color, 0) += 1 }
    }
  }

  counts.keys().max_by(color => counts[color])
}

fn cells_with_dots(image: Image) -> List<Cell> {
  grid.cells_where(
    cell => color_on_map(image, layout.center(cell).x, layout.center(cell).y) == "#a8321f"
  )
}

// How many of the pixels along a line through this point are in the lettering's color.
fn lettering_around(image: Image, x: Int, y: Int, reach: Int) -> Int {
  List.filled_by(2 * reach, at => image.color_at(x - reach + at, y)).count(it => it == "#2f2418")
}

const rock = "#e4d6b8"

test "the saved picture shows her own map hex for hex, and not one that's being previewed" {
  set_time_limit(3m)
  tab = open_tab("/")
  wait(1s)
  tab.click("Apply: Raise a ridge of mountains to the southwest")
  tab.click(css(".wishes button", showing: "Forest"))
  wait(1s)
  tab.click("Preview: Let the sea in to the south")
  image = png.decode(download(tab, "Picture of the map").body)
  expect tab.is_visible("Keep it")

  painting = saved(tab)
  world = World.of(painting.land)
  palette = Landscape.all.map(it => "{colors.of_landscape(it)}")
  wrong = grid.cells_where(cell => {
    wash = world.landscape(cell).map(it => "{colors.of_landscape(it)}") else "water"
    if painting.land.ground[cell] is :mountains | :peaks {
      wash_of(image, cell, palette + [rock]) != rock
    } else {
      wash_of(image, cell, palette) != wash
    }
  })

  expect wrong == []
  expect cells_with_dots(image) == painting.towns.keys().sorted()

  // The title and each name are written, though the test can't read them.
  expect lettering_around(image, image.width / 2, title_height - 30, 600) > 100
  for cell, name in painting.towns {
    label = layout.town_label(cell, name)
    expect lettering_around(image, border + label.x, border + title_height + label.y - 15, 120) > 20
  }
}

test "the saved picture is colored by rain or warmth when the map is" {
  set_time_limit(3m)
  world = World.of(sample.painting().land)
  for lens in [Lens.rain, :warmth] {
    tab = open_tab("/", browser: lens.name)
    tab.click(lens.label)
    image = png.decode(download(tab, "Picture of the map").body)
    bands = lens.bands()
    wrong = grid.cells_where(cell => {
      climate = world.climate(cell)
      figure = if lens == :rain { Int(climate.rain) } else { Int(climate.warmth) }
      band = bands.filter(it => it.least <= figure).max_by(it => it.least)
        else panic("every figure has a band")
      wash = if world.land.is_sea(cell) { "water" } else { "{band.color}" }
      wash_of(image, cell, bands.map(it => "{it.color}")) != wash
    })

    expect wrong == []
  }
}

test "no name runs off the saved picture" {
  set_time_limit(3m)
  var painting = Painting("", Geography.all_of(:plains))
  for number, name in ["Ys", "Wyndham Moor", "WESTMARK", "W".repeat(30)] {
    for column in [0, grid.columns - 1] { painting.name_town(at(column, 4 + 5 * number), name) }
  }

  image = png.decode(download(open_with(painting), "Picture of the map").body)
  for x in [0, layout.width - 1] {
    expect every y in 0..layout.height { color_on_map(image, x, y) != "#2f2418" }
  }

  for cell, _ in painting.towns {
    town = layout.center(cell)
    expect lettering_around(image, border + town.x, border + title_height + town.y - 59, 50) > 10
  }
}
