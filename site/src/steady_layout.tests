// Where the panel is beside the map, no preview moves its buttons.
import test_tabs { BrowserTab, css, wait }
import ./page { ask_for_plan, open_sample, open_with }
import ./rules/fixtures { at, west_coast }
import ./rules/geography { Latitudes }
import ./rules/grid
import ./rules/landscape { Landscape }
import ./rules/painting { Painting }

with test_tabs

const ridge = "Raise a ridge of mountains to the southwest"

test "Preview stays under the pointer, so a second press in the same place ends the preview" {
  tab = open_sample()
  tab.resize(1440, 900)
  place = tab.bounding_box("Preview: {ridge}")
  tab.click("Preview: {ridge}")
  wait(2s)
  expect tab.bounding_box("Preview: {ridge}") == place and tab.is_visible("Keep it")
  tab.pointer_down()
  tab.pointer_up()
  expect tab.bounding_box("Preview: {ridge}") == place and not tab.is_visible("Keep it")
}

// Goes from each preview to the next, and then ends the last. No card's or plan's buttons may move.
fn expect_steady_previews(tab: BrowserTab, left_out: Int? = none) {
  (titles, buttons) = (tab.texts(css(".hints h3")), css(".hints li button, .planning button"))
  expect not titles.is_empty()
  var labels = titles.map(title => "Preview: {title}")
  for number, title in tab.texts(css(".planning h3")) {
    if left_out != number + 1 { labels.push("Preview step {number + 1}: {title}") }
  }

  for label in labels + [labels[labels.size - 1]] {
    tab.hover(label)  // This may scroll the panel.
    places = tab.bounding_boxes(buttons)
    tab.click(label)
    wait(1s)
    expect tab.bounding_boxes(buttons) == places
  }

  expect not tab.is_visible("Keep it")
}

test "beside the map, no preview moves the buttons, whether or not the panel scrolls" {
  set_time_limit(3m)
  (width, height) = each((896, 600), (1280, 1400), (1920, 900))
  tab = open_sample()
  tab.resize(width, height)
  for wished in ["Desert", "Forest"] {
    tab.click(css(".wishes button", showing: wished))
    for season in ["summer", "winter"] {
      tab.click(css(".summary.{season}"))
      wait(1s)
      expect_steady_previews(tab)
    }
  }
}

test "nor does a preview of a plan's step" {
  set_time_limit(3m)
  tab = open_sample()
  ask_for_plan(tab)
  expect tab.count(css(".planning h3")) == 3
  for (width, height) in [(896, 600), (1280, 1400)] {
    tab.resize(width, height)
    for wished in ["Desert", "Forest"] {
      tab.click(css(".wishes button", showing: wished))
      wait(1s)
      expect_steady_previews(tab)
    }
  }
}

test "nor does one that skips a step" {
  set_time_limit(3m)
  tab = open_sample()
  ask_for_plan(tab)
  tab.resize(896, 1400)
  tab.click("Leave out step 2: Raise the ground here to hills")
  tab.click(css(".wishes button", showing: "Forest"))
  wait(1s)
  expect_steady_previews(tab, left_out: 2)
}

test "nor does a longer count or a shorter verdict, at any width" {
  set_time_limit(3m)

  // The wish's name is about a line long. A hint grants all of the desert, and the verdict on the
  // jungle is long, since it's both too cold and too dry.
  wanted = each(Landscape.desert, :jungle)
  var painting = Painting("", west_coast())
  painting.set_latitudes(Latitudes { south: 50, north: 50 })
  painting.name_town(at(7, 10), "Ambrath-by-the-Sea")
  for cell in grid.disc(at(11, 10), 2) { painting.wish(cell, wanted) }
  tab = open_with(painting)
  for width in 1160..=1560 by 80 {
    tab.resize(width, 1400)
    wait(1s)
    expect_steady_previews(tab)
  }
}

// A browser scrolls to hold still whatever is at the top of a box, and this link moves.
test "nor does the logbook's link, when the rest of the story is scrolled away" {
  tab = open_sample()
  tab.resize(1280, 400)
  tab.hover("See its logbook")
  (words, panel) = (tab.bounding_box(css(".story span")), tab.bounding_box(css(".panel")))
  tab.scroll_by("See its logbook", 0.0, (words.y + words.height - panel.y).ceil())
  wait(1s)
  expect_steady_previews(tab)
}
