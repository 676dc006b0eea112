import test_tabs { BrowserTab, css }
import ../page { open_with, stroke }
import ../rules/fixtures { fill_column, west_coast }
import ../rules/painting { Painting }

with test_tabs

// This is the coast that story.tests works by hand, except that winter's wind is from the east.
fn ask_behind_the_peaks() -> BrowserTab {
  var land = west_coast()
  for inland in 1..5 { fill_column(edit land, inland, :plains) }
  fill_column(edit land, 2, :peaks)
  land.winds.winter = :east
  tab = open_with(Painting("Coast", land))
  tab.click("Ask why")
  stroke(tab, [(3, 10)])
  tab
}

test "asking about a hex explains it, and paints nothing" {
  tab = ask_behind_the_peaks()
  expect tab.texts(css("h2.titled")) == ["Desert on plains"]
  expect tab.texts(css(".facts")) == ["At 40° N, it averages 16.6°C and gets 29 mm of rain a year."]
  expect tab.texts(css(".summary")) == ["Summer: 29 mm Rain shadow", "Winter: 0 mm No sea upwind"]
  expect tab.has_text(css(".story"), "By the top of the peaks 1 hex upwind, it has lost 41%")
  expect tab.is_disabled("Undo")
}

test "each season has its own story, and its own trail on the map" {
  tab = ask_behind_the_peaks()
  expect tab.count(css(".trail.summer circle")) == 4
    and tab.count(css(".trail.winter circle")) == 37
  expect tab.attribute(css(".trail.summer .flow"), "d")
    == "M50 928Q150 928 200 928Q250 928 300 928L350 928"

  // The air leaves the sea with 14,242 mm and arrives with 8,364 to spare, at 600 mm to a unit.
  expect tab.attribute(css(".trail.summer circle:first-of-type"), "r") == "23"
  expect tab.attribute(css(".trail.summer circle:last-of-type"), "r") == "13"

  tab.click(css(".summary.winter"))
  expect tab.has_text(css(".story"), "The winter wind comes from the east over dry land")
  expect tab.count(css(".trail.summer.faint")) == 1
}

test "the explanation follows the painting" {
  tab = ask_behind_the_peaks()
  tab.click("Paint land")
  tab.click("Sea")
  stroke(tab, [(2, 10), (3, 10)])
  expect tab.texts(css("h2.titled")) == ["Sea"]
  expect tab.has_text(css(".summary.summer"), "Open water")
}

test "the logbook has each hex's figures, and their totals" {
  tab = ask_behind_the_peaks()
  tab.click("See its logbook")
  expect tab.has_text(css(".logbook p"), "it picks up 14,792 mm and drops 6,428 mm.")
  expect tab.texts(css(".logbook tbody tr")) == [
    "1 Sea 14,792 550 14,242",
    "2 Plains 0 1,654 12,588",
    "3 Peaks 0 4,195 8,393",
    "4 Plains 0 29 8,364",
  ]
  tab.click("Close")
  expect tab.count(css(".logbook")) == 0
}

test "the chart marks the hex's climate inside its landscape's box" {
  tab = ask_behind_the_peaks()
  expect tab.texts(css(".niche.current")) == ["Desert"]

  // 40 + 300 × √(29 / 2500) across, and (30 - 16.6) × 4 down.
  expect tab.attribute(css(".niches circle"), "cx") == "72"
  expect tab.attribute(css(".niches circle"), "cy") == "53"
  expect tab.attribute(css(".niche.current rect"), "width") == "95"
}
