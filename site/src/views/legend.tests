import test_tabs { css }
import ../drawing/colors
import ../page { open_coast, open_with, patches, point, stroke }
import ../rules/geography { Geography }
import ../rules/painting { Painting }

with test_tabs

test "the readout gives the hex under the pointer" {
  tab = open_coast()

  // This is the crossing that air.tests works by hand, which drops 517 mm in each season.
  point(tab, 0, 10)
  expect tab.texts(css(".readout")) == ["Sea · 40° N · 16.0°C · 1,034 mm a year"]

  // With the wind from the east there's no sea upwind. Mountains are 11 degrees colder than the
  // sea.
  tab.click("Winds & latitudes")
  tab.click("Summer wind from the east")
  tab.click("Winter wind from the east")
  stroke(tab, [(26, 10)])
  expect tab.texts(css(".readout")) == ["Desert on mountains · 40° N · 5.0°C · 0 mm a year"]
}

test "the legend counts each landscape, and the map draws it" {
  tab = open_with(Painting("Ocean", Geography.all_of(:sea)))
  tab.click("Plains")
  tab.click("Medium brush")
  stroke(tab, [(10, 10)])
  stroke(tab, [(20, 10)])
  tab.click("Peaks")
  tab.click("Fine brush")
  stroke(tab, [(30, 2)])
  expect tab.texts(css(".legend li:not(.absent)")) == ["Forest 14", "Ice 1"]
  expect [Landscape.forest, :ice, :desert].map(it => patches(tab, colors.of_landscape(it)))
    == [2, 1, 0]
}

test "the other lenses color the land by its rain and its warmth" {
  tab = open_with(Painting("Dry", Geography.all_of(:plains)))
  tab.click("Rain")
  expect tab.texts(css(".legend li")).first() == "Under 250 mm"
  expect Lens.rain.bands().map(band => patches(tab, band.color)) == [1, 0, 0, 0, 0, 0]

  // From 55 degrees to 25, the plains go from about 6°C to about 22.
  tab.click("Warmth")
  expect Lens.warmth.bands().map(band => patches(tab, band.color) > 0)
    == [false, false, true, true, true, true, false]
}
