import test_tabs { BrowserTab, becomes_true, css, open_tab, wait }
import ./drawing/colors
import ./drawing/outline
import ./page {
  card_text, counts, lock_around_kessary, lock_skies, open_sample, open_with, saved, stroke,
}
import ./rules/advice { advice_for }
import ./rules/fixtures { Longing, Sketch, all_locked, at }
import ./rules/geography { Geography }
import ./rules/grid
import ./rules/landscape { Landscape }
import ./rules/painting { Painting }
import ./rules/sample
import ./rules/wish
import ./rules/world { World }
import ./wording

with test_tabs

const ridge = "Raise a ridge of mountains to the southwest"

fn desert_count(tab: BrowserTab) -> Int {
  text = tab.texts(css(".legend small")).first() else panic("the legend is empty")
  text.to_int() else panic("it's not a number")
}

test "applying a hint does what it promised, and Undo takes it back" {
  tab = open_sample()
  expect tab.texts(css(".hints h3")).first() == ridge
  expect tab.texts(css(".hints li b")).first() == "Grants the whole wish."
  tab.click("Apply: {ridge}")
  expect counts(tab).first() == "12 of 12"
  expect tab.count(css(".hints")) == 0 and tab.is_focused(css(".verdict"))
  tab.click("Undo")
  expect counts(tab).first() == "0 of 12"
}

test "a preview shows the hint's world, and changes nothing until it's kept" {
  tab = open_sample()
  before = desert_count(tab)
  tab.click("Preview: {ridge}")
  with_ridge = desert_count(tab)
  expect with_ridge >= before + 12 and tab.count(css(".footprint")) == 1 and tab.is_disabled("Undo")
  tab.click("Back to my map")
  expect desert_count(tab) == before and tab.count(css(".footprint")) == 0

  tab.click("Preview: {ridge}")
  tab.click("Keep it")
  expect desert_count(tab) == with_ridge and tab.is_enabled("Undo")
  tab.click("Undo")
  wait(1s)
  expect desert_count(tab) == before
}

test "painting during a preview paints the real map, and ends the preview" {
  tab = open_sample()
  tab.click("Preview: {ridge}")
  stroke(tab, [(2, 2)])
  wait(1s)
  expect tab.count(css(".footprint")) == 0
  expect counts(tab).first() == "0 of 12"

  // The new hint was rerun with that stroke in it, so applying it doesn't erase the stroke.
  tab.click("Apply: {ridge}")
  expect saved(tab).land.ground[at(2, 2)] == :mountains
}

test "one wish's hints are never shown for another" {
  tab = open_sample()
  tab.click(css(".wishes button", showing: "Forest"))
  always(() => not tab.texts(css(".hints h3")).has(ridge), () => wait(1s))
  expect tab.texts(css(".hints h3")).first() == "Let the sea in to the south"
}

fn cards(tab: BrowserTab) -> List<Text> { tab.texts(css(".hints li p")) }

test "the desert's move south warns that it sets back the forest, and its other hints don't" {
  tab = open_sample()
  expect cards(tab) == [
    "Grants the whole wish. Changes 42 other hexes.",
    "Comes 46% closer, but grants no more hexes. Changes 245 other hexes, turning Kessary to forest.",
    "Comes 58% closer, but grants no more hexes. Changes 339 other hexes, including those of 3 towns."
      + " Sets back Forest northwest of Kessary.",
  ]

  // It's marked by more than its color.
  expect tab.count(css("strong.setback svg")) == 1
}

test "a hint that grants the whole wish warns too" {
  tab = open_forest()
  [wind] = tab.texts(css(".hints li", showing: "Sets back")) else panic("just one should warn")
  expect wind.starts_with("Bring the winter wind from the southwest Grants the whole wish.")
  expect wind.ends_with(" Sets back Desert east of Ambrath. Apply") and cards(tab).size == 5
}

fn warning_on_desert(tab: BrowserTab) -> List<Text> {
  tab.click(css(".wishes button", showing: "Desert"))
  wait(1s)
  tab.texts(css(".hints li:last-child :is(h3, .setback)"))
}

test "two wishes that are set back are named in the list's order, and three are counted" {
  (tab, south) = (open_sample(), "Move the whole map 15° south")
  tab.click("Paint wishes")
  tab.click("Ice")
  stroke(tab, [(10, 6)])
  expect warning_on_desert(tab)
    == [south, "Sets back Ice at Gullhaven and Forest northwest of Kessary."]

  tab.click("Tundra")
  stroke(tab, [(14, 12)])
  expect warning_on_desert(tab) == [south, "Sets back 3 other wishes."]
}

test "when nothing helps, the page says so" {
  var painting = Painting("Dry", Geography.all_of(:plains))
  painting.wish(at(20, 20), :savanna)
  tab = open_with(painting)
  expect becomes_true(5s, () => tab.has_text(css(".tally"), "None of the"))
  expect tab.count(css(".hints li")) == 0
}

fn titles_for(tab: BrowserTab, wished: Str) -> List<Text> {
  tab.click(css(".wishes button", showing: wished))
  wait(1s)
  tab.texts(css(".hints h3"))
}

test "with the winds and latitudes locked, only ground is changed, or else unlocking may help" {
  tab = open_sample()
  tab.click("Paint wishes")
  tab.click("Jungle")
  stroke(tab, [(10, 6)])
  expect titles_for(tab, "Jungle at Gullhaven").size > 0
  lock_skies(tab, ["winds", "latitudes"])
  expect titles_for(tab, "Jungle at Gullhaven") == []
  expect tab.has_text(css(".tally"), "already granted. Unlocking may help.")
  expect titles_for(tab, "Desert") == [ridge] and not tab.has_text(css(".tally"), "Unlocking")
  expect titles_for(tab, "Forest").size == 4
}

test "an inlet and higher ground go around the locked ground at Kessary" {
  tab = open_sample()
  lock_around_kessary(tab)
  _ = titles_for(tab, "Forest")
  expect tab.texts(css(".hints li", showing: "Let the sea in")) == [
    "Let the sea in to the southwest Grants the whole wish."
      + " Changes 66 other hexes, turning Kessary to forest. Apply",
  ]
  expect tab.texts(css(".hints li", showing: hills))
    == ["{hills} Grants 3 of 7 hexes. Changes 1 other hex. Apply"]

  tab.click("Apply: {hills}")
  (was, now) = (sample.painting().land.ground, saved(tab).land.ground)
  expect grid.cells_where(cell => was[cell] != now[cell]) == [at(33, 11), at(34, 11), at(33, 12)]
}

test "with everything locked, no wish has a hint" {
  tab = open_with(all_locked(sample.painting()))
  for wished in ["Desert", "Forest"] {
    expect titles_for(tab, wished) == []
    expect tab.texts(css(".tally")) == ["There's no change left to try. Unlocking may help."]
  }
}

test "a desert that's too wet in the middle of the ocean isn't told to try more sea" {
  var painting = Painting("Isles", Geography.all_of(:sea))
  for (column, wanted) in [(20, Landscape.desert), (30, :forest)] {
    painting.shape(at(column, 14), :plains)
    painting.wish(at(column, 14), wanted)
  }

  tab = open_with(painting)
  expect becomes_true(5s, () => tab.has_text(css(".tally"), "None of the"))
  expect tab.has_text(css(".verdict"), "It's too wet.")
  expect not tab.has_text(css(".hints"), "more sea")
}

test "on any map, all that's said of what might help is what the reruns showed" (
  sketch: Sketch,
  longing: Longing,
) {
  set_time_limit(3m)
  painting = sketch.painting([longing])
  wished = wish.all_in(painting).first() else return
  if wished.is_granted(World.of(painting.land)) { return }

  found = advice_for(painting, wished)
  cards = found.hints.flat_map(hint => {
    [wording.title(hint, found), card_text(hint, found), "Apply"]
  })

  tally = if cards.is_empty() {
    "None of the {found.reruns} changes that were tried helped enough without spoiling a wish"
      + " that's already granted."
  } else {
    "The world was rerun with {found.reruns} changes, and these are the best of each kind that"
      + " helped."
  }

  tab = open_with(painting)
  wait(1s)
  expect tab.texts(css(".hints")) == [(["What might help"] + cards + [tally]).join(" ")]
}

test "a hint that grants part of a wish grants just what it said, and more hints follow" {
  tab = open_sample()
  tab.click(css(".wishes button", showing: "Forest"))
  wait(1s)
  expect tab.has_text(css(".hints li", showing: "ground here to hills"), "Grants 3 of 7 hexes.")
  tab.click("Apply: Raise the ground here to hills")
  wait(1s)
  expect counts(tab) == ["0 of 12", "3 of 7", "5 of 5"]
  expect tab.count(css(".hints li")) > 0
}

// Highlands in the desert share its color, but only a region's outline has a Q in its path.
fn desert_shape(tab: BrowserTab) -> Text? {
  tab.attribute(css(".picture path[fill='{colors.of_landscape(:desert)}'][d*='Q']"), "d")
}

test "a preview draws the map that keeping it gives, and outlines the ground that changes" {
  tab = open_sample()
  before = desert_shape(tab)
  tab.click("Preview: {ridge}")
  (shape, footprint) = (desert_shape(tab), tab.attribute(css(".footprint"), "d"))
  expect shape != before and tab.texts(css(".wish text")) == ["Forest?"]

  tab.click("Keep it")
  (was, now) = (sample.painting().land.ground, saved(tab).land.ground)
  expect desert_shape(tab) == shape
  expect footprint == outline.around_cells(grid.cells_where(cell => was[cell] != now[cell]))
}

test "once the sea is let in, the story tells of the mountains and then of the inlet" {
  tab = open_sample()
  tab.click(css(".wishes button", showing: "Forest"))
  wait(1s)
  tab.click("Apply: Let the sea in to the south")
  tab.click(css(".summary.winter"))
  told = "The winter wind comes from the west, and first leaves a sea 29 hexes away."
    + " By the top of the mountains 6 hexes upwind, it has lost 48% of its water."
    + " Then it takes up water again, and comes straight off the sea."
    + " Here it's sinking and its clouds are clearing, so it drops 124 mm."
  expect tab.texts(css(".story span")) == [told]

  tab.click("Ask why")
  stroke(tab, [(33, 12)])
  expect tab.count(css("h2.titled")) == 1 and tab.texts(css(".story span")) == [told]
}

test "during a preview the panel tells of the hint's world, and the hints stay as they were" {
  tab = open_sample()
  (listed, panel) = (tab.texts(css(".hints li")), tab.texts(css(".panel")))
  tab.click("Preview: {ridge}")
  expect counts(tab) == ["12 of 12", "0 of 7", "5 of 5"]
  expect tab.has_text(css(".verdict"), "The climate agrees.")
  expect tab.texts(css(".summary small")) == ["Rain shadow", "Rain shadow"]
  expect listed.size == 3 and tab.texts(css(".hints li")) == listed
  expect tab.is_disabled("Undo") and tab.stored(:local, "painting") is none

  tab.click("Back to my map")
  expect counts(tab) == ["0 of 12", "0 of 7", "5 of 5"]
  expect tab.has_text(css(".verdict"), "It's too wet.")
    and tab.has_text(css(".verdict"), "has 720 mm")
  expect tab.texts(css(".panel")) == panel
}

// All that the page says and draws of the climate, apart from the hints.
fn readings(tab: BrowserTab) -> List<Text?> {
  var found = List<Text?>()
  for season in ["summer", "winter"] {
    tab.click(css(".summary.{season}"))
    found.push(tab.texts(css(".wishes li, .verdict, .summary, .story, .legend li")).join("\n"))
    for drawn in [".section .cloud", ".section .land", ".trail.{season} .flow", ".goal"] {
      found.push(if tab.count(css(drawn)) == 1 { tab.attribute(css(drawn), "d") } else { none })
    }

    tab.click("See its logbook")
    found.push(tab.texts(css(".logbook")).join("\n"))
    tab.click("Close")
  }

  found
}

test "every preview reads as its map does once it's kept, and leaves no trace until then" {
  set_time_limit(3m)
  for wished in ["Desert", "Forest"] {
    tab = open_tab("/", browser: wished)
    tab.click(css(".wishes button", showing: wished))
    wait(1s)
    (titles, listed, before) =
      (tab.texts(css(".hints h3")), tab.texts(css(".hints li")), readings(tab))
    expect titles.size >= 3

    // She goes straight from one preview to the next.
    var previews = List<List<Text?>>()
    for title in titles {
      tab.click("Preview: {title}")
      previews.push(readings(tab))
      expect tab.texts(css(".hints li")) == listed
    }

    tab.click("Back to my map")
    expect readings(tab) == before
    expect tab.is_disabled("Undo") and tab.stored(:local, "painting") is none

    for number, title in titles {
      tab.click("Apply: {title}")
      expect readings(tab) == previews[number]
      tab.click("Undo")
      wait(1s)
    }
  }
}

// Taking this hint leaves part of the wish ungranted, so other hints come to take its place.
const hills = "Raise the ground here to hills"

fn open_forest(painting: Painting = sample.painting()) -> BrowserTab {
  tab = open_with(painting)
  tab.click(css(".wishes button", showing: "Forest"))
  wait(1s)
  tab
}

fn expect_just_the_hills(tab: BrowserTab, painting: Painting = sample.painting()) {
  wait(1s)
  var raised = copy painting
  for cell in wish.all_in(sample.painting())[1].cells { raised.shape(cell, :hills) }
  expect saved(tab) == raised
  tab.click("Undo")
  expect saved(tab) == painting and tab.is_disabled("Undo")
}

test "a double click on Apply takes one hint" {
  tab = open_forest()
  tab.double_click("Apply: {hills}")
  expect_just_the_hills(tab)
}

// A test's mouse can't wait between the halves of a double click, so this uses a finger.
test "a slow double tap on Apply doesn't take the hint that has come to be under the finger" {
  // With no desert to set back, no card has a warning, so they're all as tall as each other.
  var painting = sample.painting()
  for cell in wish.all_in(sample.painting())[0].cells { painting.wish(cell, none) }
  tab = open_forest(painting: painting)
  tab.resize(1280, 1200)  // It's tall enough that the list needn't scroll.
  (place, next) = (tab.bounding_box("Apply: {hills}"), "Apply: Cut a pass to the west")
  tab.tap("Apply: {hills}")
  wait(200ms)
  expect tab.bounding_box(next) == place
  tab.tap(next)
  expect_just_the_hills(tab, painting: painting)
}

test "a double click on Keep it takes one hint, and doesn't reach the paints beneath" {
  tab = open_forest()
  tab.click("Preview: {hills}")
  tab.double_click("Keep it")
  expect tab.attribute("Mountains", "aria-pressed") == "true"
  expect tab.attribute("Fine brush", "aria-pressed") == "true"
  expect_just_the_hills(tab)
}
