// Leaving steps out of a plan, on the page.
import test_tabs { BrowserTab, css, open_tab, wait }
import ./drawing/outline
import ./page { ask_for_plan, findings, open_with, saved, stroke }
import ./plans { counts, expect_her_own_map, open_planned, preview_step, sample_with, steps }
import ./rules/fixtures { at }
import ./rules/geography { Latitudes, Winds }
import ./rules/grid { Cell }
import ./rules/painting { Painting }
import ./rules/sample
import ./rules/wish

with test_tabs

fn toggle(tab: BrowserTab, number: Int) { tab.click(css(".planning li:nth-child({number}) input")) }

fn titles(tab: BrowserTab) -> List<Text> { tab.texts(css(".planning h3")) }

// The numbers of the steps that are left out. Each has to be ticked, marked and past previewing.
fn left_out(tab: BrowserTab) -> List<Int> {
  var numbers = List<Int>()
  for index, title in titles(tab) {
    number = index + 1
    is_ticked = tab.is_checked("Leave out step {number}: {title}")
    expect tab.has_text(css(".planning li:nth-child({number})"), "Left out") == is_ticked
    if is_ticked {
      expect tab.is_disabled("Preview step {number}: {title}")
      numbers.push(number)
    }
  }

  numbers
}

// The hexes whose ground isn't the sample's.
fn reshaped(painting: Painting) -> List<Cell> {
  was = sample.painting().land.ground
  grid.cells_where(cell => painting.land.ground[cell] != was[cell])
}

fn open_planned_with(painting: Painting) -> BrowserTab {
  tab = open_with(painting)
  ask_for_plan(tab)
  tab
}

test "without the ridge the plan grants the forest alone, and is still one Undo" {
  set_time_limit(2m)
  tab = open_planned()
  listed = steps(tab)
  expect left_out(tab) == []
  toggle(tab, 1)
  expect findings(tab) == [
    "Grants 12 of 24 wished hexes, up from 5. Changes 16 other hexes.",
    "Still unmet: Desert east of Ambrath.",
  ]
  expect steps(tab) == listed and left_out(tab) == [1]
  expect tab.is_disabled("Undo") and tab.stored(:local, "painting") is none
  expect_her_own_map(tab)

  tab.click("Apply plan")
  expect reshaped(saved(tab)).size == 16 and counts(tab) == ["0 of 12", "7 of 7", "5 of 5"]
  tab.click("Undo")
  expect saved(tab) == sample.painting() and tab.is_disabled("Undo")
}

test "without the hills the inlet is the same, and without both there's just the ridge" {
  set_time_limit(2m)
  tab = open_planned()
  toggle(tab, 2)
  expect titles(tab)[2] == "Let the sea in to the northwest"
  expect findings(tab) == [
    "Grants 21 of 24 wished hexes, up from 5. Changes 56 other hexes.",
    "Still unmet: Forest northwest of Kessary.",
  ]

  toggle(tab, 3)
  expect findings(tab)[0] == "Grants 17 of 24 wished hexes, up from 5. Changes 42 other hexes."
  tab.click("Apply plan")
  alone = open_tab("/", browser: "laptop")
  wait(1s)
  alone.click("Apply: Raise a ridge of mountains to the southwest")
  expect saved(tab) == saved(alone)
}

test "a preview follows the ticks, and ends for good when its own step is left out" {
  set_time_limit(2m)
  tab = open_planned()
  toggle(tab, 1)
  preview_step(tab, 3)
  expect counts(tab) == ["0 of 12", "7 of 7", "5 of 5"]
  without_ridge = tab.attribute(css(".footprint"), "d")
  toggle(tab, 1)
  expect counts(tab) == ["12 of 12", "7 of 7", "5 of 5"] and tab.is_visible("Keep it")
  with_ridge = tab.attribute(css(".footprint"), "d")
  for _ in 0..2 {
    toggle(tab, 3)
    expect_her_own_map(tab)
  }

  tab.click("Apply plan")
  cells = reshaped(saved(tab))
  expect cells.size == 35 and with_ridge == outline.around_cells(cells)
  forests = cells.filter(cell => cell % grid.columns > 25)
  expect forests.size == 16 and without_ridge == outline.around_cells(forests)
}

test "keeping a step skips an earlier one that's left out" {
  set_time_limit(2m)
  tab = open_planned()
  toggle(tab, 1)
  preview_step(tab, 2)
  tab.click("Keep it")
  var raised = sample.painting()
  for cell in wish.all_in(raised)[1].cells { raised.shape(cell, :hills) }
  expect saved(tab) == raised and reshaped(raised).size == 7
  expect counts(tab) == ["0 of 12", "3 of 7", "5 of 5"]
  tab.click("Undo")
  expect saved(tab) == sample.painting() and tab.is_disabled("Undo")
}

test "she can do without the move for Ambrath's savanna, and still have the inlet after it" {
  set_time_limit(2m)
  tab = open_planned_with(sample_with(at(14, 12), :savanna))
  expect titles(tab)[2..] == ["Move the whole map 5° south", "Let the sea in to the southwest"]
  expect findings(tab)[0].starts_with("Grants 25 of 25 wished hexes, up from 5. Changes 198 other")
  toggle(tab, 3)
  expect findings(tab) == [
    "Grants 24 of 25 wished hexes, up from 5. Changes 87 other hexes, turning Kessary to forest.",
    "Still unmet: Savanna at Ambrath.",
  ]

  tab.click("Apply plan")
  expect saved(tab).land.latitudes == Latitudes { south: 8, north: 62 }
  expect reshaped(saved(tab)).size == 51
}

test "without the ridge for Gullhaven's pinewood, the wind and the move are as they were" {
  set_time_limit(2m)
  tab = open_planned_with(sample_with(at(10, 6), :pinewood))
  expect titles(tab) == [
    "Bring the winter wind from the southwest",
    "Raise a ridge of peaks to the south",
    "Move the whole map 5° north",
  ]

  toggle(tab, 2)
  expect findings(tab) == [
    "Grants 13 of 25 wished hexes, up from 5. Changes 286 other hexes, turning Kessary to forest.",
    "Sets back Desert east of Ambrath.",
    "Still unmet: Desert east of Ambrath.",
  ]

  tab.click("Apply plan")
  now = saved(tab)
  expect now.land.winds == Winds { summer: :southwest, winter: :southwest }
  expect now.land.latitudes == Latitudes { south: 13, north: 67 } and reshaped(now) == []
}

fn press_all(tab: BrowserTab, keys: Str) {
  for key in keys.split(' ') { tab.press(key) }
}

test "the keyboard alone leaves out every step, and puts them back in another order" {
  set_time_limit(2m)
  tab = open_planned()
  (listed, found) = (steps(tab), findings(tab))
  tab.focus(css(".planning"))
  press_all(tab, "tab tab space tab tab space tab tab space")
  expect left_out(tab) == [1, 2, 3] and steps(tab) == listed
  expect findings(tab) == ["No plan is left. Put a step back to have one."]
  expect tab.count(css(".planning button:enabled")) == 0

  press_all(tab, "shift+tab space")
  expect left_out(tab) == [1, 3]
  press_all(tab, "tab space")
  expect left_out(tab) == [1]
  press_all(tab, "shift+tab shift+tab shift+tab shift+tab space")
  expect left_out(tab) == [] and steps(tab) == listed and findings(tab) == found

  press_all(tab, "tab tab tab tab tab enter")
  untouched = open_tab("/", browser: "laptop")
  ask_for_plan(untouched)
  untouched.click("Apply plan")
  expect saved(tab) == saved(untouched)
}

test "a tick outlasts choosing a wish or a panel, and goes with the plan" {
  set_time_limit(2m)
  tab = open_planned()
  toggle(tab, 2)
  tab.click(css(".wishes button", showing: "Forest"))
  wait(1s)
  expect left_out(tab) == [2]
  tab.click("Why here?")
  tab.click("Wishes")
  expect left_out(tab) == [2]

  stroke(tab, [(2, 2)])
  tab.click("Undo")
  ask_for_plan(tab)
  expect titles(tab).size == 3 and left_out(tab) == []
  expect findings(tab) == ["Grants 24 of 24 wished hexes, up from 5. Changes 56 other hexes."]
}
