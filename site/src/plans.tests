import json
import test_tabs { BrowserTab, css, open_tab, role, wait }
import ./drawing/outline
import ./page {
  ask_for_plan, counts, download, expect_her_own_map, findings, lock_around_kessary, lock_skies,
  open_on_phone, open_planned, open_with, preview_step, saved, steps, stroke,
}
import ./rules/fixtures { all_locked, at, sample_with }
import ./rules/geography { Geography }
import ./rules/grid
import ./rules/painting { Painting }
import ./rules/sample

with test_tabs

fn can_ask(tab: BrowserTab) -> Bool { tab.count(role(:button, "Plan for all wishes")) == 1 }

test "the sample's plan grants every wish, and one Undo takes it all back" {
  set_time_limit(2m)
  tab = open_tab("/")
  ask_for_plan(tab)
  expect steps(tab) == [
    "Raise a ridge of mountains to the southwest",
    "For Desert east of Ambrath",
    "Raise the ground here to hills",
    "For Forest northwest of Kessary",
    "Let the sea in to the northwest",
    "For Forest northwest of Kessary",
  ]
  expect findings(tab) == ["Grants 24 of 24 wished hexes, up from 5. Changes 56 other hexes."]
  expect tab.is_disabled("Undo") and tab.stored(:local, "painting") is none

  tab.click("Apply plan")
  expect counts(tab) == ["12 of 12", "7 of 7", "5 of 5"]
  expect tab.count(css(".planning")) == 0 and tab.is_focused(css(".verdict"))
  tab.click("Undo")
  expect saved(tab) == sample.painting() and tab.is_disabled("Undo")
  expect steps(tab) == [] and can_ask(tab)
}

test "with a desert at Kessary the plan beats the first hints, and is the same after a reload" {
  set_time_limit(2m)
  tab = open_with(sample_with(at(35, 14), :desert))
  for wished in ["Desert east", "Forest", "Desert at Kessary"] {
    tab.click(css(".wishes button", showing: wished))
    wait(1s)
    tab.click(css(".hints li:first-child button:last-child"))
  }

  wait(1s)
  expect counts(tab) == ["12 of 12", "7 of 7", "0 of 1", "5 of 5"]
  expect tab.count(css(".hints li")) == 0
  for _ in 0..3 { tab.click("Undo") }

  ask_for_plan(tab)
  expect findings(tab) == ["Grants 25 of 25 wished hexes, up from 5. Changes 65 other hexes."]
  listed = steps(tab)
  tab.reload()
  ask_for_plan(tab)
  expect steps(tab) == listed and listed.size == 8
}

test "with the winds and latitudes locked, the plan leaves them and names the wish that's unmet" {
  set_time_limit(2m)
  tab = open_with(sample_with(at(10, 6), :jungle))
  lock_skies(tab, ["winds", "latitudes"])
  ask_for_plan(tab)
  expect findings(tab) == [
    "Grants 24 of 25 wished hexes, up from 5. Changes 56 other hexes.",
    "Still unmet: Jungle at Gullhaven.",
  ]

  tab.click("Apply plan")
  (was, now) = (sample.painting().land, saved(tab).land)
  expect now.winds == was.winds and now.latitudes == was.latitudes
  expect counts(tab) == ["0 of 1", "12 of 12", "7 of 7", "5 of 5"] and can_ask(tab)
}

test "the plan goes around the locked ground at Kessary" {
  set_time_limit(2m)
  tab = open_tab("/")
  lock_around_kessary(tab)
  hers = saved(tab)
  ask_for_plan(tab)
  expect findings(tab)[0].starts_with("Grants 24 of 24 wished hexes, up from 5.")
  tab.click("Apply plan")
  now = saved(tab)
  expect counts(tab) == ["12 of 12", "7 of 7", "5 of 5"] and now.locks == hers.locks
  expect hers.locks.ground.count(cell => now.land.ground[cell] == hers.land.ground[cell]) == 14
}

const no_plan = "No plan was found that grants another wished hex."

test "if there's no plan the page says so, and that unlocking may help until she does unlock" {
  tab = open_with(all_locked(sample.painting()))
  ask_for_plan(tab)
  expect findings(tab) == ["{no_plan} Unlocking may help."] and can_ask(tab)
  tab.click("Winds & latitudes")
  tab.click("Lock the winds")
  tab.click("Wishes")
  expect findings(tab) == []
}

test "with nothing locked, it doesn't speak of unlocking" {
  var painting = Painting("Dry", Geography.all_of(:plains))
  painting.wish(at(20, 20), :savanna)
  tab = open_with(painting)
  ask_for_plan(tab)
  expect findings(tab) == [no_plan]
}

fn begin_search(tab: BrowserTab) {
  tab.click(role(:button, "Plan for all wishes"))
  wait(15ms)
  expect tab.has_text(css(".findings"), "Looking for a plan") and tab.is_visible("Stop")
}

fn expect_no_plan_ever(tab: BrowserTab) {
  always(() => steps(tab) == [] and findings(tab) == [] and can_ask(tab), () => wait(2s))
}

test "the search can be stopped, and asked for again" {
  set_time_limit(2m)
  tab = open_tab("/")
  begin_search(tab)
  tab.click("Stop")
  expect_no_plan_ever(tab)
  ask_for_plan(tab)
  expect steps(tab).size == 6
}

test "painting a mountain in the open sea ends the search, and Undo doesn't start it again" {
  tab = open_tab("/")
  begin_search(tab)
  stroke(tab, [(2, 2)])
  expect_no_plan_ever(tab)
  tab.click("Undo")
  expect_no_plan_ever(tab)
}

test "so does a change in another tab, even to the title" {
  (tab, other) = (open_tab("/"), open_tab("/"))
  begin_search(tab)
  other.type("Map's title", "Elsewhere")
  wait(1ms)
  expect_no_plan_ever(tab)
}

test "another wish, another panel or a stroke that changes nothing leaves the search and the plan" {
  tab = open_tab("/")
  tab.click("Sea")
  begin_search(tab)
  for _ in 0..2 {
    tab.click(css(".wishes button", showing: "Jungle"))
    stroke(tab, [(2, 2)])
    tab.click("Why here?")
    wait(1s)
    tab.click("Wishes")
    expect steps(tab).size == 6
  }
}

test "the last step's preview outlasts choosing a wish, and what's saved is still her own map" {
  set_time_limit(2m)
  tab = open_planned()
  preview_step(tab, 3)
  expect counts(tab) == ["12 of 12", "7 of 7", "5 of 5"]
  expect tab.texts(css(".preview p")) == ["Preview up to step 3: Let the sea in to the northwest"]
  tab.click(css(".wishes button", showing: "Forest"))
  wait(1s)
  expect counts(tab) == ["12 of 12", "7 of 7", "5 of 5"] and tab.count(css(".footprint")) == 1
  expect tab.has_text(css(".verdict"), "The climate agrees.")

  expect json.decode<Painting>(download(tab, "Map file, to open again").text()) == sample.painting()
  expect tab.is_disabled("Undo") and tab.stored(:local, "painting") is none

  preview_step(tab, 1)
  tab.click("Keep it")
  alone = open_tab("/", browser: "laptop")
  wait(1s)
  alone.click("Apply: Raise a ridge of mountains to the southwest")
  expect saved(tab) == saved(alone) and steps(tab) == []
}

// What the page says and draws of the world.
fn readings(tab: BrowserTab) -> List<Text> {
  tab.texts(css(".wishes li, .verdict, .summary, .story, .legend li"))
}

test "each step's preview outlines all the ground so far, and reads as its map does once kept" {
  set_time_limit(2m)
  number = each(1..=3)
  tab = open_planned()
  preview_step(tab, number)
  (previewed, footprint) = (readings(tab), tab.attribute(css(".footprint"), "d"))
  tab.click("Keep it")
  (was, now) = (sample.painting().land.ground, saved(tab).land.ground)
  expect footprint == outline.around_cells(grid.cells_where(cell => was[cell] != now[cell]))
  expect readings(tab) == previewed and counts(tab)[1] == "{[0, 3, 7][number - 1]} of 7"
  tab.click("Undo")
  expect saved(tab) == sample.painting() and tab.is_disabled("Undo")
}

test "only one thing is previewed at a time, and a step's preview ends as a hint's does" {
  set_time_limit(2m)
  tab = open_planned()
  preview_step(tab, 2)
  tab.click("Preview: Move the whole map 15° south")
  expect tab.texts(css(".preview p")) == ["Preview: Move the whole map 15° south"]
  expect tab.count(css(".panel .icon[aria-pressed=true]")) == 1
  preview_step(tab, 2)
  expect tab.texts(css(".preview p")) == ["Preview up to step 2: Raise the ground here to hills"]
  expect tab.count(css(".panel .icon[aria-pressed=true]")) == 1
  preview_step(tab, 2)
  expect_her_own_map(tab)

  preview_step(tab, 2)
  tab.press("escape")
  expect_her_own_map(tab)

  preview_step(tab, 2)
  tab.click("Why here?")
  expect tab.count(css(".footprint, .preview")) == 0
  tab.click("Wishes")
  expect_her_own_map(tab)
  expect steps(tab).size == 6
}

test "locking the latitudes in another tab takes the plan and its preview away" {
  set_time_limit(2m)
  (tab, other) = (open_planned(), open_tab("/"))
  preview_step(tab, 2)
  lock_skies(other, ["latitudes"])
  wait(1s)
  expect_her_own_map(tab)
  expect_no_plan_ever(tab)

  // The next plan doesn't come with the last one's preview.
  ask_for_plan(tab)
  expect steps(tab).size == 6
  expect_her_own_map(tab)
}

test "the keyboard alone asks for a plan, stops it, previews a step and applies it" {
  set_time_limit(2m)
  tab = open_tab("/")
  tab.focus(role(:button, "Plan for all wishes"))
  for key in ["enter", "tab"] { tab.press(key) }
  expect tab.is_focused("Stop")
  for key in ["enter", "tab"] { tab.press(key) }
  expect tab.is_focused(role(:button, "Plan for all wishes"))

  tab.press("enter")
  wait(1s)
  for key in ["tab", "tab", "tab", "enter"] { tab.press(key) }
  expect counts(tab) == ["12 of 12", "3 of 7", "5 of 5"] and tab.is_disabled("Undo")
  for key in ["tab", "tab", "tab", "tab", "enter"] { tab.press(key) }
  expect counts(tab) == ["12 of 12", "7 of 7", "5 of 5"] and tab.is_enabled("Undo")
}

test "on a phone the plan fits, and a step's preview brings the map into view" {
  tab = open_on_phone(360, 600)
  tab.tap(role(:button, "Plan for all wishes"))
  wait(1s)
  tab.tap(css(".planning li:last-child button"))
  wait(1s)
  map = tab.bounding_box(css(".surface"))
  expect map.y >= 0.0
    and map.y + map.height <= 600.0
    and not tab.overflows_horizontally(css("html"))
  tab.tap("Keep it")
  expect counts(tab) == ["12 of 12", "7 of 7", "5 of 5"] and tab.is_enabled("Undo")
}

test "a double click doesn't stop the search that it began, or do more than apply the plan" {
  set_time_limit(2m)
  (width, height) = each((1280, 900), (360, 740))
  tab = open_with(sample_with(at(10, 6), :jungle))
  tab.resize(width, height)
  lock_skies(tab, ["winds", "latitudes"])
  hers = saved(tab)
  tab.double_click(role(:button, "Plan for all wishes"))
  wait(1s)
  tab.double_click("Apply plan")
  wait(1s)
  expect counts(tab) == ["0 of 1", "12 of 12", "7 of 7", "5 of 5"] and findings(tab) == []
  tab.click("Undo")
  expect saved(tab) == hers
}
