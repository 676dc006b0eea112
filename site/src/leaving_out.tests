// Leaving steps out of a plan, on the page.
import test_tabs { BrowserTab, css, open_tab, role, wait }
import ./drawing/outline
import ./page {
  ask_for_plan, counts, expect_her_own_map, findings, open_on_phone, open_planned, open_sample,
  open_with, preview_step, saved, steps, stroke, toggle_step,
}
import ./rules/fixtures { at, polar_isles, sample_with }
import ./rules/geography { Geography, Ground, Latitudes, Winds }
import ./rules/grid { Cell }
import ./rules/landscape { Landscape }
import ./rules/painting { Painting }
import ./rules/planner { plan_for }
import ./rules/sample
import ./rules/vetting { fails_its_wish }
import ./rules/wish
import ./verdict

with test_tabs

fn titles(tab: BrowserTab) -> List<Text> { tab.texts(css(".planning h3")) }

// The numbers of the steps that are left out. Each has to be ticked, marked and past previewing.
fn left_out(tab: BrowserTab) -> List<Int> {
  var numbers = List<Int>()
  for index, title in titles(tab) {
    number = index + 1
    is_ticked = tab.is_checked("Leave out step {number}: {title}")
    expect tab.has_text(css(".planning li:nth-child({number})"), "Left out") == is_ticked
    if is_ticked {
      expect tab.is_disabled("Preview step {number}: {title}")
      numbers.push(number)
    }
  }

  numbers
}

// The hexes whose ground isn't the sample's.
fn reshaped(painting: Painting) -> List<Cell> {
  was = sample.painting().land.ground
  grid.cells_where(cell => painting.land.ground[cell] != was[cell])
}

fn open_planned_with(painting: Painting) -> BrowserTab {
  tab = open_with(painting)
  ask_for_plan(tab)
  tab
}

test "without the ridge the plan grants the forest alone, and is still one Undo" {
  set_time_limit(2m)
  tab = open_planned()
  listed = steps(tab)
  expect left_out(tab) == []
  toggle_step(tab, 1)
  expect findings(tab) == [
    "Grants 12 of 24 wished hexes, up from 5. Changes 16 other hexes.",
    "Still unmet: Desert east of Ambrath.",
  ]
  expect steps(tab) == listed and left_out(tab) == [1]
  expect tab.is_disabled("Undo") and tab.stored(:local, "painting") is none
  expect_her_own_map(tab)

  tab.click("Apply plan")
  expect reshaped(saved(tab)).size == 16 and counts(tab) == ["0 of 12", "7 of 7", "5 of 5"]
  tab.click("Undo")
  expect saved(tab) == sample.painting() and tab.is_disabled("Undo")
}

test "without the hills the inlet is the same, and without both there's just the ridge" {
  set_time_limit(2m)
  tab = open_planned()
  toggle_step(tab, 2)
  expect titles(tab)[2] == "Let the sea in to the northwest"
  expect findings(tab) == [
    "Grants 21 of 24 wished hexes, up from 5. Changes 56 other hexes.",
    "Still unmet: Forest northwest of Kessary.",
  ]

  toggle_step(tab, 3)
  expect findings(tab)[0] == "Grants 17 of 24 wished hexes, up from 5. Changes 42 other hexes."
  tab.click("Apply plan")
  alone = open_tab("/", browser: "laptop")
  wait(1s)
  alone.click("Apply: Raise a ridge of mountains to the southwest")
  expect saved(tab) == saved(alone)
}

test "a hex that's granted to another wish is a cost on a hint's card, but not in a plan" {
  set_time_limit(2m)
  tab = open_sample()
  tab.click("Paint wishes")
  stroke(tab, [(20, 6)])
  tab.click(css(".wishes button", showing: "Desert east of Ambrath"))
  wait(1s)
  expect tab.texts(css(".hints li:first-child :is(h3, p)")) == [
    "Raise a ridge of mountains to the southwest",
    "Grants the whole wish. Changes 42 other hexes.",
  ]

  ask_for_plan(tab)
  for number in [2, 3] { toggle_step(tab, number) }
  expect titles(tab)[0] == "Raise a ridge of mountains to the southwest"
  expect findings(tab)[0] == "Grants 18 of 25 wished hexes, up from 5. Changes 41 other hexes."
}

test "a preview follows the ticks, and ends for good when its own step is left out" {
  set_time_limit(2m)
  tab = open_planned()
  toggle_step(tab, 1)
  preview_step(tab, 3)
  expect counts(tab) == ["0 of 12", "7 of 7", "5 of 5"]
  without_ridge = tab.attribute(css(".footprint"), "d")
  toggle_step(tab, 1)
  expect counts(tab) == ["12 of 12", "7 of 7", "5 of 5"] and tab.is_visible("Keep it")
  with_ridge = tab.attribute(css(".footprint"), "d")
  for _ in 0..2 {
    toggle_step(tab, 3)
    expect_her_own_map(tab)
  }

  tab.click("Apply plan")
  cells = reshaped(saved(tab))
  expect cells.size == 35 and with_ridge == outline.around_cells(cells)
  forests = cells.filter(cell => cell % grid.columns > 25)
  expect forests.size == 16 and without_ridge == outline.around_cells(forests)
}

test "keeping a step skips an earlier one that's left out" {
  set_time_limit(2m)
  tab = open_planned()
  toggle_step(tab, 1)
  preview_step(tab, 2)
  tab.click("Keep it")
  var raised = sample.painting()
  for cell in wish.all_in(raised)[1].cells { raised.shape(cell, :hills) }
  expect saved(tab) == raised and reshaped(raised).size == 7
  expect counts(tab) == ["0 of 12", "3 of 7", "5 of 5"]
  tab.click("Undo")
  expect saved(tab) == sample.painting() and tab.is_disabled("Undo")
}

test "she can do without the move for Ambrath's savanna, and still have the inlet after it" {
  set_time_limit(2m)
  tab = open_planned_with(sample_with(at(14, 12), :savanna))
  expect titles(tab)[2..] == ["Move the whole map 5° south", "Let the sea in to the southwest"]
  expect findings(tab)[0].starts_with("Grants 25 of 25 wished hexes, up from 5. Changes 198 other")
  toggle_step(tab, 3)
  expect findings(tab) == [
    "Grants 24 of 25 wished hexes, up from 5. Changes 87 other hexes, turning Kessary to forest.",
    "Still unmet: Savanna at Ambrath.",
  ]

  tab.click("Apply plan")
  expect saved(tab).land.latitudes == Latitudes { south: 8, north: 62 }
  expect reshaped(saved(tab)).size == 51
}

test "without the ridge for Gullhaven's pinewood, the wind and the move are as they were" {
  set_time_limit(2m)
  tab = open_planned_with(sample_with(at(10, 6), :pinewood))
  expect titles(tab) == [
    "Bring the winter wind from the southwest",
    "Raise a ridge of peaks to the south",
    "Move the whole map 5° north",
  ]

  toggle_step(tab, 2)
  expect findings(tab) == [
    "Grants 13 of 25 wished hexes, up from 5. Changes 286 other hexes, turning Kessary to forest.",
    "Sets back Desert east of Ambrath.",
    "Still unmet: Desert east of Ambrath.",
  ]

  tab.click("Apply plan")
  now = saved(tab)
  expect now.land.winds == Winds { summer: :southwest, winter: :southwest }
  expect now.land.latitudes == Latitudes { south: 13, north: 67 } and reshaped(now) == []
}

// Each step's second line.
fn purposes(tab: BrowserTab) -> List<Text> { tab.texts(css(".planning li p")) }

fn first_words(tab: BrowserTab) -> List<Text> { purposes(tab).map(line => "{line.cut(' ').0}") }

fn ground_in_pass(tab: BrowserTab) -> List<Ground> {
  [at(17, 11), at(17, 12)].map(cell => saved(tab).land.ground[cell])
}

test "without the ridge that it was cut through, a pass raises nothing and no longer helps" {
  set_time_limit(2m)
  tab = open_planned_with(sample_with(at(18, 10), :rainforest))
  toggle_step(tab, 1)
  expect titles(tab)[3] == "Cut a pass to the southwest"
  expect purposes(tab)[3] == "No longer helps Rainforest northeast of Ambrath"
  expect first_words(tab) == ["For", "For", "For", "No", "For"]
  expect tab.texts(css(".planning li .setback")) == [purposes(tab)[3]]
  expect findings(tab)[0] == "Grants 13 of 25 wished hexes, up from 5. Changes 18 other hexes."
  tab.click("Apply plan")
  expect reshaped(saved(tab)).size == 17 and ground_in_pass(tab) == [:plains, :plains]
}

test "with the ridge put back, the pass lowers its peaks to hills and helps again" {
  set_time_limit(2m)
  tab = open_planned_with(sample_with(at(18, 10), :rainforest))
  for _ in 0..2 { toggle_step(tab, 1) }
  expect first_words(tab) == ["For", "For", "For", "For", "For"]
  expect findings(tab) == ["Grants 25 of 25 wished hexes, up from 5. Changes 49 other hexes."]
  preview_step(tab, 3)
  tab.click("Keep it")
  expect ground_in_pass(tab) == [:peaks, :peaks]
  tab.click("Undo")
  ask_for_plan(tab)
  tab.click("Apply plan")
  expect ground_in_pass(tab) == [:hills, :hills]
}

test "a step that closes under a quarter of the gap no longer helps, and stays in until it's out" {
  set_time_limit(2m)
  tab = open_planned_with(sample_with(at(35, 14), :rainforest))
  toggle_step(tab, 4)
  expect titles(tab)[4] == "Let the sea in to the southwest"
  expect purposes(tab)[4] == "No longer helps Rainforest at Kessary"
  expect findings(tab)[0]
    == "Grants 24 of 25 wished hexes, up from 5. Changes 69 other hexes, turning Kessary to forest."
  expect tab.is_visible("Apply plan") and left_out(tab) == [4]

  toggle_step(tab, 5)
  expect purposes(tab)[3..] == ["For Rainforest at Kessary", "For Rainforest at Kessary"]
  expect findings(tab)[0] == "Grants 24 of 25 wished hexes, up from 5. Changes 56 other hexes."
}

test "whichever steps are left out, a step reads For unless a rerun shows that it doesn't help" {
  set_time_limit(3m)
  hers =
    each(sample_with(at(18, 10), :rainforest), sample_with(at(10, 6), :pinewood), polar_isles())
  found = plan_for(hers) else panic("it has a plan")
  tab = open_planned_with(hers)
  numbers = List.filled_by(found.steps.size, index => index + 1)

  // In this order, one tick at a time goes through every choice of them.
  var ticked = List<Int>()
  for turn in 1..(1 << numbers.size) {
    next = numbers.count(number => turn % (1 << number) == 0) + 1
    toggle_step(tab, next)
    if ticked.has(next) { ticked.retain(it => it != next) } else { ticked.push(next) }
    expect purposes(tab) == numbers.map(number => {
      name = verdict.name_of(found.steps[number - 1].wish, hers)
      if fails_its_wish(found, ticked, number) { "No longer helps {name}" } else { "For {name}" }
    })
  }
}

fn press_all(tab: BrowserTab, keys: Str) {
  for key in keys.split(' ') { tab.press(key) }
}

test "the keyboard alone leaves out every step, and puts them back in another order" {
  set_time_limit(2m)
  tab = open_planned()
  (listed, found) = (steps(tab), findings(tab))
  tab.focus(css(".planning"))
  press_all(tab, "tab tab space tab tab space tab tab space")
  expect left_out(tab) == [1, 2, 3] and steps(tab) == listed
  expect findings(tab) == ["No plan is left. Put a step back to have one."]
  expect tab.count(css(".planning button:enabled")) == 0

  press_all(tab, "shift+tab space")
  expect left_out(tab) == [1, 3]
  press_all(tab, "tab space")
  expect left_out(tab) == [1]
  press_all(tab, "shift+tab shift+tab shift+tab shift+tab space")
  expect left_out(tab) == [] and steps(tab) == listed and findings(tab) == found

  press_all(tab, "tab tab tab tab tab enter")
  untouched = open_tab("/", browser: "laptop")
  ask_for_plan(untouched)
  untouched.click("Apply plan")
  expect saved(tab) == saved(untouched)
}

test "a tick outlasts choosing a wish or a panel, and goes with the plan" {
  set_time_limit(2m)
  tab = open_planned()
  toggle_step(tab, 2)
  tab.click(css(".wishes button", showing: "Forest"))
  wait(1s)
  expect left_out(tab) == [2]
  tab.click("Why here?")
  tab.click("Wishes")
  expect left_out(tab) == [2]

  stroke(tab, [(2, 2)])
  tab.click("Undo")
  ask_for_plan(tab)
  expect titles(tab).size == 3 and left_out(tab) == []
  expect findings(tab) == ["Grants 24 of 24 wished hexes, up from 5. Changes 56 other hexes."]
}

fn expect_nothing_to_apply(tab: BrowserTab, reason: Str) {
  expect findings(tab).last() == "There's nothing to apply, since {reason}"
  expect tab.count(css(".planning > button")) == 0
}

test "steps that would take away a granted hex can be previewed, but not kept or applied" {
  set_time_limit(2m)
  tab = open_planned_with(sample_with(at(10, 6), :pinewood))
  tab.resize(896, 700)
  map = tab.bounding_box(css(".surface"))
  toggle_step(tab, 1)
  expect findings(tab)[0].starts_with("Grants 17 of 25 wished hexes, up from 5.")
  expect findings(tab)[1] == "Sets back Jungle southeast of Port Sel."
  expect_nothing_to_apply(tab, "these steps would take away a hex that's already granted.")

  preview_step(tab, 3)
  expect counts(tab) == ["1 of 1", "8 of 12", "5 of 7", "3 of 5"] and not tab.is_visible("Keep it")
  expect tab.texts(css(".refusal")) == ["Can't be kept: it loses a granted hex."]
  expect tab.bounding_box(css(".surface")) == map
  preview_step(tab, 2)
  expect counts(tab)[3] == "5 of 5" and tab.is_visible("Keep it")

  preview_step(tab, 3)
  toggle_step(tab, 1)
  expect tab.is_visible("Keep it") and tab.is_visible("Apply plan")
}

test "steps that grant no more can't be applied, and are kept only if they come closer" {
  var painting = Painting("Cold isles", Geography.all_of(:sea))
  painting.set_latitudes(Latitudes { south: 55, north: 85 })
  painting.lock_winds(true)
  for (cell, wanted) in [(at(10, 6), Landscape.desert), (at(25, 12), Landscape.jungle)] {
    painting.shape(cell, :plains)
    painting.wish(cell, wanted)
  }

  tab = open_planned_with(painting)
  expect titles(tab) == ["Move the whole map 50° south", "Raise the ground here to hills"]

  toggle_step(tab, 1)
  expect findings(tab)[0]
    == "Grants 0 of 2 wished hexes, the same as now. No other landscape changes."
  expect_nothing_to_apply(tab, "these steps grant no more hexes.")
  preview_step(tab, 2)
  expect tab.texts(css(".refusal")) == ["Can't be kept: it helps too little."]

  for number in [1, 2] { toggle_step(tab, number) }
  expect_nothing_to_apply(tab, "these steps grant no more hexes.")
  preview_step(tab, 1)
  tab.click("Keep it")
  expect saved(tab).land.latitudes == Latitudes { south: 5, north: 35 }
}

test "a move that would pass a pole is named, and its preview ends" {
  tab = open_planned_with(polar_isles())
  expect titles(tab) == [
    "Move the whole map 50° south",
    "Lower the ground here to plains",
    "Move the whole map 15° north",
  ]

  preview_step(tab, 3)
  toggle_step(tab, 1)
  expect_nothing_to_apply(
    tab,
    "step 3 would now move the map past a pole. Leave it out too, or put an earlier move back.",
  )
  expect findings(tab).size == 1 and tab.count(css(".preview")) == 0
  expect tab.is_disabled("Preview step 3: Move the whole map 15° north")

  toggle_step(tab, 1)
  expect tab.count(css(".preview")) == 0
  toggle_step(tab, 3)
  expect saved(tab) == polar_isles() and tab.is_disabled("Undo")
}

test "on a phone each box is big enough to tap, and stays under the finger" {
  set_time_limit(2m)
  tab = open_on_phone(360, 600)
  tab.tap(role(:button, "Plan for all wishes"))
  wait(1s)
  for number in [3, 2, 1, 2, 3] {
    box = css(".planning li:nth-child({number}) label")
    tab.hover(box)  // This may scroll the page.
    place = tab.bounding_box(box)
    tab.tap(box)
    wait(1s)
    expect tab.bounding_box(box) == place and place.height >= 24.0
    expect not tab.overflows_horizontally(css("html"))
  }

  expect left_out(tab) == [1]
  tab.tap("Apply plan")
  expect counts(tab) == ["0 of 12", "7 of 7", "5 of 5"]
}

test "a box stays under the finger as its step's warning goes and comes back" {
  set_time_limit(2m)
  tab = open_planned_with(sample_with(at(18, 10), :rainforest))
  tab.resize(360, 600)
  toggle_step(tab, 1)
  box = css(".planning li:nth-child(4) label")
  tab.hover(box)
  place = tab.bounding_box(box)
  for first_word in ["For", "No"] {
    tab.tap(box)
    wait(1s)
    expect tab.bounding_box(box) == place and first_words(tab)[3] == first_word
    expect not tab.overflows_horizontally(css("html"))
  }
}
