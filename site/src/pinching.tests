// Several fingers on the map.
import random
import test_tabs { BrowserTab, css, wait }
import ./brush { Tool }
import ./drawing/layout
import ./page {
  ask_for_plan, chosen_row, counts, open_on_phone, preview_step, saved, steps, toggle_step,
}
import ./rules/fixtures { at }
import ./rules/sample

with test_tabs

// These two take a column of the middle row, where it is while the whole map is shown.
fn land(tab: BrowserTab, finger: Int, column: Int) {
  (x, y) = place(tab, column)
  tab.finger_down(css(".zoomable-frame"), x, y, finger: finger)
}

fn slide(tab: BrowserTab, finger: Int, column: Int) {
  (x, y) = place(tab, column)
  tab.finger_move(css(".zoomable-frame"), x, y, finger: finger)
}

fn place(tab: BrowserTab, column: Int) -> (F64, F64) {
  unit = tab.bounding_box(css(".zoomable-frame")).width / F64(layout.width)
  center = layout.center(at(column, 14))
  (F64(center.x) * unit, F64(center.y) * unit)
}

fn scale(tab: BrowserTab) -> F64 {
  tab.bounding_box(css(".surface")).width / tab.bounding_box(css(".zoomable-frame")).width
}

fn expect_no_change(tab: BrowserTab) {
  expect tab.is_disabled("Undo") and tab.stored(:local, "painting") is none
}

type Pinch = plain | after_painting | with_a_finger_left

test "with any brush a pinch zooms and paints nothing, and then one finger paints" {
  set_time_limit(2m)
  tool = each("Paint land", "Paint wishes", "Locks")
  pinch = each(Pinch.all)
  tab = open_on_phone(390, 800)
  tab.tap(tool)
  wait(1s)
  land(tab, 1, if pinch == :after_painting { 17 } else { 15 })
  if pinch == :after_painting { slide(tab, 1, 15) }
  land(tab, 2, 22)
  slide(tab, 1, 11)
  slide(tab, 2, 25)
  tab.finger_up(finger: 2)
  if pinch == :with_a_finger_left { slide(tab, 1, 16) }
  tab.finger_up(finger: 1)
  expect_no_change(tab)
  expect (scale(tab) - 2.0).abs() < 0.05

  land(tab, 1, if pinch == :with_a_finger_left { 16 } else { 11 })
  tab.finger_up()
  var dabbed = sample.painting()
  match tool {
    "Paint land" => dabbed.shape(at(15, 14), :mountains)
    "Paint wishes" => dabbed.wish(at(15, 14), :desert)
    else => dabbed.lock_ground(at(15, 14), true)
  }

  is_dabbed = saved(tab) == dabbed
  expect is_dabbed
}

test "a brush's pinch moves the map just as Ask why's does, and leaves the plan with its ticks" {
  set_time_limit(2m)
  tab = open_on_phone(390, 800)
  ask_for_plan(tab)
  toggle_step(tab, 1)
  var views = List<List<F64>>()
  for tool in ["Ask why", "Paint land"] {
    tab.tap(tool)
    wait(1s)
    land(tab, 1, 24)
    land(tab, 2, 30)
    slide(tab, 2, 36)
    slide(tab, 1, 20)
    for finger in [1, 2] { tab.finger_up(finger: finger) }
    wait(1s)
    (map, frame) = (tab.bounding_box(css(".surface")), tab.bounding_box(css(".zoomable-frame")))
    views.push([frame.x - map.x, frame.y - map.y, map.width].map(it => it.round()))
    expect scale(tab) > 2.0 and tab.is_checked(css(".planning li:first-child input"))
    tab.press_in(css(".zoomable-frame"), "0")
  }

  expect views[0] == views[1]
}

test "a brush's pinch ends a step's preview, and Ask why's doesn't" {
  set_time_limit(2m)
  tab = open_on_phone(390, 800)
  ask_for_plan(tab)
  listed = steps(tab)
  for tool in ["Paint land", "Ask why"] {
    tab.tap(tool)
    preview_step(tab, 3)
    wait(1s)
    before = scale(tab)
    land(tab, 1, 15)
    land(tab, 2, 22)
    slide(tab, 1, 13)
    slide(tab, 2, 24)
    for finger in [1, 2] { tab.finger_up(finger: finger) }
    wait(1s)
    expect scale(tab) > before * 1.4 and steps(tab) == listed
    expect tab.is_visible("Keep it") == (tool == "Ask why")
    expect_no_change(tab)
  }
}

test "a finger that lifts under the help isn't counted toward a pinch" {
  tab = open_on_phone(390, 800)
  land(tab, 1, 15)
  tab.press("?")
  tab.finger_up()
  tab.click("Back to the map")
  wait(1s)
  land(tab, 2, 12)
  tab.finger_up(finger: 2)
  expect saved(tab).land.ground[at(12, 14)] == :mountains
}

// One finger lands and may slide, and a second joins it. Then up to three land, slide and lift in
// any order, until the last has lifted or the touch is interrupted.
fn fumble(tab: BrowserTab, seed: Int) {
  var dice = random.new(seed), down: List<Int> = [1, 2]
  land(tab, 1, 8 + dice.below(24))
  if dice.below(2) == 0 { slide(tab, 1, 8 + dice.below(24)) }
  land(tab, 2, 8 + dice.below(24))
  while not down.is_empty() {
    (finger, column) = (1 + dice.below(3), 8 + dice.below(24))
    if dice.below(12) == 0 { return tab.cancel_touch() }
    if not down.has(finger) {
      if dice.below(2) == 0 { continue }
      land(tab, finger, column)
      down.push(finger)
    } else if dice.below(3) == 0 {
      slide(tab, finger, column)
    } else {
      tab.finger_up(finger: finger)
      down.retain(it => it != finger)
    }
  }
}

test "with any tool, however two or three fingers come and go, her map and her wish stay" {
  set_time_limit(3m)
  tool = each(Tool.all)
  tab = open_on_phone(390, 800)
  tab.tap(css(".wishes button", showing: "Jungle"))
  tab.tap(tool.label)
  for round in 0..8 {
    wait(1s)
    fumble(tab, Int(tool) * 8 + round)
    expect_no_change(tab)
    expect chosen_row(tab) == ["Jungle southeast of Port Sel 5 of 5"]
    expect counts(tab) == ["0 of 12", "0 of 7", "5 of 5"]
  }

  // No finger is thought to be down still.
  tab.tap("Paint land")
  tab.tap("Peaks")
  wait(1s)
  land(tab, 1, 5)
  tab.finger_up()
  expect tab.is_enabled("Undo")
}
