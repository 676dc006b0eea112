// What a brush does to a preview.
import test_tabs { css, wait }
import ./page {
  ask_for_plan, chosen_row, expect_her_own_map, findings, open_planned, open_sample, point,
  preview_step, steps, toggle_step,
}

with test_tabs

const preview_ridge = "Preview: Raise a ridge of mountains to the southwest"

test "a click that paints nothing new ends a step's preview or a hint's, and leaves the plan" {
  set_time_limit(2m)
  tab = open_planned()
  tab.click("Sea")
  listed = steps(tab)
  for is_step in [true, false] {
    if is_step { preview_step(tab, 3) } else { tab.click(preview_ridge) }
    wait(1s)
    expect tab.is_visible("Keep it")

    // A step's ends with the press, and a hint's with the release.
    point(tab, 2, 2)
    tab.pointer_down()
    expect tab.is_visible("Keep it") == not is_step
    tab.pointer_up()
    expect_her_own_map(tab)
    expect steps(tab) == listed and tab.is_disabled("Undo")
  }
}

test "a stroke that's dropped ends the preview, and leaves the chosen wish and the plan's ticks" {
  set_time_limit(2m)
  tab = open_sample()
  tab.click(css(".wishes button", showing: "Forest"))
  ask_for_plan(tab)
  toggle_step(tab, 1)
  tab.click("Paint wishes")
  tab.click("Ice")
  preview_step(tab, 3)
  point(tab, 15, 9)
  tab.pointer_down()
  point(tab, 17, 9)
  expect chosen_row(tab)[0].starts_with("Ice")
  tab.press("escape")
  tab.pointer_up()

  expect_her_own_map(tab)
  expect chosen_row(tab) == ["Forest northwest of Kessary 0 of 7"] and tab.is_disabled("Undo")
  expect tab.is_checked("Leave out step 1: Raise a ridge of mountains to the southwest")
  expect findings(tab)[0] == "Grants 12 of 24 wished hexes, up from 5. Changes 16 other hexes."
}
