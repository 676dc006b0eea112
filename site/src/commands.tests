import test_tabs { css, open_tab, role, wait }
import ./page { open_coast, point, saved, stroke }
import ./rules/fixtures { at }
import ./rules/sample

with test_tabs

test "keys pick the tool, the brush and the coloring" {
  tab = open_coast()
  for key in ["w", "]", "]", "]", "[", "v"] { tab.press(key) }
  expect tab.texts(css(".toolbox [aria-pressed=true]")) == ["Paint wishes"]
  expect tab.attribute("Medium brush", "aria-pressed") == "true"
  expect tab.attribute("Rain", "aria-pressed") == "true"
}

test "typing a title doesn't run shortcuts" {
  tab = open_coast()
  tab.type("Map's title", "wat?")
  expect tab.texts(css(".toolbox [aria-pressed=true]")) == ["Paint land"]
  expect tab.count(role(:dialog)) == 0
}

test "Undo in the middle of a stroke takes back just that stroke" {
  tab = open_coast()
  stroke(tab, [(10, 4)])
  point(tab, 20, 4)
  tab.pointer_down()
  tab.press("ctrl+z")
  point(tab, 25, 4)
  tab.pointer_up()
  expect saved(tab).land.ground.count(it => it == :mountains) == 1
  tab.press("ctrl+z")
  expect saved(tab).land.ground.count(it => it == :mountains) == 0
  tab.press("ctrl+shift+z")
  expect saved(tab).land.ground.count(it => it == :mountains) == 1
}

test "Redo in the middle of a stroke does nothing, and is still offered once that's dropped" {
  tab = open_tab("/")
  stroke(tab, [(15, 9)])
  tab.click("Undo")
  point(tab, 28, 16)
  tab.pointer_down()
  point(tab, 30, 16)
  tab.press("ctrl+shift+z")
  expect saved(tab) == sample.painting() and tab.has_text(css(".readout"), "on mountains")
  tab.press("ctrl+z")
  tab.pointer_up()
  expect tab.is_disabled("Undo") and tab.is_enabled("Redo")
  tab.click("Redo")
  expect [at(15, 9), at(29, 16)].map(cell => saved(tab).land.ground[cell]) == [:mountains, :plains]
}

test "Escape ends a preview, and a question mark opens the help" {
  tab = open_tab("/")
  wait(1s)
  tab.click(css(".hints li:first-child .icon"))
  expect tab.count(css(".preview")) == 1
  tab.press("escape")
  expect tab.count(css(".preview")) == 0
  tab.press("?")
  expect tab.count(role(:dialog)) == 1
  tab.click("Back to the map")
  expect tab.count(role(:dialog)) == 0
}
