import test_tabs { css }
import ../page { open_coast, saved }
import ../rules/geography { Winds }

with test_tabs

test "each dial turns its own season's wind, and that season's vane" {
  tab = open_coast()
  tab.click("Winds & latitudes")
  tab.click("Winter wind from the southeast")
  expect saved(tab).land.winds == Winds { summer: :west, winter: :southeast }
  expect tab.attribute(css(".vane.summer path"), "transform") == "rotate(270)"
  expect tab.attribute(css(".vane.winter path"), "transform") == "rotate(135)"
}

test "the slider moves the map's latitudes, and follows Undo" {
  tab = open_coast()
  tab.click("Winds & latitudes")
  tab.type("Southern edge", "-14")
  tab.focus("Northern edge")
  expect tab.texts(css(".span")) == ["From 14° S at the bottom to 40° N at the top"]
  expect tab.texts(css(".parallel")) == ["40° N", "22° N", "4° N", "14° S"]
  tab.click("Undo")
  expect tab.value("Southern edge") == "40" and tab.is_disabled("Undo")
}
