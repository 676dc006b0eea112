// What one change is, and how far back Undo goes.
import test_tabs { BrowserTab, css, open_tab, role }
import ./page { saved }
import ./rules/wish

with test_tabs

fn ask_for_ocean(tab: BrowserTab) {
  tab.click("New")
  tab.click("Empty ocean")
}

test "a replaced map comes back after 1,999 more changes" {
  set_time_limit(3m)
  tab = open_tab("/")
  tab.type("Map's title", "Eldermoor")
  ask_for_ocean(tab)
  tab.click("Replace")
  tab.click("Winds & latitudes")
  tab.focus("Lock the winds")
  for _ in 0..1999 { tab.press("space") }
  for _ in 0..1999 { tab.press("ctrl+z") }
  expect tab.value("Map's title") == ""
  tab.press("ctrl+z")
  expect tab.value("Map's title") == "Eldermoor"
  expect tab.count(css(".town")) == 4 and wish.all_in(saved(tab)).size == 3
}

test "holding an arrow key on the latitude slider is one change" {
  tab = open_tab("/")
  tab.click("Winds & latitudes")
  tab.focus("Southern edge")
  tab.key_down("left")
  for _ in 0..19 { tab.key_repeat("left") }
  tab.key_up("left")
  expect tab.texts(css(".span")) == ["From 12° S at the bottom to 62° N at the top"]
  tab.click("Undo")
  expect tab.texts(css(".span")) == ["From 8° N at the bottom to 62° N at the top"]
  expect tab.is_disabled("Undo")
}
