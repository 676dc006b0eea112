import test_tabs { css, open_blank_tab, open_tab, wait }

with test_tabs

const preview = "Preview: Raise a ridge of mountains to the southwest"

test "a double click that closes the help doesn't paint the map behind it" {
  tab = open_tab("/")
  tab.resize(1920, 1080)
  tab.click("Help")
  expect tab.bounding_box("Back to the map").overlaps(tab.bounding_box(css(".surface")))
  tab.double_click("Back to the map")
  expect tab.stored(:local, "painting") is none
}

test "a double tap on Preview doesn't paint the map that scrolls under the finger" {
  tab = open_blank_tab()
  tab.add_touch_screen()
  tab.resize(844, 390)
  tab.visit("/")
  wait(1s)
  tab.hover(preview)
  button = tab.bounding_box(preview)
  tab.tap(preview)
  wait(200ms)

  map = tab.bounding_box(css(".surface"))
  (x, y) = (button.x + button.width / 2.0 - map.x, button.y + button.height / 2.0 - map.y)
  scale = F64(layout.width) / map.width
  tab.finger_down(css(".surface"), x * scale, y * scale)
  tab.finger_up()
  expect tab.stored(:local, "painting") is none and tab.is_visible("Keep it")

  // She can still paint there once she has had time to see it.
  wait(1s)
  tab.finger_down(css(".surface"), x * scale, y * scale)
  tab.finger_up()
  expect tab.is_enabled("Undo")
}
