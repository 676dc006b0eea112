// Several fingers on the map.
import test_tabs { BrowserTab, css, open_blank_tab, wait }
import ./drawing/layout
import ./page { saved }
import ./rules/fixtures { at }
import ./rules/sample

with test_tabs

fn open_on_phone() -> BrowserTab {
  tab = open_blank_tab()
  tab.add_touch_screen()
  tab.resize(390, 800)
  tab.visit("/")
  tab
}

// These two take a column of the middle row, where it is while the whole map is shown.
fn land(tab: BrowserTab, finger: Int, column: Int) {
  (x, y) = place(tab, column)
  tab.finger_down(css(".zoomable-frame"), x, y, finger: finger)
}

fn slide(tab: BrowserTab, finger: Int, column: Int) {
  (x, y) = place(tab, column)
  tab.finger_move(css(".zoomable-frame"), x, y, finger: finger)
}

fn place(tab: BrowserTab, column: Int) -> (F64, F64) {
  unit = tab.bounding_box(css(".zoomable-frame")).width / F64(layout.width)
  center = layout.center(at(column, 14))
  (F64(center.x) * unit, F64(center.y) * unit)
}

fn scale(tab: BrowserTab) -> F64 {
  tab.bounding_box(css(".surface")).width / tab.bounding_box(css(".zoomable-frame")).width
}

fn expect_no_change(tab: BrowserTab) {
  expect tab.is_disabled("Undo") and tab.stored(:local, "painting") is none
}

type Pinch = plain | after_painting | with_a_finger_left

test "with any brush a pinch zooms and paints nothing, and then one finger paints" {
  set_time_limit(2m)
  tool = each("Paint land", "Paint wishes", "Locks")
  pinch = each(Pinch.all)
  tab = open_on_phone()
  tab.tap(tool)
  wait(1s)
  land(tab, 1, if pinch == :after_painting { 17 } else { 15 })
  if pinch == :after_painting { slide(tab, 1, 15) }
  land(tab, 2, 22)
  slide(tab, 1, 11)
  slide(tab, 2, 25)
  tab.finger_up(finger: 2)
  if pinch == :with_a_finger_left { slide(tab, 1, 16) }
  tab.finger_up(finger: 1)
  expect_no_change(tab)
  expect (scale(tab) - 2.0).abs() < 0.05

  land(tab, 1, if pinch == :with_a_finger_left { 16 } else { 11 })
  tab.finger_up()
  var dabbed = sample.painting()
  match tool {
    "Paint land" => dabbed.shape(at(15, 14), :mountains)
    "Paint wishes" => dabbed.wish(at(15, 14), :desert)
    else => dabbed.lock_ground(at(15, 14), true)
  }

  is_dabbed = saved(tab) == dabbed
  expect is_dabbed
}
