import test_tabs { BrowserTab, css, open_tab }
import ./page { download, open_coast, point, saved, stroke }
import ./rules/fixtures { at }
import ./rules/grid

with test_tabs

test "with full storage the browser asks before a reload, though the notice is dismissed" {
  tab = open_coast()
  tab.set_storage_full(true)
  stroke(tab, [(10, 4)])
  tab.click("Dismiss")
  tab.reload()
  expect tab.browser_messages() == ["Leave site?"]
}

test "once there's room and another stroke is stored, it doesn't ask, and both strokes are kept" {
  tab = open_coast()
  tab.set_storage_full(true)
  stroke(tab, [(10, 4)])
  tab.click("Dismiss")
  tab.set_storage_full(false)
  stroke(tab, [(20, 4)])
  tab.reload()
  expect tab.browser_messages() == []
  expect grid.cells_where(cell => saved(tab).land.ground[cell] == :mountains)
    == [at(10, 4), at(20, 4)]
}

test "it asks in the middle of a stroke too, which isn't stored until it ends" {
  tab = open_coast()
  point(tab, 10, 4)
  tab.pointer_down()
  tab.reload()
  expect tab.browser_messages() == ["Leave site?"]
}

test "it doesn't ask once Undo has brought back the map that's stored" {
  tab = open_coast()
  tab.set_storage_full(true)
  stroke(tab, [(10, 4)])
  tab.click("Undo")
  tab.reload()
  expect tab.browser_messages() == []
}

type Step =
  | fill_storage
  | make_room
  | dismiss
  | paint
  | retitle
  | turn_wind
  | undo
  | redo
  | retitle_in_another_tab

fn take_step(tab: BrowserTab, step: Step, number: Int) {
  match step {
    :fill_storage => tab.set_storage_full(true)
    :make_room => tab.set_storage_full(false)
    :dismiss => if tab.is_visible("Dismiss") { tab.click("Dismiss") }
    :paint => for key in ["left", "enter"] { tab.press_in(css(".surface"), key) }
    :retitle => tab.type("Map's title", "Draft {number}")
    :turn_wind => {
      tab.click("Winds & latitudes")
      tab.click("Summer wind from the {grid.Compass.all[number % 8].name}")
    }
    :undo => if tab.is_enabled("Undo") { tab.click("Undo") }
    :redo => if tab.is_enabled("Redo") { tab.click("Redo") }
    :retitle_in_another_tab => {
      other = open_tab("/")
      other.type("Map's title", "Other {number}")
      other.close()
    }
  }
}

type Steps = List<Step> where it.size <= 8

test "whatever she has done, the browser asks just when a reload would lose some of it" (
  steps: Steps,
  begins_full: Bool,
) {
  set_time_limit(3m)
  tab = open_coast()
  tab.set_storage_full(begins_full)
  for number, step in steps { take_step(tab, step, number) }

  // The other tab may have asked as it closed. Saving a file isn't leaving, so that never asks.
  earlier = tab.browser_messages().size
  before = download(tab, "Map file, to open again").text()
  expect tab.browser_messages().size == earlier
  tab.reload()
  is_asked = tab.browser_messages().size > earlier
  is_lost = download(tab, "Map file, to open again").text() != before
  expect is_asked == is_lost
}
