import test_tabs { css, open_tab }
import ./page { open_coast, saved, stroke }
import ./rules/fixtures { at }
import ./rules/grid

with test_tabs

test "with full storage the browser asks before a reload, though the notice is dismissed" {
  tab = open_coast()
  tab.set_storage_full(true)
  stroke(tab, [(10, 4)])
  tab.click("Dismiss")
  tab.reload()
  expect tab.browser_messages() == ["Leave site?"]
}

test "once there's room and another stroke is stored, it doesn't ask, and both strokes are kept" {
  tab = open_coast()
  tab.set_storage_full(true)
  stroke(tab, [(10, 4)])
  tab.click("Dismiss")
  tab.set_storage_full(false)
  stroke(tab, [(20, 4)])
  tab.reload()
  expect tab.browser_messages() == []
  expect grid.cells_where(cell => saved(tab).land.ground[cell] == :mountains)
    == [at(10, 4), at(20, 4)]
}
