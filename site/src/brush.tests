import test_tabs { BrowserTab, css, open_tab }
import ./atlas { Field }
import ./page { open_coast, point, saved, stroke }
import ./rules/fixtures { at, west_coast }

with test_tabs

fn cells_of(tab: BrowserTab, wanted: Ground) -> List<Cell> {
  land = saved(tab).land
  grid.cells_where(cell => land.ground[cell] == wanted)
}

test "a quick stroke paints every hex on its way, and is one change to undo" {
  tab = open_coast()
  expect tab.is_disabled("Undo")
  tab.click("Peaks")
  stroke(tab, [(10, 4), (13, 4)])
  line = [at(10, 4), at(11, 4), at(12, 4), at(13, 4)]
  expect cells_of(tab, :peaks) == line
  tab.click("Undo")
  expect cells_of(tab, :peaks) == [] and tab.is_disabled("Undo")
  tab.click("Redo")
  expect cells_of(tab, :peaks) == line
}

test "a broad brush covers 19 hexes" {
  tab = open_coast()
  tab.click("Hills")
  tab.click("Broad brush")
  stroke(tab, [(20, 10)])
  expect cells_of(tab, :hills).size == 19
}

test "a stroke that changes nothing leaves nothing to undo" {
  tab = open_coast()
  tab.click("Plains")
  stroke(tab, [(20, 10), (22, 10)])
  expect tab.is_disabled("Undo")
}

test "Escape takes back a stroke, and the rest of the drag paints nothing" {
  tab = open_coast()
  point(tab, 10, 4)
  tab.pointer_down()
  point(tab, 12, 4)
  tab.press("escape")
  point(tab, 15, 4)
  tab.pointer_up()
  expect cells_of(tab, :mountains) == [] and tab.is_disabled("Undo")
}

test "Escape takes back all of a stroke that's begun straight after typing the title" {
  tab = open_coast()
  tab.type("Map's title", "Mine")
  point(tab, 10, 4)
  tab.pointer_down()
  point(tab, 12, 4)
  tab.press("escape")
  tab.pointer_up()
  expect cells_of(tab, :mountains) == [] and saved(tab).title == "Mine"
}

// Changes a field, and leaves the focus in it.
fn adjust(tab: BrowserTab, field: Field) {
  match field {
    :title => tab.type("Map's title", "Mine")
    :town_name => {
      tab.click("Towns")
      stroke(tab, [(30, 20)])
      tab.click("Paint land")
      tab.type("Town's name", "Ys")
    }
    :latitudes => {
      tab.click("Winds & latitudes")
      tab.type("Southern edge", "10")
    }
  }
}

test "whichever field has the focus, a stroke is saved only as it ends, and is one change" {
  set_time_limit(2m)
  field = each(Field.all)
  tab = open_coast()
  adjust(tab, field)
  adjusted = saved(tab)
  point(tab, 10, 4)
  tab.pointer_down()
  point(tab, 12, 4)
  expect cells_of(tab, :mountains) == []
  tab.pointer_up()
  expect cells_of(tab, :mountains) == [at(10, 4), at(11, 4), at(12, 4)]

  tab.click("Undo")
  expect saved(tab) == adjusted
  tab.click("Undo")
  expect saved(tab).title == "Coast" and saved(tab).land == west_coast()
  expect not saved(tab).towns.values().has("Ys")
}

test "an interrupted touch paints nothing, and a second finger drops the stroke" {
  tab = open_coast()
  (surface, first, second) = (css(".surface"), layout.center(at(10, 4)), layout.center(at(20, 9)))
  tab.finger_down(surface, F64(second.x), F64(second.y))
  tab.cancel_touch()
  tab.finger_down(surface, F64(first.x), F64(first.y))
  tab.finger_down(surface, F64(second.x), F64(second.y), finger: 2)
  tab.finger_move(surface, F64(second.x + 300), F64(second.y), finger: 2)
  tab.finger_up(finger: 2)
  tab.finger_up()
  expect cells_of(tab, :mountains) == [] and tab.is_disabled("Undo")
}

test "the keyboard paints too" {
  tab = open_coast()
  tab.focus(css(".surface"))
  for key in ["right", "right", "up", "enter"] { tab.press(key) }
  expect cells_of(tab, :mountains) == [at(21, 13)]
}

test "the brush lands on the hex under the pointer when the map is zoomed in" {
  tab = open_coast()
  tab.click("Zoom in")
  test_tabs.wait(1s)
  stroke(tab, [(23, 12)])
  expect cells_of(tab, :mountains) == [at(23, 12)]
}

test "the painting is still there after a reload" {
  tab = open_coast()
  stroke(tab, [(10, 4)])
  tab.reload()
  stroke(tab, [(20, 4)])
  expect cells_of(tab, :mountains) == [at(10, 4), at(20, 4)]
}

test "Undo can't erase what another tab has painted" {
  (tab, other) = (open_coast(), open_tab("/"))
  stroke(tab, [(10, 4)])
  stroke(other, [(20, 4)])
  expect tab.is_disabled("Undo")
  stroke(tab, [(30, 4)])
  expect cells_of(tab, :mountains) == [at(10, 4), at(20, 4), at(30, 4)]
}

test "a press with Ctrl held paints nothing, since on a Mac that opens a menu" {
  tab = open_coast()
  tab.key_down("ctrl")
  stroke(tab, [(10, 4), (12, 4)])
  tab.key_up("ctrl")
  expect cells_of(tab, :mountains) == []
}
