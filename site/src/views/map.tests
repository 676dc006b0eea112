import random
import test_tabs { BoundingBox, BrowserTab, css, open_tab, wait }
import ../drawing/outline
import ../page { open_coast, open_on_phone, open_with, saved, stroke }
import ../rules/fixtures { at }
import ../rules/geography { Geography }
import ../rules/painting { Painting }

with test_tabs

const preview_ridge = "Preview: Raise a ridge of mountains to the southwest"

test "a double click that closes the help doesn't paint the map behind it" {
  tab = open_tab("/")
  tab.resize(1920, 1080)
  tab.click("Help")
  expect tab.bounding_box("Back to the map").overlaps(tab.bounding_box(css(".surface")))
  tab.double_click("Back to the map")
  expect tab.stored(:local, "painting") is none
}

test "a double tap on Preview doesn't paint the map that scrolls under the finger" {
  tab = open_on_phone(844, 390)
  wait(1s)
  tab.hover(preview_ridge)
  button = tab.bounding_box(preview_ridge)
  tab.tap(preview_ridge)
  wait(200ms)

  // A test's finger scrolls its target into view, so that's done before the map is measured.
  tab.hover(css(".surface"))
  map = tab.bounding_box(css(".surface"))
  (x, y) = (button.x + button.width / 2.0 - map.x, button.y + button.height / 2.0 - map.y)
  scale = F64(layout.width) / map.width
  tab.finger_down(css(".surface"), x * scale, y * scale)
  tab.finger_up()
  expect tab.stored(:local, "painting") is none and tab.is_visible("Keep it")

  // She can still paint there once she has had time to see it.
  wait(1s)
  tab.finger_down(css(".surface"), x * scale, y * scale)
  tab.finger_up()
  expect tab.is_enabled("Undo")
}

// The way to each control that goes when it's pressed, and may leave the map in its place. None of
// them changes the map.
const vanishing: List<List<Text>> = [
  ["Help", "Back to the map"],
  ["See its logbook", "Close"],
  ["New", "Empty ocean", "Cancel"],
  ["Save", "Notes on towns and wishes"],
  ["Save", "Map file, to open again"],
  [preview_ridge],
  [preview_ridge, "Back to my map"],
]

test "with any tool and in any window, a double click on a control never reaches the map" {
  set_time_limit(3m)
  (width, height) = each((390, 640), (844, 390), (1920, 1080))
  tab = open_tab("/")
  tab.resize(width, height)
  tab.type("Map's title", "Mine")
  mine = saved(tab)
  for tool in ["Paint land", "Paint wishes", "Towns"] {
    tab.click(tool)
    for way in vanishing {
      for control in way[..way.size - 1] {
        wait(1s)
        tab.click(control)
      }

      wait(1s)
      tab.double_click(way[way.size - 1])
      is_unchanged = saved(tab) == mine
      expect is_unchanged
      tab.press("escape")
    }

    // A map that has just been saved to a file is replaced without asking.
    tab.reload()
  }
}

test "quick dabs side by side all paint" {
  tab = open_coast()
  for column in 10..13 { stroke(tab, [(column, 4)]) }
  expect saved(tab).land.ground.count(it => it == :mountains) == 3
}

// Whether each of these texts lies between the map's left and right edges.
fn are_whole(tab: BrowserTab, texts: Str) -> Bool {
  map = tab.bounding_box(css(".surface"))
  tab.bounding_boxes(css(texts)).all(it => map.x <= it.x and it.x + it.width <= map.x + map.width)
}

test "a town and a wish at the map's western edge keep their first letters" {
  var painting = Painting("", Geography.all_of(:plains))
  painting.name_town(at(0, 6), "WESTMARK")
  painting.wish(at(0, 20), :rainforest)
  tab = open_with(painting)
  expect [are_whole(tab, ".town text"), are_whole(tab, ".wish text")] == [true, true]
}

test "no name or wish is cut off, in any column, however wide its letters or small the window" {
  set_time_limit(2m)
  (width, height) = each((1280, 800), (360, 740))
  name = each("Ys", "Wyndham Moor", "W".repeat(8), "W".repeat(30), "i".repeat(30))
  var painting = Painting("", Geography.all_of(:plains))
  for column in 0..grid.columns {
    for row in 4..=5 { painting.name_town(at(column, row), name) }
    painting.wish(at(column, 10 + column % 2 * 3), :rainforest)
  }

  tab = open_with(painting)
  tab.resize(width, height)
  expect are_whole(tab, ".town text") and are_whole(tab, ".wish text")

  // Each name is still over its own town.
  dots = tab.bounding_boxes(css(".town circle"))
  for number, label in tab.bounding_boxes(css(".town text")) {
    expect label.x < dots[number].x + dots[number].width and dots[number].x < label.x + label.width
  }
}

// Where a hex is drawn, whether or not that can be seen.
fn box_of(tab: BrowserTab, cell: Cell) -> BoundingBox {
  map = tab.bounding_box(css(".surface"))
  (unit, center) = (map.width / F64(layout.width), layout.center(cell))
  BoundingBox {
    x: map.x + F64(center.x - 50) * unit,
    y: map.y + F64(center.y - 58) * unit,
    width: 100.0 * unit,
    height: 116.0 * unit,
  }
}

// How many pixels it sticks out by, which is negative if it's inside with room to spare.
fn overhang(inner: BoundingBox, outer: BoundingBox) -> F64 {
  across = max(outer.x - inner.x, inner.x + inner.width - outer.x - outer.width)
  max(across, max(outer.y - inner.y, inner.y + inner.height - outer.y - outer.height))
}

fn frame(tab: BrowserTab) -> BoundingBox { tab.bounding_box(css(".zoomable-frame")) }

// To the nearest pixel.
fn is_in_frame(tab: BrowserTab, cell: Cell) -> Bool {
  overhang(box_of(tab, cell), frame(tab)) <= 0.5
}

fn open_zoomed() -> BrowserTab {
  tab = open_tab("/")
  for _ in 0..2 {
    tab.click("Zoom in")
    wait(1s)
  }

  tab.focus(css(".surface"))
  tab
}

test "a zoomed map follows the cursor, and doesn't move when it needn't" {
  tab = open_zoomed()

  // The first press puts the cursor in the middle.
  for column in 20..33 {
    tab.press("right")
    expect is_in_frame(tab, at(column, 14))
  }

  tab.press("enter")
  expect saved(tab).land.ground[at(32, 14)] == :mountains and is_in_frame(tab, at(32, 14))
  map = tab.bounding_box(css(".surface"))
  tab.press("left")
  expect tab.bounding_box(css(".surface")) == map
}

test "Enter brings back a cursor that she has panned away from" {
  tab = open_zoomed()
  tab.press("right")
  tab.press("shift+tab")
  for _ in 0..12 { tab.press("left") }
  wait(1s)
  expect not is_in_frame(tab, at(20, 14))
  tab.press("tab")
  tab.press("enter")
  expect saved(tab).land.ground[at(20, 14)] == :mountains and is_in_frame(tab, at(20, 14))
}

// The part of the map that's in the frame: how far across and down it begins, and its scale.
fn view_of(tab: BrowserTab) -> List<F64> {
  (map, around) = (tab.bounding_box(css(".surface")), frame(tab))
  [around.x - map.x, around.y - map.y, map.width].map(it => it.round())
}

// Presses a key on the map, and checks all that should hold of the hex that it comes to.
fn expect_shown_after(tab: BrowserTab, key: Str, edit cursor: Cell) {
  match key {
    "up" => cursor = grid.step(cursor, :north) else cursor
    "down" => cursor = grid.step(cursor, :south) else cursor
    "left" => cursor = grid.step(cursor, :west) else cursor
    "right" => cursor = grid.step(cursor, :east) else cursor
    else => {}
  }

  (before, was_in_frame) = (view_of(tab), overhang(box_of(tab, cursor), frame(tab)) < -0.5)
  tab.press(key)
  after = view_of(tab)
  expect tab.attribute(css(".cursor"), "d") == outline.around_cells([cursor])
  expect is_in_frame(tab, cursor) and after[2] == before[2]
  if was_in_frame { expect after == before }

  // The frame itself may be taller than the window.
  expect overhang(box_of(tab, cursor), tab.bounding_box(css(".easel"))) <= 1.0
  expect box_of(tab, cursor).y >= -1.0
}

test "the cursor's hex is in the frame all the way to each corner" {
  set_time_limit(12m)
  tab = open_zoomed()
  tab.press("right")
  var cursor: Cell = at(20, 14)
  for (key, count) in [("left", 21), ("up", 15), ("right", 40), ("down", 28), ("left", 40)] {
    for _ in 0..count { expect_shown_after(tab, key, edit cursor) }
  }

  expect cursor == at(0, 27)
}

test "however she has zoomed, panned or scrolled, each key shows her its hex" {
  set_time_limit(3m)
  (width, height) = each((1280, 800), (1280, 400), (844, 390))
  tab = open_tab("/")
  tab.resize(width, height)
  tab.press_in(css(".surface"), "right")
  var cursor: Cell = at(20, 14), dice = random.new(height)
  for _ in 0..12 {
    tab.press(["+", "+", "+", "-", "0"][dice.below(5)])
    tab.press("shift+tab")
    way = ["up", "down", "left", "right"][dice.below(4)]
    for _ in 0..dice.below(8) { tab.press(way) }
    tab.press("tab")
    wait(1s)

    key = ["up", "down", "up", "down", "left", "right", "enter", "space"][dice.below(8)]
    for _ in 0..=dice.below(12) {
      expect_shown_after(tab, key, edit cursor)
      expect box_of(tab, cursor).y + box_of(tab, cursor).height <= F64(height) + 1.0
    }
  }
}

test "the pointer doesn't pan the map, even on a hex that's half out of the frame" {
  tab = open_zoomed()
  before = view_of(tab)
  expect not is_in_frame(tab, at(20, 17))
  stroke(tab, [(20, 14), (20, 17)])
  expect saved(tab).land.ground[at(20, 17)] == :mountains and view_of(tab) == before
}
