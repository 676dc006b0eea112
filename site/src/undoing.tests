// What one change is, and how far back Undo goes.
import test_tabs { BrowserTab, css, open_tab, role }
import ./page { open_with, saved, start_new, stroke }
import ./rules/fixtures { at }
import ./rules/geography { Geography }
import ./rules/grid { Compass }
import ./rules/painting { Painting }
import ./rules/wish

with test_tabs

// A strip of land west of the map's middle, which is quick to draw.
fn open_isle() -> BrowserTab {
  var painting = Painting("Isle", Geography.all_of(:sea))
  for column in 12..=20 { painting.shape(at(column, 14), :plains) }
  open_with(painting)
}

test "a replaced map comes back after 1,999 more changes" {
  set_time_limit(3m)
  tab = open_tab("/")
  tab.type("Map's title", "Eldermoor")
  start_new(tab, "Empty ocean")
  tab.click("Replace")
  tab.click("Winds & latitudes")
  tab.focus("Lock the winds")
  for _ in 0..1999 { tab.press("space") }
  for _ in 0..1999 { tab.press("ctrl+z") }
  expect tab.value("Map's title") == ""
  tab.press("ctrl+z")
  expect tab.value("Map's title") == "Eldermoor"
  expect tab.count(css(".town")) == 4 and wish.all_in(saved(tab)).size == 3
}

test "holding an arrow key on the latitude slider is one change" {
  tab = open_tab("/")
  tab.click("Winds & latitudes")
  tab.focus("Southern edge")
  tab.key_down("left")
  for _ in 0..19 { tab.key_repeat("left") }
  tab.key_up("left")
  expect tab.texts(css(".span")) == ["From 12° S at the bottom to 62° N at the top"]
  tab.click("Undo")
  expect tab.texts(css(".span")) == ["From 8° N at the bottom to 62° N at the top"]
  expect tab.is_disabled("Undo")
}

test "a held key's change ends when the focus leaves, and the next key's is another" {
  tab = open_isle()
  tab.click("Winds & latitudes")
  tab.focus("Southern edge")
  tab.key_down("left")
  tab.key_down("pagedown")
  tab.key_up("left")
  tab.key_repeat("pagedown")
  tab.focus("Help")
  tab.key_up("pagedown")
  slid = tab.value("Southern edge")
  for degrees in ["20", "10"] { tab.type("Southern edge", degrees) }
  for degrees in ["20", slid, "24", "25"] {
    tab.click("Undo")
    expect tab.value("Southern edge") == degrees
  }
}

// It leaves the focus in the new town's name.
fn retitle_and_found_town() -> BrowserTab {
  tab = open_tab("/")
  tab.type("Map's title", "Eldermoor")
  tab.click("Towns")
  stroke(tab, [(15, 9)])
  tab
}

const old_towns: List<Text> = ["Ambrath", "Kessary", "Gullhaven", "Port Sel"]

fn expect_map(tab: BrowserTab, title: Str, new_towns: [Text]) {
  expect tab.value("Map's title") == title and saved(tab).title == title
  expect tab.texts(css(".town")) == old_towns + new_towns
}

test "Ctrl+Z just after founding a town removes the town, and leaves the title" {
  reloads = each(true, false)
  tab = retitle_and_found_town()
  founded = tab.value("Town's name")
  tab.press("ctrl+z")
  expect_map(tab, "Eldermoor", [])
  if reloads { tab.reload() } else { tab.press("ctrl+shift+z") }
  expect_map(tab, "Eldermoor", if reloads { [] } else { [founded] })
}

test "Ctrl+Z takes back a town's name, then the town, and then the title" {
  tab = retitle_and_found_town()
  founded = tab.value("Town's name")
  tab.type("Town's name", "Vell")
  tab.press("ctrl+z")
  expect_map(tab, "Eldermoor", [founded])
  expect tab.value("Town's name") == founded
  tab.press("ctrl+z")
  expect_map(tab, "Eldermoor", [])
  tab.press("ctrl+z")
  expect_map(tab, "The Realm of Ambrath", [])
}

test "Ctrl+Z under a dialog takes back nothing" {
  tab = retitle_and_found_town()
  tab.type("Town's name", "Vell")
  tab.click("Help")
  tab.press("ctrl+z")
  tab.click("Back to the map")
  expect_map(tab, "Eldermoor", ["Vell"])
}

test "Undo goes back one change at a time, just as far as the page says" {
  set_time_limit(5m)
  tab = open_isle()
  start_new(tab, "Empty ocean")
  expect tab.has_text(role(:dialog), "your last 2,000 changes")
  tab.click("Cancel")
  tab.click("Help")
  expect tab.has_text(role(:dialog), "your last 2,000 changes")
  tab.click("Back to the map")

  // Each change moves the southern edge by a degree, back and forth between 25° N and 25° S.
  tab.click("Winds & latitudes")
  tab.focus("Southern edge")
  for made in 0..=2000 {
    tab.press(if made % 100 < 50 { "left" } else { "right" })
  }

  for made in reverse 1..=2000 {
    tab.press("ctrl+z")
    expect saved(tab).land.latitudes.south == (made % 100 - 50).abs() - 25
  }

  expect tab.is_disabled("Undo")
}

type Repeats = Int where 0 <= it < 3

table Edge | label: Str {
  south    | "Southern edge"
  north    | "Northern edge"
}

type SliderKey = left | right | up | down

// Each of these is one change to her, if it changes anything. It leaves the focus where it falls.
type Change =
  | paint
  | hold(Edge, SliderKey, Repeats)
  | set_edge(Edge)
  | turn_wind(Compass)
  | retitle
  | found_town
  | rename_town

fn make(change: Change, tab: BrowserTab, number: Int) {
  match change {
    :paint => use_on_next_hex(tab, "Paint land")
    :hold(edge, key, repeats) => {
      open_skies(tab)
      tab.focus(edge.label)
      tab.key_down(key.name)
      for _ in 0..repeats { tab.key_repeat(key.name) }
      tab.key_up(key.name)
    }
    :set_edge(edge) => {
      open_skies(tab)
      tab.type(edge.label, "{if edge == :south { -number } else { 60 + number }}")
    }
    :turn_wind(from) => {
      open_skies(tab)
      tab.click("Summer wind from the {from.name}")
    }
    :retitle => retype(tab, "Map's title", "Draft {number}")
    :found_town => use_on_next_hex(tab, "Towns")
    :rename_town => if tab.count(css("#town-name")) == 1 {
      retype(tab, "Town's name", "Ys {number}")
    }
  }
}

fn use_on_next_hex(tab: BrowserTab, tool: Str) {
  tab.click(tool)
  for key in ["left", "enter"] { tab.press_in(css(".surface"), key) }
}

fn open_skies(tab: BrowserTab) {
  if tab.count(css(".span")) == 0 { tab.click("Winds & latitudes") }
}

// All that's typed in a field without leaving it is one change, so this leaves it first.
fn retype(tab: BrowserTab, field: Str, text: Str) {
  tab.focus("Help")
  tab.type(field, text)
}

// A key is pressed wherever the last step left the focus, even with nothing to undo or redo.
type Way = button | key

type Step = change(Change) | undo(Way) | redo(Way)

// Every map that she has had, and which of them is open.
data Model { maps: List<Painting>, open: Int = 0 }

fn Model.take_step(edit self, step: Step, tab: BrowserTab, number: Int) {
  match step {
    :change(change) => {
      make(change, tab, number)
      if saved(tab) != @maps[@open] {
        @open += 1
        @maps.truncate(@open)
        @maps.push(saved(tab))
      }
    }
    :undo(way) => {
      if way == :key { tab.press("ctrl+z") } else if @open > 0 { tab.click("Undo") }
      @open = max(@open - 1, 0)
    }
    :redo(way) => {
      last = @maps.size - 1
      if way == :key { tab.press("ctrl+shift+z") } else if @open < last { tab.click("Redo") }
      @open = min(@open + 1, last)
    }
  }

  is_same_map = saved(tab) == @maps[@open]
  expect is_same_map and tab.value("Map's title") == @maps[@open].title
  expect tab.is_enabled("Undo") == (@open > 0)
    and tab.is_enabled("Redo") == (@open < @maps.size - 1)
}

type Steps = List<Step> where it.size <= 6

test "whatever she has done, Undo's key or button takes back her last change and nothing else" (
  first: Change,
  second: Change,
  steps: Steps,
  way: Way,
) {
  set_time_limit(3m)
  tab = open_isle()
  var model = Model { maps: [saved(tab)] }
  opening: List<Step> = [:change(first), :change(second)]
  for number, step in opening + steps { model.take_step(step, tab, number) }
  while model.open > 0 { model.take_step(:undo(way), tab, 0) }
}
