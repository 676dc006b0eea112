import json
import test_tabs { BrowserTab, css, open_tab }
import ../page {
  download, lock_around_kessary, lock_skies, open_coast, open_file, saved, start_new, stroke,
}
import ../rules/fixtures { at }
import ../rules/grid
import ../rules/painting { Locks }
import ../rules/sample

with test_tabs

fn padlocks(tab: BrowserTab) -> Int {
  (tab.attribute(css(".padlocks"), "d") else "").bytes.count(it => it == 'M')
}

test "the broad brush on Kessary locks 14 hexes of land, and changes no landscape" {
  tab = open_tab("/")
  legend = tab.texts(css(".legend li"))
  lock_around_kessary(tab)
  (painting, locked) = (saved(tab), saved(tab).locks.ground.keys().sorted())
  expect locked == grid.disc(at(35, 14), 2).filter(cell => not painting.land.is_sea(cell))
  expect locked.size == 14 and locked.count(cell => painting.wishes.has(cell)) == 4
  expect painting.land == sample.painting().land and tab.texts(css(".legend li")) == legend
  expect padlocks(tab) == 14 and tab.attribute(css(".fence"), "d") == outline.around_cells(locked)

  tab.click("Unlock")
  tab.click("Medium brush")
  stroke(tab, [(35, 14)])
  expect padlocks(tab) == 9  // Two of the seven hexes under the brush are sea.
  tab.click("Undo")
  expect padlocks(tab) == 14
  tab.click("Undo")
  expect padlocks(tab) == 0 and saved(tab) == sample.painting()
}

test "the keyboard locks a hex, and the readout says which are locked" {
  tab = open_coast()
  tab.press("k")
  for key in ["left", "enter"] { tab.press_in(css(".surface"), key) }
  expect saved(tab).locks.ground.keys() == [at(20, 14)]
  expect tab.has_text(css(".readout"), "a year · Locked")
  tab.press("left")
  expect not tab.has_text(css(".readout"), "Locked")
}

test "the winds and the latitudes are locked separately, and she can still change them" {
  tab = open_coast()
  tab.click("Winds & latitudes")
  tab.click("Lock the winds")
  tab.click("Summer wind from the north")
  expect saved(tab).land.winds.summer == :north and saved(tab).locks == Locks { winds: true }

  tab.click("Lock the latitudes")
  tab.click("Lock the winds")
  tab.type("Southern edge", "10")
  expect saved(tab).land.latitudes.south == 10 and saved(tab).locks == Locks { latitudes: true }

  for _ in 0..3 { tab.click("Undo") }
  expect tab.is_checked("Lock the winds") and not tab.is_checked("Lock the latitudes")
}

test "her own brush paints locked ground, and only the sea takes its lock" {
  tab = open_tab("/")
  lock_around_kessary(tab)
  for control in ["Paint land", "Fine brush", "Hills"] { tab.click(control) }
  stroke(tab, [(34, 14)])
  expect saved(tab).land.ground[at(34, 14)] == :hills and padlocks(tab) == 14
  tab.click("Sea")
  stroke(tab, [(34, 14)])
  expect padlocks(tab) == 13 and not saved(tab).locks.ground.has(at(34, 14))
  tab.click("Undo")
  expect padlocks(tab) == 14
}

test "locks outlast a reload and a map file, and aren't in the saved picture" {
  set_time_limit(2m)
  tab = open_tab("/")
  unlocked_picture = download(tab, "Picture of the map").body
  lock_around_kessary(tab)
  lock_skies(tab, ["winds"])
  is_same_picture = download(tab, "Picture of the map").body == unlocked_picture
  expect is_same_picture

  tab.reload()
  other = open_tab("/", browser: "laptop")
  open_file(other, "map.json", download(tab, "Map file, to open again").body)
  for opened in [tab, other] {
    opened.click("Winds & latitudes")
    expect padlocks(opened) == 14
    expect opened.is_checked("Lock the winds") and not opened.is_checked("Lock the latitudes")
  }
}

test "a new map has no locks, and nor does a file from before there were any" {
  (before_locks, _) = json.encode(sample.painting()).cut_text(`,"locks":`)
  tab = open_tab("/")
  lock_skies(tab, ["winds", "latitudes"])
  open_file(tab, "map.json", (before_locks + "}").bytes)
  tab.click("Replace")
  expect saved(tab) == sample.painting() and saved(tab).locks == Locks {}

  tab.click("Undo")
  start_new(tab, "Random continent")
  tab.click("Replace")
  expect saved(tab).locks == Locks {}
}
