// Steps and questions that the page's tests share.
import json
import test_tabs { BrowserTab, TestFile, becomes_true, css, open_blank_tab, open_tab, role, wait }
import ./drawing/layout
import ./rules/advice { Advice, Hint }
import ./rules/fixtures { at, west_coast }
import ./rules/painting { Painting }
import ./wording

pub fn open_with(painting: Painting) -> BrowserTab {
  tab = open_blank_tab()
  tab.store(:local, "painting", json.encode(painting))
  tab.visit("/")
  tab
}

// The sample, once the desert's hints have been found.
pub fn open_sample() -> BrowserTab {
  tab = open_tab("/")
  wait(1s)
  tab
}

// The sample, on a touch screen of this size.
pub fn open_on_phone(width: Int, height: Int) -> BrowserTab {
  tab = open_blank_tab()
  tab.add_touch_screen()
  tab.resize(width, height)
  tab.visit("/")
  tab
}

// The map that's in the browser's storage.
pub fn saved(tab: BrowserTab) -> Painting {
  text = tab.stored(:local, "painting") else panic("nothing has been saved")
  json.try_decode<Painting>(text) else panic("what was saved can't be read")
}

// Picks this item of the Save menu, and returns the one file that it gives.
pub fn download(tab: BrowserTab, item: Str) -> TestFile {
  earlier = tab.downloads().size
  tab.click("Save")
  tab.click(item)
  expect becomes_true(30s, () => tab.downloads().size == earlier + 1)
  tab.downloads()[earlier]
}

pub fn open_file(tab: BrowserTab, name: Str, body: [u8]) {
  tab.add_file(name, "application/json", body)
  tab.type(css("input[type=file]"), name)
}

// Picks this item of the New menu, which may then ask whether to replace her map.
pub fn start_new(tab: BrowserTab, item: Str) {
  tab.click("New")
  tab.click(item)
}

pub fn point(tab: BrowserTab, column: Int, row: Int) {
  middle = layout.center(at(column, row))
  tab.point_at(css(".surface"), F64(middle.x), F64(middle.y))
}

// Presses on the first hex, drags through the others, and lets go.
pub fn stroke(tab: BrowserTab, hexes: [(Int, Int)]) {
  for index, (column, row) in hexes {
    point(tab, column, row)
    if index == 0 { tab.pointer_down() }
  }

  tab.pointer_up()
}

// Plains at 40 degrees, with a sea to the west and a west wind all year.
pub fn open_coast() -> BrowserTab { open_with(Painting("Coast", west_coast())) }

// How many separate patches the map has in this color.
pub fn patches(tab: BrowserTab, color: Str) -> Int {
  path = tab.attribute(css(".picture path[fill='{color}']"), "d") else panic("it has no shape")
  path.bytes.count(it => it == 'M')
}

// Each wish's count of granted hexes, as in "0 of 12".
pub fn counts(tab: BrowserTab) -> List<Text> { tab.texts(css(".wishes .badge")) }

// The chosen wish's name and count.
pub fn chosen_row(tab: BrowserTab) -> List<Text> { tab.texts(css(".wishes [aria-pressed=true]")) }

// What a hint's card should say below its title.
pub fn card_text(hint: Hint, advice: Advice) -> Text {
  figures = "{wording.gain(hint, advice)} {wording.cost(hint, advice)}"
  if wording.warning(hint, advice) is some(warning) { "{figures} {warning}" } else { figures }
}

// One press of the broad brush, on the sample map.
pub fn lock_around_kessary(tab: BrowserTab) {
  tab.click("Locks")
  tab.click("Broad brush")
  stroke(tab, [(35, 14)])
}

// Locks "winds", "latitudes" or both, and goes back to the wishes.
pub fn lock_skies(tab: BrowserTab, parts: [Str]) {
  tab.click("Winds & latitudes")
  for part in parts { tab.click("Lock the {part}") }
  tab.click("Wishes")
}

pub fn ask_for_plan(tab: BrowserTab) {
  tab.click(role(:button, "Plan for all wishes"))
  wait(1s)
}

// The sample, once its plan has been found.
pub fn open_planned() -> BrowserTab {
  tab = open_tab("/")
  ask_for_plan(tab)
  tab
}

pub fn preview_step(tab: BrowserTab, number: Int) {
  tab.click(css(".planning li:nth-child({number}) button"))
}

// Leaves the step out, or puts it back.
pub fn toggle_step(tab: BrowserTab, number: Int) {
  tab.click(css(".planning li:nth-child({number}) input"))
}

// The sample is shown as it is, with no trace of a preview.
pub fn expect_her_own_map(tab: BrowserTab) {
  expect counts(tab) == ["0 of 12", "0 of 7", "5 of 5"]
  expect tab.count(css(".footprint, .preview, .panel .icon[aria-pressed=true]")) == 0
}

// Each step's title and second line.
pub fn steps(tab: BrowserTab) -> List<Text> { tab.texts(css(".planning li :is(h3, p)")) }

// The lines below a plan's steps, or what's said in their place.
pub fn findings(tab: BrowserTab) -> List<Text> { tab.texts(css(".findings p")) }
