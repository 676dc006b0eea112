// Which wish stays chosen, through drawn sessions that paint over, join, split and undo wishes.
import test_tabs { BrowserTab, css }
import ./page { open_with, saved }
import ./rules/fixtures { at }
import ./rules/geography { Geography }
import ./rules/painting { Painting }
import ./rules/wish { Wish }

with test_tabs

// The map is five hexes in a row, which begin at the cursor's first place.
type Place = Int where 0 <= it < 5

type Step = dab(Place, is_tundra: Bool) | erase(Place) | click(Place) | undo | redo

fn strip() -> Painting {
  var painting = Painting("Strip", Geography.all_of(:sea))
  for place in 0..5 { painting.shape(at(20 + place, 14), :plains) }
  for place in [0, 2] { painting.wish(at(20 + place, 14), :desert) }
  painting.wish(at(23, 14), :tundra)
  painting.lock_winds(true)
  painting.lock_latitudes(true)
  painting
}

fn shown(tab: BrowserTab) -> Wish? {
  wishes = wish.all_in(saved(tab))
  for index, it in wishes {
    if tab.count(css(".wishes li:nth-child({index + 1}) [aria-pressed=true]")) == 1 {
      return copy it
    }
  }

  none
}

data Model {
  cursor: Int = 0,
  // The wish that she last painted or clicked, with every hex that it has had, until none is left.
  hers: Wish? = none,
  // The wish that was chosen, if the last step was a dab that made it larger.
  grown: Wish? = none,
}

fn Model.use_brush(edit self, tab: BrowserTab, paint: Str, place: Int) {
  tab.click(paint)
  tab.focus(css(".surface"))
  for _ in 0..(place - @cursor).abs() {
    tab.press(if place < @cursor { "left" } else { "right" })
  }

  @cursor = place
  tab.press("enter")
}

fn Model.take_step(edit self, step: Step, tab: BrowserTab) {
  (before, grown) = (shown(tab), @grown.take())
  match step {
    :dab(place, is_tundra) => {
      @use_brush(tab, if is_tundra { "Tundra" } else { "Desert" }, place)
      @hers = wish.all_in(saved(tab)).first_where(it => it.cells.has(at(20 + place, 14)))
      if (before, @hers) is (some(was), some(now)) and was.landscape == now.landscape {
        if was != now and was.cells.all(cell => now.cells.has(cell)) { @grown = was }
      }
    }
    :erase(place) => @use_brush(tab, "Erase", place)
    :click(row) => if wish.all_in(saved(tab)).get(row) is some(clicked) {
      tab.click(css(".wishes li:nth-child({row + 1}) button"))
      @hers = clicked
    }
    :undo => {
      if tab.is_enabled("Undo") { tab.click("Undo") }
      if grown is not none { expect shown(tab) == grown }
    }
    :redo => tab.press("ctrl+shift+z")
  }

  hers = @hers.take() else return
  left = hers.cells.filter(cell => saved(tab).wishes.get(cell) == hers.landscape)
  if left.is_empty() { return }
  now = shown(tab) else panic("no wish is chosen")
  expect now.cells.any(cell => left.has(cell))
  @hers = Wish { ..hers, cells: Set.of(hers.cells + now.cells).keys() }
}

fn play(steps: [Step]) {
  tab = open_with(strip())
  tab.click("Paint wishes")
  tab.press_in(css(".surface"), "right")
  var model = Model {}
  for step in steps { model.take_step(step, tab) }
  while tab.is_enabled("Undo") { model.take_step(:undo, tab) }
}

type Steps = List<Step> where it.size <= 8

test "whatever she paints or undoes, her last wish is chosen for as long as any of it is left" (
  steps: Steps,
) {
  set_time_limit(3m)
  play(steps)
}

test "that holds if Undo first gives a wish hexes, and then takes all that it had" {
  play([:dab(4, true), :erase(3), :click(2), :undo, :undo])
}
