// Drawn sessions with the hints, in which the page is compared with a plain model after each step.
import json
import test_tabs { BrowserTab, css, open_tab, wait }
import ./page { card_text, counts, saved }
import ./rules/advice { Advice, Hint, advice_for }
import ./rules/grid { Compass }
import ./rules/painting { Painting }
import ./rules/sample
import ./rules/wish { Wish }
import ./rules/world { World }
import ./wording

with test_tabs

type Pick = Int where 0 <= it < 3

type Step =
  | choose(Pick)
  | preview(Pick)
  | apply(Pick)
  | keep
  | back
  | undo
  | turn_wind(Compass)
  | turn_wind_in_another_tab(Compass)

// A hurried step is followed by the next while the search that it began is still going.
data Move { step: Step, is_hurried: Bool = false }

data Model {
  painting: Painting = sample.painting(),
  past: List<Painting> = [],
  chosen: Int = 0,
  previewed: Hint? = none,
}

// No step moves a wish, so the sample's three keep their places in the list.
fn Model.wish(self) -> Wish { wish.all_in(@painting)[@chosen] }

fn Model.advice(self) -> Advice {
  untried = Advice(@painting, @wish())
  if @wish().is_granted(untried.world) { untried } else { advice_for(@painting, @wish()) }
}

fn Model.change_to(edit self, painting: Painting) {
  if painting != @painting { @past.push(@painting) }
  @painting = painting
  @previewed = none
}

fn Model.turned(self, from: Compass) -> Painting {
  var turned = copy @painting
  turned.set_winds(@painting.land.winds.turned(:summer, from))
  turned
}

// `advice` is what the page was offering before the step.
fn Model.take_step(edit self, step: Step, tab: BrowserTab, advice: Advice) {
  offered = tab.count(css(".hints li"))
  match step {
    :choose(at) => {
      tab.click(css(".wishes li:nth-child({at + 1}) button"))
      if at != @chosen { @previewed = none }
      @chosen = at
    }
    :preview(at) => if offered > 0 {
      hint = advice.hints[at % offered]
      tab.click("Preview: {wording.title(hint, advice)}")
      @previewed = if @previewed == hint { none } else { hint }
    }
    :apply(at) => if offered > 0 {
      hint = advice.hints[at % offered]
      tab.click("Apply: {wording.title(hint, advice)}")
      @change_to(hint.proposal.change.applied_to(@painting))
    }
    :keep => if @previewed is some(hint) {
      tab.click("Keep it")
      @change_to(hint.proposal.change.applied_to(@painting))
    }
    :back => if @previewed.take() is not none { tab.click("Back to my map") }
    :undo => if @past.pop() is some(earlier) {
      tab.click("Undo")
      @painting = earlier
      @previewed = none
    }
    :turn_wind(from) => {
      tab.click("Winds & latitudes")
      tab.click("Summer wind from the {from.name}")
      tab.click("Wishes")
      @change_to(@turned(from))
    }
    :turn_wind_in_another_tab(from) => if @turned(from) != @painting {
      self = Model { painting: @turned(from), chosen: @chosen }
      tab.store(:local, "painting", json.encode(@painting))
    }
  }
}

fn expect_same_map(tab: BrowserTab, model: Model) {
  is_unsaved = tab.stored(:local, "painting") is none
  is_same = model.painting == if is_unsaved { sample.painting() } else { saved(tab) }
  expect is_same and tab.is_disabled("Undo") == model.past.is_empty()

  shown = World.of(model.previewed?.after.land else model.painting.land)
  expect counts(tab)
    == wish.all_in(model.painting).map(it => "{it.granted(shown)} of {it.cells.size}")
  expect tab.count(css(".preview")) == if model.previewed is none { 0 } else { 1 }
}

fn play(moves: [Move]) {
  tab = open_tab("/")
  wait(1s)
  var model = Model {}, advice = model.advice()
  for move in moves {
    model.take_step(move.step, tab, advice)
    wait(if move.is_hurried { 3ms } else { 1s })
    expect_same_map(tab, model)

    if advice.painting != model.painting or advice.wish != model.wish() { advice = model.advice() }
    cards = tab.texts(css(".hints h3, .hints li p"))
    if move.is_hurried and cards.is_empty() { continue }
    expect cards
      == advice.hints.flat_map(hint => [wording.title(hint, advice), card_text(hint, advice)])
  }
}

type Moves = List<Move> where it.size <= 8

test "whatever she does, the hints are for her map and wish, and only taking one changes it" (
  moves: Moves,
) {
  set_time_limit(3m)
  play(moves)
}

test "another tab's change ends a preview, and isn't erased by the next hint that's taken" {
  steps: List<Step> = [:preview(0), :turn_wind_in_another_tab(:west), :preview(1), :keep, :undo]
  play(steps.map(step => Move { step }))
}

test "a search that's overtaken offers nothing, and a preview doesn't come back with its map" {
  play([
    Move { step: :preview(0) },
    Move { step: :choose(1), is_hurried: true },
    Move { step: :choose(0), is_hurried: true },
    Move { step: :preview(1) },
    Move { step: :turn_wind(:north), is_hurried: true },
    Move { step: :turn_wind_in_another_tab(:south), is_hurried: true },
    Move { step: :turn_wind_in_another_tab(:southwest) },
    Move { step: :apply(2), is_hurried: true },
    Move { step: :undo },
  ])
}
