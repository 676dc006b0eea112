// Drawn sessions with the plan, in which the page is compared with a plain model after each step.
import json
import test_tabs { BrowserTab, css, role, wait }
import ./page { counts, findings, open_with, preview_step, saved, toggle_step }
import ./rules/fixtures { at }
import ./rules/geography { Geography }
import ./rules/grid { Cell }
import ./rules/landscape { Landscape }
import ./rules/painting { Painting }
import ./rules/plan { Plan }
import ./rules/planner { plan_for }
import ./rules/trimming { by_titles }
import ./rules/wish
import ./rules/world { World }
import ./wording

with test_tabs

const isles: List<(Cell, Landscape)> = [(at(10, 6), :tundra), (at(25, 12), :pinewood)]

// Only higher ground can help these wishes, so a search is quick.
fn archipelago() -> Painting {
  var painting = Painting("Isles", Geography.all_of(:sea))
  for (cell, wanted) in isles {
    painting.shape(cell, :plains)
    painting.wish(cell, wanted)
  }

  painting.lock_winds(true)
  painting.lock_latitudes(true)
  painting
}

type Pick = Int where 0 <= it < 2

type Step =
  | ask
  | stop
  | choose(Pick)
  | preview(Pick)
  | toggle_step(Pick)
  | keep
  | apply
  | undo
  | retitle
  | toggle_lock_in_another_tab(Pick)

// A hurried step is followed by the next before any search has done a round.
data Move { step: Step, is_hurried: Bool = false }

data Model {
  painting: Painting = archipelago(),
  past: List<Painting> = [],
  is_searching: Bool = false,
  is_answered: Bool = false,
  // How many steps are previewed.
  previewed: Int = 0,
  left_out: List<Int> = [],
}

fn Model.plan(self) -> Plan? {
  if @is_answered { plan_for(@painting) } else { none }
}

fn Model.after(self, count: Int) -> Painting {
  found = @plan() else return copy @painting
  by_titles(found, @left_out, count) else panic("the latitudes are locked")
}

fn Model.change_to(edit self, painting: Painting) {
  self = Model { painting, past: @past + [@painting] }
}

fn Model.can_ask(self) -> Bool {
  world = World.of(@painting.land)
  is_any_unmet = isles.any(((cell, wanted)) => world.landscape(cell) != wanted)
  is_any_unmet and not @is_searching and @plan() is none
}

fn Model.take_step(edit self, step: Step, tab: BrowserTab) {
  size = @plan()?.steps.size else 0
  match step {
    :ask => if @can_ask() {
      tab.click(role(:button, "Plan for all wishes"))
      (@is_searching, @is_answered) = (true, false)
    }
    :stop => if @is_searching {
      tab.click("Stop")
      @is_searching = false
    }
    :choose(pick) => tab.click(css(".wishes li:nth-child({pick + 1}) button"))
    :preview(pick) => if size > 0 {
      number = pick % size + 1
      if @left_out.has(number) { return }
      preview_step(tab, number)
      @previewed = if @previewed == number { 0 } else { number }
    }
    :toggle_step(pick) => if size > 0 {
      number = pick % size + 1
      toggle_step(tab, number)
      if @left_out.has(number) {
        @left_out.retain(it => it != number)
      } else {
        @left_out.push(number)
      }

      if @previewed == number { @previewed = 0 }
    }
    :keep => if @previewed > 0 {
      tab.click("Keep it")
      @change_to(@after(@previewed))
    }
    :apply => if size > @left_out.size {
      tab.click("Apply plan")
      @change_to(@after(size))
    }
    :undo => if @past.pop() is some(earlier) {
      tab.click("Undo")
      self = Model { painting: earlier, past: @past }
    }
    :retitle => {
      var retitled = copy @painting
      retitled.retitle("{@painting.title}!")
      tab.type("Map's title", retitled.title)
      tab.press("enter")
      @change_to(retitled)
    }
    :toggle_lock_in_another_tab(pick) => {
      var toggled = copy @painting
      toggled.lock_ground(isles[pick].0, not @painting.locks.ground.has(isles[pick].0))
      tab.store(:local, "painting", json.encode(toggled))
      self = Model { painting: toggled }
    }
  }
}

fn expect_same(tab: BrowserTab, model: Model) {
  is_same_map = saved(tab) == model.painting
  expect is_same_map and tab.is_disabled("Undo") == model.past.is_empty()

  shown = World.of(model.after(model.previewed).land)
  expect counts(tab) == wish.all_in(model.painting).map(it => "{it.granted(shown)} of 1")
  expect tab.count(css(".preview")) == min(model.previewed, 1)
  expect tab.is_visible("Stop") == model.is_searching
  expect (tab.count(role(:button, "Plan for all wishes")) == 1) == model.can_ask()

  titles = tab.texts(css(".planning h3"))
  if model.plan() is some(found) {
    expect titles == List.filled_by(found.steps.size, index => wording.step_title(found, index + 1))
    for index, title in titles {
      is_left_out = model.left_out.has(index + 1)
      expect tab.is_checked("Leave out step {index + 1}: {title}") == is_left_out
      expect tab.is_disabled("Preview step {index + 1}: {title}") == is_left_out
    }

    // Each step grants an isle of its own, so any that's left is a plan.
    is_any_left = found.steps.size > model.left_out.size
    (hers, last) = (model.painting, model.after(found.steps.size))
    figures = "{wording.plan_gain(hers, last)} {wording.plan_cost(hers, last)}"
    expect findings(tab)[0]
      == if is_any_left { figures } else { wording.nothing_to_apply(:no_step_left) }
    expect tab.is_visible("Apply plan") == is_any_left
  } else {
    expect titles == []
    expect findings(tab).has(wording.no_plan(model.painting)) == model.is_answered
  }
}

fn play(moves: [Move]) -> Model {
  tab = open_with(archipelago())
  var model = Model {}
  for move in moves {
    model.take_step(move.step, tab)
    wait(if move.is_hurried { 1ms } else { 1s })
    if model.is_searching and not move.is_hurried {
      (model.is_searching, model.is_answered) = (false, true)
    }

    expect_same(tab, model)
  }

  model
}

type Moves = List<Move> where it.size <= 7

test "whatever she does, the plan is for her map and locks, and only taking it changes them" (
  is_hurried: Bool,
  moves: Moves,
) {
  set_time_limit(3m)
  _ = play([Move { step: :ask, is_hurried }] + moves)
}

test "a plan is kept a step at a time, around a lock from another tab" {
  steps: List<Step> = [
    :ask, :preview(1), :toggle_lock_in_another_tab(1), :ask, :preview(0), :keep, :ask,
    :toggle_lock_in_another_tab(1), :ask, :apply,
  ]
  world = World.of(play(steps.map(step => Move { step })).painting.land)
  expect isles.all(((cell, wanted)) => world.landscape(cell) == wanted)
}

test "ticks aren't undone, and another tab's change takes them away with the plan" {
  steps: List<Step> = [
    :retitle, :ask, :toggle_step(0), :undo, :ask, :toggle_step(1), :toggle_lock_in_another_tab(0),
    :toggle_lock_in_another_tab(0), :ask, :preview(1), :toggle_step(0), :keep,
  ]
  world = World.of(play(steps.map(step => Move { step })).painting.land)
  expect isles.count(((cell, wanted)) => world.landscape(cell) == wanted) == 1
}
