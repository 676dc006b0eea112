// Hints that are taken one after another. planner.stet decides which to try.
import ./advice { Hint, does_no_harm, is_sound, keeps_locks, never_changes_what_is_locked }
import ./grid { Cell }
import ./painting { Painting }
import ./wish { Wish }
import ./world { World }

pub const most_steps = 6

pub data Step { wish: Wish, hint: Hint }

// The map that the first `count` steps leave.
spec fn map_after(count: Int, steps: [Step], painting: Painting) -> Painting {
  if count == 0 { painting } else { steps[count - 1].hint.after }
}

// How many wished hexes have their landscape, in a fresh run of the painting.
pub spec fn hexes_met(painting: Painting) -> Int {
  world = World.of(painting.land)
  painting.wishes.count((cell, wanted) => {
    painting.land.ground[cell] != :sea and wanted.suits(world.climate(cell))
  })
}

// Only `extended` can make one longer, so each step was a hint on the map before it.
pub type Chain {
  // Her own map.
  pub readonly painting: Painting,
  pub readonly steps: List<Step>,
  // How many wished hexes are granted on her map, and after all the steps.
  pub readonly granted_at_first: Int,
  pub readonly granted: Int,
}
  claim @steps.size <= most_steps
  claim every at in 0..@steps.size {
    is_sound(@steps[at].hint, @steps[at].wish, map_after(at, @steps, @painting))
  }
  // She may stop after any step.
  claim every step in @steps { does_no_harm(@painting, step.hint.after) }
  claim every step in @steps { keeps_locks(@painting, step.hint.after) }
  claim @granted_at_first == hexes_met(@painting)
  claim @granted == hexes_met(map_after(@steps.size, @steps, @painting))

pub type Plan = Chain where it.granted > it.granted_at_first

pub proof fn grants_more(plan: Plan) {
  claim 1 <= plan.steps.size <= 6
  claim hexes_met(plan.steps[plan.steps.size - 1].hint.after) > hexes_met(plan.painting)
}

// Wherever she stops, she has every landscape that she'd been granted, on the ground that she
// locked.
pub proof fn takes_nothing_from_her(plan: Plan, step: Step, cell: Cell) {
  require plan.steps.has(step)

  spec hers = plan.painting
  spec was = World.of(hers.land)
  spec now = World.of(step.hint.after.land)
  claim if hers.wishes.get(cell) is some(wanted) and was.landscape(cell) == wanted {
    now.landscape(cell) == wanted
  }

  claim if hers.locks.ground.has(cell) { now.land.ground[cell] == was.land.ground[cell] }
  claim if hers.locks.winds { now.land.winds == was.land.winds }
  claim if hers.locks.latitudes { now.land.latitudes == was.land.latitudes }
}

pub fn Chain.new(painting: Painting) -> Chain {
  claim identical(result.painting, painting) and result.steps.is_empty()

  granted = count_granted(painting)
  Chain { painting, steps: [], granted_at_first: granted, granted }
}

pub fn count_granted(painting: Painting) -> Int {
  claim result == hexes_met(painting)

  world = World.of(painting.land)
  painting.wishes.count((cell, wanted) => world.landscape(cell) == wanted)
}

// The wishes that aren't wholly granted, in the order of the list of wishes.
pub fn unmet_in(painting: Painting) -> List<Wish> {
  spec now = World.of(painting.land)
  claim result
    == wish.all_in(painting).filter(it => not it.cells.all(cell => it.is_met_at(cell, now)))

  world = World.of(painting.land)
  wish.all_in(painting).filter(it => not it.is_granted(world))
}

// Steps are known by their numbers, which count from 1.
pub fn Chain.step(self, number: Int) -> read Step {
  require 1 <= number <= @steps.size

  @steps[number - 1]
}

// The map that the first `count` steps leave.
pub fn Chain.after(self, count: Int) -> read Painting {
  require 0 <= count <= @steps.size
  claim identical(result, map_after(count, @steps, @painting))

  if count == 0 { @painting } else { @steps[count - 1].hint.after }
}

pub fn Chain.end(self) -> read Painting { @after(@steps.size) }

// This chain with one more step, for each hint that the wish has at its end, in the hints' order.
pub fn Chain.extended(self, wish: Wish) -> List<Chain> {
  proved require wish.is_painted_in(@end())
  claim every chain in result { identical(chain.painting, @painting) }

  if @steps.size == most_steps { return [] }
  found = advice.in_full(@end(), wish)
  var longer = List<Chain>()
  for hint in found.hints {
    proof never_changes_what_is_locked(found, hint)
    longer.push(@followed_by(Step { wish: copy wish, hint }))
  }

  longer
}

fn Chain.followed_by(self, step: Step) -> Chain {
  proved require @steps.size < most_steps
  proved require is_sound(step.hint, step.wish, @end())
  proved require keeps_locks(@end(), step.hint.after)
  claim identical(result.painting, @painting)

  // What the earlier steps kept of her map, this one keeps in its turn.
  prove does_no_harm(@painting, @end()) and keeps_locks(@painting, @end())
  prove does_no_harm(@painting, step.hint.after)
  Chain { ..self, steps: @steps + [step], granted: count_granted(step.hint.after) }
}
