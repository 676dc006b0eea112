// The hint or the plan's step that's being previewed, what ends that, and the world that's shown.
import ./atlas
import ./desk
import ./hints
import ./plans
import ./rules/advice { Advice, Hint }
import ./rules/grid { Cell }
import ./rules/proposal { Kind }
import ./rules/trimming { TrimmedPlan }
import ./rules/world { World }

// What she asks to see: the hint of this kind, or the plan up to the step with this number.
pub type Pick = hint(Kind) | step(Int)

// What a pick stands for, among the hints and the plan that are on offer.
pub type Preview = hint(hint: Hint, advice: Advice) | step(number: Int, plan: TrimmedPlan)

// The hexes whose ground differs from hers.
pub fn Preview.reshaped(self) -> List<Cell> {
  match self {
    :hint(hint, _) => hint.proposal.change.cells()
    :step(number, plan) => plan.reshaped(number)
  }
}

var picked: Pick? = none

pub live current: Preview? = look_up_pick()

// The world that the map shows, and that the words beside it describe.
pub live shown_world = world_to_show()

// While there are hints, each world that may be shown: her own, every hint's and every step's.
pub live possible_worlds: List<World> = if hints.advice is some(found) {
  paintings = found.hints.map(hint => hint.after) + (plans.offered?.previews() else [])
  [found.world] + paintings.map(painting => World.of(painting.land))
} else {
  []
}

fn look_up_pick() -> Preview? {
  claim if result is some(:hint(hint, advice)) {
    hints.advice == advice and advice.hints.has(hint) and @picked == Pick.hint(hint.proposal.kind)
  }

  claim if result is some(:step(number, plan)) {
    plans.offered == plan and 1 <= number <= plan.size() and not plan.left_out.has(number)
  }

  match try @picked {
    :hint(kind) => {
      advice = try hints.advice
      Preview.hint(try advice.hints.first_where(hint => hint.proposal.kind == kind), advice)
    }
    :step(number) => {
      plan = try plans.offered
      if desk.note != :wishes or not plan.can_preview(number) { return none }
      Preview.step(number, plan)
    }
  }
}

fn world_to_show() -> World {
  claim match @current {
    some(:hint(hint, _)) => result.land == hint.after.land
    some(:step(number, plan)) => plan.after(number)?.land == result.land
    none => result.land == atlas.painting.land
  }

  match @current {
    some(:hint(hint, _)) => World.of(hint.after.land)
    some(:step(number, plan)) =>
      World.of(plan.after(number)?.land else panic("a previewed step has a map"))
    none => atlas.world
  }
}

pub fn is_of(pick: Pick) -> Bool { @picked == pick and @current is not none }

// Starts a preview in place of any other, or with none, ends it.
pub fn show(pick: Pick?) {
  // It neither saves a painting nor drafts one.
  claim never uses Storage
  claim never uses atlas.sketch

  @picked = pick
}

// A preview is hidden as soon as its hint or step isn't on offer. These two tasks end it for good,
// so that it doesn't come back with them.

// A hint's ends when the map, the chosen wish or the panel changes, and as a stroke ends.
task end_preview_of_hint {
  run while not atlas.has_stroke
  restart on atlas.painting, atlas.chosen_wish, desk.note

  claim never uses Storage
  claim never uses atlas.sketch

  if @picked is some(:hint(_)) { @picked = none }
}

// The plan has gone, another panel is open, or the ticks leave the step with no preview.
live has_lost_step = @picked is some(:step(_)) and @current is none

// A step's outlasts choosing another wish, but ends as soon as a stroke begins.
task end_preview_of_step {
  restart on @has_lost_step, atlas.has_stroke

  if @picked is some(:step(_)) { @picked = none }
}
