// The hint or the plan's step that's being previewed, what ends that, and the world that's shown.
import ./atlas
import ./desk
import ./hints
import ./plans
import ./rules/geography { Geography }
import ./rules/grid { Cell }
import ./rules/proposal { Kind }
import ./rules/vetting { Flaw }
import ./rules/world { World }
import ./wording

// What she asks to see: the hint of this kind, or the plan up to the step with this number.
pub type Pick = hint(Kind) | step(Int)

pub data Preview {
  pick: Pick,
  title: Text,
  land: Geography,
  // The hexes whose ground differs from hers.
  reshaped: List<Cell>,
  // Why she can't keep it. A hint never has a flaw.
  flaw: Flaw? = none,
}

var picked: Pick? = none

pub live current: Preview? = look_up_pick()

// The world that the map shows, and that the words beside it describe.
pub live shown_world = world_to_show()

// While there are hints, each world that may be shown: her own, every hint's and every step's.
pub live possible_worlds: List<World> = if hints.advice is some(found) {
  paintings = found.hints.map(hint => hint.after) + (plans.offered?.previews() else [])
  [found.world] + paintings.map(painting => World.of(painting.land))
} else {
  []
}

fn look_up_pick() -> Preview? {
  claim if result is some(shown) {
    @picked == shown.pick and match shown.pick {
      :hint(kind) => hints.advice is some(found)
        and found.hints.any(hint => hint.proposal.kind == kind and hint.after.land == shown.land)
      :step(number) => plans.offered is some(plan)
        and 1 <= number <= plan.size()
        and not plan.left_out.has(number)
        and plan.after(number)?.land == shown.land
    }
  }

  match try @picked {
    :hint(kind) => of_hint(kind)
    :step(number) => of_step(number)
  }
}

fn of_hint(kind: Kind) -> Preview? {
  found = try hints.advice
  hint = try found.hints.first_where(it => it.proposal.kind == kind)
  Preview {
    pick: :hint(kind),
    title: wording.title(hint, found),
    land: hint.after.land,
    reshaped: hint.proposal.change.cells(),
  }
}

fn of_step(number: Int) -> Preview? {
  plan = try plans.offered
  if desk.note != :wishes or not plan.can_preview(number) { return none }
  Preview {
    pick: :step(number),
    title: wording.step_title(plan.found, number),
    land: plan.after(number)?.land else panic("it can be previewed"),
    reshaped: plan.reshaped(number),
    flaw: vetting.flaw_up_to(plan, number),
  }
}

fn world_to_show() -> World {
  claim result.land == (@current?.land else atlas.painting.land)

  if @current is some(shown) { World.of(shown.land) } else { atlas.world }
}

// Starts a preview in place of any other, or with none, ends it.
pub fn show(pick: Pick?) {
  // It neither saves a painting nor drafts one.
  claim never uses Storage
  claim never uses atlas.sketch

  @picked = pick
}

// A preview is hidden as soon as its hint or step isn't on offer. These two tasks end it for good,
// so that it doesn't come back with them.

// A hint's ends when the map, the chosen wish or the panel changes, and as a stroke ends.
task end_preview_of_hint {
  run while not atlas.has_stroke
  restart on atlas.painting, atlas.chosen_wish, desk.note

  claim never uses Storage
  claim never uses atlas.sketch

  if @picked is some(:hint(_)) { @picked = none }
}

// The plan has gone, another panel is open, or the ticks leave the step with no preview.
live has_lost_step = @picked is some(:step(_)) and @current is none

// A step's outlasts choosing another wish, but ends as soon as a stroke begins.
task end_preview_of_step {
  restart on @has_lost_step, atlas.has_stroke

  if @picked is some(:step(_)) { @picked = none }
}
