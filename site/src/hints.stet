// The search for hints for the chosen wish, and the hint or plan's step that's being previewed.
import ./atlas
import ./brush
import ./desk
import ./plans
import ./rules/advice { Advice, Hint }
import ./rules/proposal { Kind }
import ./rules/world { World }

// The search pauses after this many reruns, so that the page can answer a click.
const reruns_at_once = 6

var finished: Advice? = none

// The hint of this kind, or the plan up to the step with this number, which counts from 1.
pub type Pick = hint(Kind) | step(Int)

var picked: Pick? = none

pub live advice: Advice? = current_advice()
pub live previewed: Hint? = previewed_hint()
pub live previewed_step: Int? = previewed_number()
pub live is_previewing = @previewed is not none or @previewed_step is not none

// The world that the map shows, and that the words beside it describe.
pub live shown_world = world_to_show()

// While there are hints, each world that may be shown: her own, every hint's and every step's.
pub live possible_worlds: List<World> = if @advice is some(found) {
  paintings = found.hints.map(hint => hint.after) + (plans.offered?.previews() else [])
  [found.world] + paintings.map(painting => World.of(painting.land))
} else {
  []
}

fn current_advice() -> Advice? {
  // Advice that was worked out for some other painting or wish is never shown.
  claim if result is some(found) { found.painting == atlas.painting and desk.wish == found.wish }
  claim if @finished is some(found) and found.painting == atlas.painting {
    (result is not none) == (desk.note == :wishes and desk.wish == found.wish)
  }

  if @finished is some(found) and is_current(found) { found } else { none }
}

fn is_current(found: Advice) -> Bool {
  desk.note == :wishes and found.painting == atlas.painting and desk.wish == found.wish
}

fn previewed_hint() -> Hint? {
  claim if result is some(hint) {
    @advice is some(found) and found.hints.has(hint) and @picked == Pick.hint(hint.proposal.kind)
  }

  @advice?.hints.first_where(hint => @picked == Pick.hint(hint.proposal.kind))
}

fn previewed_number() -> Int? {
  claim if result is some(number) {
    plans.offered is some(plan)
      and 1 <= number <= plan.size()
      and not plan.left_out.has(number)
      and @previewed is none
  }

  some(:step(number)) = @picked else return none
  plan = try plans.offered
  if desk.note == :wishes and plan.can_preview(number) { number } else { none }
}

fn world_to_show() -> World {
  claim if @previewed_step is some(number) and plans.offered is some(plan) {
    plan.after(number)?.land == result.land
  } else {
    result.land == (@previewed?.after.land else atlas.painting.land)
  }

  if @previewed_step is some(number) and plans.offered is some(plan) {
    return World.of(plan.after(number)?.land else panic("a previewed step has a map"))
  }

  if @previewed is some(hint) { World.of(hint.after.land) } else { atlas.world }
}

task search {
  run while desk.note == :wishes and not brush.is_painting
  restart on atlas.painting, desk.wish

  claim never uses Storage
  claim never uses atlas.sketch

  if @picked is some(:hint(_)) { @picked = none }
  wish = desk.wish else return
  if wish.is_granted(atlas.world) or @advice is not none { return }

  var found = Advice(atlas.painting, wish)
  for at, proposal in proposal.all_for(found.painting, found.wish) {
    if at % reruns_at_once == 0 { await sleep(1ms) }
    found.consider(proposal)
  }

  @finished = found
}

// The plan has gone, another panel is open, or the ticks leave the step with no preview.
live has_lost_step = @picked is some(:step(_)) and @previewed_step is none

// A step's preview ends just as a hint's does, except that it outlasts choosing another wish.
task end_preview_of_step {
  restart on @has_lost_step, brush.is_painting

  if @picked is some(:step(_)) { @picked = none }
}

pub fn preview(pick: Pick?) {
  // It neither saves a painting nor drafts one.
  claim never uses Storage
  claim never uses atlas.sketch

  @picked = pick
}

// Replaces the painting with the one that was rerun for the current hint of this kind.
pub fn apply(kind: Kind) {
  claim before atlas.replace(painting) {
    old @finished is some(found)
      and found.painting == old atlas.painting
      and old desk.wish == found.wish
      and found.hints.any(hint => hint.proposal.kind == kind and identical(hint.after, painting))
  }

  spec is_offered = old @advice is some(found) and found.hints.any(it => it.proposal.kind == kind)
  claim atlas.replace.calls.size == if is_offered { 1 } else { 0 }
  claim never uses Storage except [atlas.replace]
  claim never uses atlas.sketch except [atlas.replace]

  hint = @advice?.hints.first_where(it => it.proposal.kind == kind) else return
  atlas.replace(hint.after)
}
