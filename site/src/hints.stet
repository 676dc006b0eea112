// The search for hints for the chosen wish, and the one that's being previewed.
import ./atlas
import ./brush
import ./desk
import ./rules/advice { Advice, Hint }
import ./rules/proposal { Kind }
import ./rules/world { World }

// The search pauses after this many reruns, so that the page can answer a click.
const reruns_at_once = 6

var finished: Advice? = none
var previewed_kind: Kind? = none

pub live advice: Advice? = current_advice()
pub live previewed: Hint? = previewed_hint()

// The world that the map shows, and that the words beside it describe.
pub live shown_world = world_to_show()

// While there are hints, each world that may be shown: her own, and every hint's.
pub live possible_worlds: List<World> = if @advice is some(found) {
  [found.world] + found.hints.map(hint => World.of(hint.after.land))
} else {
  []
}

fn current_advice() -> Advice? {
  // Advice that was worked out for some other painting or wish is never shown.
  claim if result is some(found) { found.painting == atlas.painting and desk.wish == found.wish }
  claim if @finished is some(found) and found.painting == atlas.painting {
    (result is not none) == (desk.note == :wishes and desk.wish == found.wish)
  }

  if @finished is some(found) and is_current(found) { found } else { none }
}

fn is_current(found: Advice) -> Bool {
  desk.note == :wishes and found.painting == atlas.painting and desk.wish == found.wish
}

fn previewed_hint() -> Hint? {
  claim if result is some(hint) {
    @advice is some(found) and found.hints.has(hint) and hint.proposal.kind == @previewed_kind
  }

  @advice?.hints.first_where(hint => hint.proposal.kind == @previewed_kind)
}

fn world_to_show() -> World {
  claim result.land == (@previewed?.after.land else atlas.painting.land)

  if @previewed is some(hint) { World.of(hint.after.land) } else { atlas.world }
}

task search {
  run while desk.note == :wishes and not brush.is_painting
  restart on atlas.painting, desk.wish

  claim never uses Storage
  claim never uses atlas.sketch

  @previewed_kind = none
  wish = desk.wish else return
  if wish.is_granted(atlas.world) or @advice is not none { return }

  var found = Advice(atlas.painting, wish)
  for at, proposal in proposal.all_for(found.painting, found.wish) {
    if at % reruns_at_once == 0 { await sleep(1ms) }
    found.consider(proposal)
  }

  @finished = found
}

pub fn preview(kind: Kind?) {
  // It neither saves a painting nor drafts one.
  claim never uses Storage
  claim never uses atlas.sketch

  @previewed_kind = kind
}

// Replaces the painting with the one that was rerun for the current hint of this kind.
pub fn apply(kind: Kind) {
  claim before atlas.replace(painting) {
    old @finished is some(found)
      and found.painting == old atlas.painting
      and old desk.wish == found.wish
      and found.hints.any(hint => hint.proposal.kind == kind and identical(hint.after, painting))
  }

  spec is_offered = old @advice is some(found) and found.hints.any(it => it.proposal.kind == kind)
  claim atlas.replace.calls.size == if is_offered { 1 } else { 0 }
  claim never uses Storage except [atlas.replace]
  claim never uses atlas.sketch except [atlas.replace]

  hint = @advice?.hints.first_where(it => it.proposal.kind == kind) else return
  atlas.replace(hint.after)
}
