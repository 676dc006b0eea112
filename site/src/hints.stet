// The search for hints for the chosen wish, and the one that's being previewed.
import ./atlas
import ./brush
import ./desk
import ./rules/advice { Advice, Hint }
import ./rules/proposal { Kind }
import ./rules/world { World }

// The search pauses after this many reruns, so that the page can answer a click.
const reruns_at_once = 6

var finished: Advice? = none
var previewed_kind: Kind? = none

// Advice that was worked out for some other painting or wish is never shown.
pub live advice: read Advice? = if @finished is some(found) and is_current(found) {
  found
} else {
  none
}

fn is_current(found: Advice) -> Bool {
  desk.note == :wishes and found.painting == atlas.painting and desk.wish == found.wish
}

pub live previewed: Hint? =
  @advice?.hints.first_where(hint => hint.proposal.kind == @previewed_kind)

// The world that the map shows, and that the words beside it describe.
pub live shown_world = if @previewed is some(hint) {
  World.of(hint.after.land)
} else {
  atlas.world
}

task search {
  run while desk.note == :wishes and not brush.is_painting
  restart on atlas.painting, desk.wish

  @previewed_kind = none
  wish = desk.wish else return
  if wish.is_granted(atlas.world) or @advice is not none { return }

  var found = Advice(atlas.painting, wish)
  for at, proposal in proposal.all_for(found.painting, found.wish) {
    if at % reruns_at_once == 0 { await sleep(1ms) }
    found.consider(proposal)
  }

  @finished = found
}

pub fn preview(kind: Kind?) { @previewed_kind = kind }

// Replaces the painting with the one that was rerun for the current hint of this kind.
pub fn apply(kind: Kind) {
  hint = @advice?.hints.first_where(it => it.proposal.kind == kind) else return
  atlas.change(painting => painting = copy hint.after)
}
