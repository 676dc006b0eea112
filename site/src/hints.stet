// The search for hints for the chosen wish, and the hints that are on offer.
import ./atlas
import ./desk
import ./rules/advice { Advice }
import ./rules/proposal { Kind }

// The search pauses after this many reruns, so that the page can answer a click.
const reruns_at_once = 6

var finished: Advice? = none

pub live advice: Advice? = current_advice()

fn current_advice() -> Advice? {
  // Advice that was worked out for some other painting or wish is never shown.
  claim if result is some(found) {
    found.painting == atlas.painting and atlas.chosen_wish == found.wish
  }

  claim if @finished is some(found) and found.painting == atlas.painting {
    (result is not none) == (desk.note == :wishes and atlas.chosen_wish == found.wish)
  }

  if @finished is some(found) and is_current(found) { found } else { none }
}

fn is_current(found: Advice) -> Bool {
  desk.note == :wishes and found.painting == atlas.painting and atlas.chosen_wish == found.wish
}

task search {
  run while desk.note == :wishes and not atlas.has_stroke
  restart on atlas.painting, atlas.chosen_wish

  claim never uses Storage
  claim never uses atlas.sketch

  wish = atlas.chosen_wish else return
  if wish.is_granted(atlas.world) or @advice is not none { return }

  var found = Advice(atlas.painting, wish)
  for at, proposal in proposal.all_for(found.painting, found.wish) {
    if at % reruns_at_once == 0 { await sleep(1ms) }
    found.consider(proposal)
  }

  @finished = found
}

// Replaces the painting with the one that was rerun for the current hint of this kind.
pub fn apply(kind: Kind) {
  claim before atlas.replace(painting) {
    old @finished is some(found)
      and found.painting == old atlas.painting
      and old atlas.chosen_wish == found.wish
      and found.hints.any(hint => hint.proposal.kind == kind and identical(hint.after, painting))
  }

  spec is_offered = old @advice is some(found) and found.hints.any(it => it.proposal.kind == kind)
  claim atlas.replace.calls.size == if is_offered { 1 } else { 0 }
  claim never uses Storage except [atlas.replace]
  claim never uses atlas.sketch except [atlas.replace]

  hint = @advice?.hints.first_where(it => it.proposal.kind == kind) else return
  atlas.replace(hint.after)
}
