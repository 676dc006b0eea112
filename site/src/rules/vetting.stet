// Judges the steps of a plan that are left: whether each still helps, and if she may take them.
// They were found one on top of another, so only a rerun can tell what they do without the rest.
import ./advice { does_no_harm, helps, is_helped }
import ./painting { Painting }
import ./plan { Plan, count_granted, hexes_met }
import ./trimming { TrimmedPlan, numbers_to }
import ./wish
import ./world { World }

// Whether a rerun of this step, after the earlier ones that are left, fails to help its wish. It's
// false for one that can't be previewed, which has no rerun.
pub fn no_longer_helps(trimmed: TrimmedPlan, number: Int) -> Bool {
  require 1 <= number <= trimmed.size()
  claim result
    == (not trimmed.left_out.has(number)
      and trimmed.after(number - 1) is some(before)
      and trimmed.after(number) is some(reached)
      and not helps(trimmed.found.steps[number - 1].wish, before, reached))
  claim if trimmed.is_whole_up_to(number) { not result }

  if trimmed.left_out.has(number) { return false }
  before = trimmed.after(number - 1) else return false
  reached = trimmed.after(number) else return false
  not is_helped(trimmed.found.step(number).wish, World.of(before.land), World.of(reached.land))
}

pub type Flaw = takes_granted_hex | gains_nothing

pub type Objection = no_step_left | past_pole(number: Int) | flawed(Flaw)

// None if the steps that are left are still a plan, and so may be applied.
pub fn objection(trimmed: TrimmedPlan) -> Objection? {
  spec hers = trimmed.found.painting
  claim (result is none)
    == (trimmed.end() is some(last)
      and does_no_harm(hers, last)
      and hexes_met(last) > hexes_met(hers))
  claim (result == :no_step_left) == trimmed.is_empty_up_to(trimmed.size())
  claim if trimmed.is_whole_up_to(trimmed.size()) { result is none }

  numbers = numbers_to(trimmed.size())
  if numbers.all(number => trimmed.left_out.has(number)) { return :no_step_left }

  last = trimmed.end()
    else return :past_pole(1 + numbers.count(number => trimmed.after(number) is not none))

  if not spares(trimmed.found, last) { return :flawed(:takes_granted_hex) }
  if grants_more(trimmed.found, last) { none } else { :flawed(:gains_nothing) }
}

// None if she may keep the steps up to this one. They needn't grant a hex, any more than a hint
// must.
pub fn flaw_up_to(trimmed: TrimmedPlan, number: Int) -> Flaw? {
  require trimmed.can_preview(number)
  spec hers = trimmed.found.painting
  claim if trimmed.after(number) is some(map) {
    gains = trimmed.is_whole_up_to(number)
      or hexes_met(map) > hexes_met(hers)
      or wish.all_in(hers).any(it => helps(it, hers, map))
    (result is none) == (gains and does_no_harm(hers, map))
  }

  reached = trimmed.after(number) else panic("it can be previewed")

  // Each of these was rerun on the map before it when the plan was found.
  if numbers_to(number).all(earlier => not trimmed.left_out.has(earlier)) {
    prove trimmed.is_whole_up_to(number)
    return none
  }

  if not spares(trimmed.found, reached) { return :takes_granted_hex }
  if grants_more(trimmed.found, reached) or helps_a_wish(trimmed.found, reached) { return none }
  :gains_nothing
}

pub fn can_keep(trimmed: TrimmedPlan, number: Int) -> Bool {
  claim if 1 <= number <= trimmed.size() and trimmed.is_whole_up_to(number) { result }

  trimmed.can_preview(number) and flaw_up_to(trimmed, number) is none
}

// These three compare a rerun of the map that's been reached with one of hers.
fn spares(found: Plan, reached: Painting) -> Bool {
  claim result == does_no_harm(found.painting, reached)

  advice.spares(found.painting, World.of(found.painting.land), reached, World.of(reached.land))
}

fn grants_more(found: Plan, reached: Painting) -> Bool {
  claim result == (hexes_met(reached) > hexes_met(found.painting))

  count_granted(reached) > found.granted_at_first
}

fn helps_a_wish(found: Plan, reached: Painting) -> Bool {
  claim result == wish.all_in(found.painting).any(it => helps(it, found.painting, reached))

  (was, now) = (World.of(found.painting.land), World.of(reached.land))
  wish.all_in(found.painting).any(it => is_helped(it, was, now))
}
