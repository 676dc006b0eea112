import ./fixtures { at, polar_isles, sample_with }
import ./plan { Chain, then }
import ./planner { Drawing, granted_in, plan_for }
import ./sample
import ./trimming { Pick, by_titles, drawn_plan, without }

test "without the move south, the move north is named for passing the pole" {
  found = plan_for(polar_isles()) else panic("it has a plan")
  expect objection(without([1], found)) == Objection.past_pole(3)
}

test "steps that grant more in all are still no plan if they take a granted hex" {
  found = plan_for(sample_with(at(10, 6), :pinewood)) else panic("it has a plan")
  no_wind = without([1], found)
  expect no_wind.end().map(last => count_granted(last)) == 17
  expect objection(no_wind) == Objection.flawed(:takes_granted_hex)
  expect flaw_up_to(no_wind, 3) == Flaw.takes_granted_hex and flaw_up_to(no_wind, 2) is none
  expect objection(without([2], found)) is none
  expect objection(without([1, 2, 3], found)) == Objection.no_step_left
}

test "a step that only comes closer is no plan, but can be kept as its hint could" {
  chain = then(then(Chain(sample.painting()), 1, :raising), 0, :latitude)
  found = Plan.of(then(chain, 0, :ridge)) else panic("it grants more")
  move_alone = without([1, 3], found)
  expect objection(move_alone) == Objection.flawed(:gains_nothing)
  expect flaw_up_to(move_alone, 2) is none
}

// Whether a step that can be previewed fails to help its wish, by README.md's rule and the titles.
pub fn fails_its_wish(found: Plan, left_out: [Int], number: Int) -> Bool {
  if left_out.has(number) { return false }
  before = by_titles(found, left_out, number - 1) else return false
  after = by_titles(found, left_out, number) else return false
  (wished, was, now) = (found.steps[number - 1].wish, World.of(before.land), World.of(after.land))
  closed = wished.gap(was) - wished.gap(now)
  closed <= 0 or (wished.granted(now) <= wished.granted(was) and closed * 4 < wished.gap(was))
}

test "a step no longer helps just when it fails its wish on the map that the titles give" (
  drawing: Drawing,
  picks: [Pick; 6],
) {
  set_time_limit(3m)
  trimmed = drawn_plan(drawing, picks) else return
  (found, left_out) = (trimmed.found, trimmed.left_out.keys())
  for number in 1..=trimmed.size() {
    expect no_longer_helps(trimmed, number) == fails_its_wish(found, left_out, number)
  }
}

fn expect_fair_offers(trimmed: TrimmedPlan) {
  (hers, left_out) = (trimmed.found.painting, trimmed.left_out.keys())
  (had, was) = (granted_in(hers), World.of(hers.land))
  for number in 1..=trimmed.size() {
    reached = by_titles(trimmed.found, left_out, number) else {
      expect not trimmed.can_preview(number) and objection(trimmed) == Objection.past_pole(number)
      return
    }

    (has, now) = (granted_in(reached), World.of(reached.land))
    loses_nothing = had.all(cell => has.has(cell))
    if number == trimmed.size() {
      expect (objection(trimmed) is none) == (loses_nothing and has.size > had.size)
    }

    expect trimmed.can_preview(number) == not left_out.has(number)
    if left_out.has(number) { continue }
    gains = has.size > had.size
      or left_out.all(it => it > number)
      or wish.all_in(hers).any(it => it.gap(was) > 0 and it.gap(now) * 100 <= it.gap(was) * 75)
    expect (flaw_up_to(trimmed, number) is none) == (loses_nothing and gains)
  }
}

test "what's left is offered just when it gains her something, and loses her nothing" (
  drawing: Drawing,
  picks: [Pick; 6],
) {
  set_time_limit(3m)
  expect_fair_offers(drawn_plan(drawing, picks) else return)
}

test "that holds near a pole too, whichever steps are left out" {
  found = plan_for(polar_isles()) else panic("it has a plan")
  for mask in 0..8 {
    expect_fair_offers(
      without([1, 2, 3].filter(number => (mask & (1 << (number - 1))) != 0), found)
    )
  }
}
