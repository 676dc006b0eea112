// Says what a hint or a plan would change, and what its rerun showed.
import ./rules/advice { Advice, Hint }
import ./rules/geography { Geography, Season, Winds }
import ./rules/grid { Compass }
import ./rules/outcome { Cost }
import ./rules/painting { Painting }
import ./rules/plan { Plan, count_granted, unmet_in }
import ./rules/proposal { Earthwork, Kind, Proposal }
import ./rules/vetting { Flaw, Objection }
import ./rules/wish { Wish }
import ./sides
import ./verdict
import ./words

pub fn title(hint: Hint, advice: Advice) -> Text {
  title_on(advice.painting.land, hint.proposal, advice.wish)
}

// The title that a step's hint has on the map that the earlier steps leave.
pub fn step_title(plan: Plan, number: Int) -> Text {
  step = plan.step(number)
  title_on(plan.after(number - 1).land, step.hint.proposal, step.wish)
}

fn title_on(land: Geography, proposal: Proposal, wish: Wish) -> Text {
  match proposal.change {
    :reshape(works) => earthworks(proposal.kind, works, wish)
    :turn(winds) => turn(land.winds, winds)
    :move(latitudes) => {
      degrees = latitudes.south - land.latitudes.south
      "Move the whole map {degrees.abs()}° {if degrees > 0 { "north" } else { "south" }}"
    }
  }
}

fn earthworks(kind: Kind, works: [Earthwork], wish: Wish) -> Text {
  named = sides.named_for(works.map(work => work.cell), sides.middle_of(wish))
  (place, are_several) = (whereabouts(named), named.size > 1)

  // A ridge's crest comes before its foothills.
  ground = works[0].ground.name
  match kind {
    :ridge => "Raise {if are_several { "ridges" } else { "a ridge" }} of {ground} {place}"
    :inlet => "Let the sea in {place}"
    :pass => "Cut {if are_several { "passes" } else { "a pass" }} {place}"
    :raising => "Raise the ground here to {ground}"
    else => "Lower the ground here to {ground}"
  }
}

// As in "to the north, east and south".
fn whereabouts(named: [Compass]) -> Text {
  if named.size == Compass.all.size { return "around the wish" }
  if named.is_empty() { return "in the middle of the wish" }
  "to the {listed(named.map(side => "{side.name}"))}"
}

fn listed(items: [Text]) -> Text {
  if items.size <= 1 { return items.join("") }
  "{items[..items.size - 1].join(", ")} and {items[items.size - 1]}"
}

fn turn(before: Winds, after: Winds) -> Text {
  match Season.all.filter(season => before.during(season) != after.during(season)) {
    [season] => "Bring the {season.name} wind from the {after.during(season).name}"
    else => "Bring both winds from the {after.summer.name}"
  }
}

pub fn gain(hint: Hint, advice: Advice) -> Text {
  match outcome.gain(hint, advice) {
    :whole_wish => "Grants the whole wish."
    :more_hexes(granted) => "Grants {granted} of {words.hexes(advice.wish.cells.size)}."
    :closer(percent) => "Comes {percent}% closer, but grants no more hexes."
  }
}

// What else it does, apart from granting the wish.
pub fn cost(hint: Hint, advice: Advice) -> Text {
  tell_cost(outcome.cost(hint, advice), advice.painting)
}

fn tell_cost(changed: Cost, painting: Painting) -> Text {
  if changed.hexes.is_empty() { return "No other landscape changes." }

  towns = changed.towns.map(town => "{painting.town_name(town.cell)} to {town.becomes.name}")
  others = "Changes {changed.hexes.size.with_noun("other hex", "other hexes")}"
  match towns {
    [] => "{others}."
    [_] | [_, _] => "{others}, turning {towns.join(" and ")}."
    else => "{others}, including those of {towns.size} towns."
  }
}

// None unless it sets back another wish.
pub fn warning(hint: Hint, advice: Advice) -> Text? {
  tell_setbacks(outcome.setbacks(hint, advice), advice.painting)
}

fn tell_setbacks(wishes: [Wish], painting: Painting) -> Text? {
  if wishes.is_empty() { return none }
  if wishes.size > 2 { return "Sets back {wishes.size} other wishes." }
  "Sets back {wishes.map(it => verdict.name_of(it, painting)).join(" and ")}."
}

// This and the next three compare her map with the last one that a plan's steps leave.
pub fn plan_gain(hers: Painting, last: Painting) -> Text {
  (had, has) = (count_granted(hers), count_granted(last))
  wished = hers.wishes.size.with_noun("wished hex", "wished hexes")
  trend = if has == had {
    "the same as now"
  } else {
    "{if has > had { "up" } else { "down" }} from {had.with_commas()}"
  }

  "Grants {has.with_commas()} of {wished}, {trend}."
}

pub fn plan_cost(hers: Painting, last: Painting) -> Text {
  tell_cost(outcome.cost_of_all(hers, last), hers)
}

pub fn plan_warning(hers: Painting, last: Painting) -> Text? {
  tell_setbacks(outcome.setbacks_of_all(hers, last), hers)
}

// None if the plan grants every wish.
pub fn still_unmet(hers: Painting, last: Painting) -> Text? {
  names = unmet_in(last).map(it => verdict.name_of(it, hers))
  if names.is_empty() { none } else { "Still unmet: {listed(names)}." }
}

pub fn nothing_to_apply(objection: Objection) -> Text {
  match objection {
    :no_step_left => "No plan is left. Put a step back to have one."
    :past_pole(number) => "There's nothing to apply, since step {number} would now move the map"
      + " past a pole. Leave it out too, or put an earlier move back."
    :flawed(:takes_granted_hex) =>
      "There's nothing to apply, since these steps would take away a hex that's already granted."
    :flawed(:gains_nothing) => "There's nothing to apply, since these steps grant no more hexes."
  }
}

pub table cannot_keep(flaw: Flaw) -> Str {
  :takes_granted_hex => "Can't be kept: it loses a granted hex."
  :gains_nothing     => "Can't be kept: it helps too little."
}

pub fn no_plan(painting: Painting) -> Text {
  "No plan was found that grants another wished hex.{way_out(painting)}"
}

pub fn no_hint(advice: Advice) -> Text {
  finding = match advice.reruns {
    0 => "There's no change left to try."
    1 => "The one change that was tried didn't help enough without {spoiling}."
    else => "None of the {advice.reruns} changes that were tried helped enough without {spoiling}."
  }

  finding + way_out(advice.painting)
}

const spoiling = "spoiling a wish that's already granted"

fn way_out(painting: Painting) -> Str {
  if painting.locks.is_empty() { "" } else { " Unlocking may help." }
}
