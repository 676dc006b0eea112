// A plan that was found, less the steps that she has left out, and the maps that the rest leave.
// vetting.stet judges whether those are any good.
import ./advice { does_no_harm, is_sound, keeps_locks }
import ./geography { Geography, Ground, Latitude, Latitudes, Season }
import ./grid { Cell }
import ./painting { Painting }
import ./plan { Plan }
import ./proposal { Change, Earthwork, Kind, last_ground }

// `left_out` has the steps' numbers, which count from 1.
pub data TrimmedPlan { found: Plan, left_out: Set<Int> = Set() }

pub fn TrimmedPlan.size(self) -> Int { @found.steps.size }

pub fn TrimmedPlan.leave_out(edit self, number: Int, is_left_out: Bool) {
  claim identical(@found, old @found)
  claim every other: Int {
    @left_out.has(other) == if other == number { is_left_out } else { (old @left_out).has(other) }
  }

  if is_left_out { @left_out.add(number) } else { @left_out.swap_remove(number) }
}

pub fn numbers_to(last: Size) -> List<Int> {
  claim every number: Int { result.has(number) == (1 <= number <= last) }

  List.filled_by(last, at => at + 1)
}

// The map that's left by those of the first `count` steps that are still in, or none if one of them
// would move it past a pole.
pub fn TrimmedPlan.after(self, count: Int) -> Painting? {
  require 0 <= count <= @size()
  claim if @is_whole_up_to(count) {
    result is some(reached) and identical(reached, @found.after(count))
  }

  claim if @is_empty_up_to(count) {
    result is some(reached) and identical(reached, @found.painting)
  }

  claim if count > 0 and @left_out.has(count) { identical(result, @after(count - 1)) }
  claim if count > 0 and not @left_out.has(count) {
    match (@after(count - 1), result) {
      (some(before), some(reached)) => is_repeated(@found, count, before.land, reached.land)
      (some(before), none) => passes_pole(@found, count, before.land)
      (none, _) => result is none
    }
  }

  // Nothing of hers changes but by a step that she has left in.
  claim if result is some(reached) { @is_owed_to_kept_steps(count, reached.land) }

  claim if result is some(reached) {
    keeps_locks(@found.painting, reached) and reached.towns == @found.painting.towns
  }

  if count == 0 { return copy @found.painting }
  before = try @after(count - 1)
  if @left_out.has(count) { before } else { repeated(@found, count, before) }
}

pub fn TrimmedPlan.end(self) -> Painting? { @after(@size()) }

pub fn TrimmedPlan.can_preview(self, number: Int) -> Bool {
  1 <= number <= @size() and not @left_out.has(number) and @after(number) is not none
}

// The map of each step that can be previewed.
pub fn TrimmedPlan.previews(self) -> List<Painting> {
  numbers_to(@size()).filter(number => @can_preview(number)).filter_map(number => @after(number))
}

// The hexes whose ground differs from hers after the first `count` steps.
pub fn TrimmedPlan.reshaped(self, count: Int) -> List<Cell> {
  require 0 <= count <= @size()
  claim if @after(count) is some(reached) {
    every cell in 0..grid.cell_count {
      result.has(cell) == (reached.land.ground[cell] != @found.painting.land.ground[cell])
    }
  }

  reached = @after(count) else return []
  grid.cells_where(cell => reached.land.ground[cell] != @found.painting.land.ground[cell])
}

// Makes the change of the step with this number, on a map that may lack earlier steps.
fn repeated(found: Plan, number: Int, before: Painting) -> Painting? {
  proved require 1 <= number <= found.steps.size
  proved require keeps_locks(found.painting, before) and before.towns == found.painting.towns
  spec meant_for = found.after(number - 1)
  claim if result is some(after) { is_repeated(found, number, before.land, after.land) }
  claim if result is some(after) {
    keeps_locks(found.painting, after) and after.towns == before.towns
  }

  claim if identical(before, meant_for) {
    result is some(after) and identical(after, found.after(number))
  }

  claim (result is none) == passes_pole(found, number, before.land)

  step = found.step(number)
  change = step.hint.proposal.change

  // The step kept off the towns and locks of the map that it was meant for, and these are the same.
  prove is_sound(step.hint, step.wish, meant_for)
  prove every cell in 0..grid.cell_count {
    if change.touches(cell) {
      not meant_for.towns.has(cell) and not meant_for.locks.ground.has(cell)
    }
  }

  prove keeps_locks(found.painting, meant_for) and does_no_harm(found.painting, meant_for)
  prove every cell in 0..grid.cell_count {
    if change.touches(cell) {
      not before.towns.has(cell) and not before.locks.ground.has(cell)
    }
  }

  carried = try carried_over(change, found.after(number - 1).land, before.land)

  // It names the same hexes as before, even those that it now leaves as they are.
  prove every cell in 0..grid.cell_count { carried.touches(cell) == change.touches(cell) }
  carried.applied_to(before)
}

// A change holds both winds, or the latitudes that it ends at, and those may be an earlier step's
// doing. This has just its own part of them, for another land than the one that it was meant for.
fn carried_over(change: Change, meant_for: Geography, land: Geography) -> Change? {
  match change {
    :reshape(works) => Change.reshape(works_carried_over(works, meant_for, land))
    :turn(to) => {
      var winds = land.winds
      for season in Season.all {
        wind = to.during(season)
        if wind != meant_for.winds.during(season) { winds = winds.turned(season, wind) }
      }

      Change.turn(winds)
    }
    :move(to) => {
      degrees = to.south - meant_for.latitudes.south
      south = try Latitude.of(land.latitudes.south + degrees)
      north = try Latitude.of(land.latitudes.north + degrees)
      Change.move(Latitudes { south, north })
    }
  }
}

fn works_carried_over(
  works: [Earthwork],
  meant_for: Geography,
  land: Geography,
) -> List<Earthwork> {
  claim if meant_for == land { result == works }
  claim every cell in 0..grid.cell_count {
    result.any(work => work.cell == cell) == works.any(work => work.cell == cell)
  }

  claim every cell in 0..grid.cell_count {
    if last_ground(works, cell) is some(to) {
      last_ground(result, cell) == ground_reached(meant_for.ground[cell], to, land.ground[cell])
    }
  }

  var carried = List<Earthwork>()
  for work in works {
    ground = ground_reached(meant_for.ground[work.cell], work.ground, land.ground[work.cell])
    carried.push(Earthwork { ..work, ground })
  }

  carried
}

// Without an earlier step, the ground that a work meets may already be past the height that it
// goes to, and is then left as it is.
fn ground_reached(from: Ground, to: Ground, met: Ground) -> Ground {
  if (to.meters > met.meters) == (to.meters > from.meters) { to } else { met }
}

// The rest is only for the claims, and never runs.

pub spec fn TrimmedPlan.is_whole_up_to(self, count: Int) -> Bool {
  every number in 1..=count { not @left_out.has(number) }
}

pub spec fn TrimmedPlan.is_empty_up_to(self, count: Int) -> Bool {
  every number in 1..=count { @left_out.has(number) }
}

spec fn TrimmedPlan.is_owed_to_kept_steps(self, count: Int, now: Geography) -> Bool {
  was = @found.painting.land
  ground_is = every cell in 0..grid.cell_count {
    now.ground[cell] == was.ground[cell] or any at in 0..count {
      not @left_out.has(at + 1) and @found.steps[at].hint.proposal.change.touches(cell)
    }
  }

  winds_are = now.winds == was.winds or any at in 0..count {
    not @left_out.has(at + 1) and @found.steps[at].hint.proposal.change is :turn(_)
  }

  latitudes_are = now.latitudes == was.latitudes or any at in 0..count {
    not @left_out.has(at + 1) and @found.steps[at].hint.proposal.change is :move(_)
  }

  ground_is and winds_are and latitudes_are
}

// The step with this number, in the plan that was found, changes `before` into `after`: the same
// ground on the same hexes, the same wind in the same seasons, as many degrees, and nothing else.
// But where it raised a hex that's now higher still, or lowered one that's now lower, it leaves it.
spec fn is_repeated(found: Plan, number: Int, before: Geography, after: Geography) -> Bool {
  (was, now) = (found.after(number - 1).land, found.after(number).land)
  same_ground = every cell in 0..grid.cell_count {
    (from, to, met) = (was.ground[cell], now.ground[cell], before.ground[cell])
    is_raised = from.meters < to.meters and met.meters < to.meters
    is_lowered = from.meters > to.meters and met.meters > to.meters
    after.ground[cell] == if is_raised or is_lowered { to } else { met }
  }

  same_winds = every season: Season {
    wind = now.winds.during(season)
    after.winds.during(season)
      == if wind != was.winds.during(season) { wind } else { before.winds.during(season) }
  }

  degrees = now.latitudes.south - was.latitudes.south
  same_ground
    and same_winds
    and after.latitudes.south == before.latitudes.south + degrees
    and after.latitudes.north == before.latitudes.north + degrees
}

// A step's title goes by its kind.
spec fn is_true_to_title(kind: Kind, before: Geography, after: Geography) -> Bool {
  every cell in 0..grid.cell_count {
    rise = after.ground[cell].meters - before.ground[cell].meters
    match kind {
      :ridge | :raising => rise >= 0
      :inlet | :pass | :lowering => rise <= 0
      :wind | :latitude => rise == 0
    }
  }
}

spec fn passes_pole(found: Plan, number: Int, before: Geography) -> Bool {
  degrees = found.after(number).land.latitudes.south - found.after(number - 1).land.latitudes.south
  before.latitudes.south + degrees < -90 or before.latitudes.north + degrees > 90
}

// Whichever steps are left out, each moves ground only the way that its title says.
pub proof fn never_moves_ground_against_title(trimmed: TrimmedPlan, number: Int) {
  require 1 <= number <= trimmed.size()

  spec step = trimmed.found.steps[number - 1]
  claim if trimmed.after(number - 1) is some(before) and trimmed.after(number) is some(reached) {
    is_true_to_title(step.hint.proposal.kind, before.land, reached.land)
  }

  // It did so in the plan that was found, and each hex now goes that way or nowhere.
  prove is_sound(step.hint, step.wish, trimmed.found.after(number - 1))
  prove is_true_to_title(
    step.hint.proposal.kind,
    trimmed.found.after(number - 1).land,
    trimmed.found.after(number).land,
  )
}
