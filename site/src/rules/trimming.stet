// A plan that was found, less the steps that she has left out.
import ./geography { Geography, Latitude, Latitudes, Season }
import ./painting { Painting }
import ./plan { Plan }
import ./proposal { Change }

// Steps are known by their numbers, which count from 1.
pub data TrimmedPlan { found: Plan, left_out: Set<Int> = Set() }

pub fn TrimmedPlan.size(self) -> Int { @found.steps.size }

pub fn TrimmedPlan.leave_out(edit self, number: Int, is_left_out: Bool) {
  if is_left_out { @left_out.add(number) } else { @left_out.swap_remove(number) }
}

// The map that's left by those of the first `count` steps that are still in, or none if one of them
// would move it past a pole.
pub fn TrimmedPlan.after(self, count: Int) -> Painting? {
  require 0 <= count <= @size()

  if count == 0 { return copy @found.painting }
  before = try @after(count - 1)
  if @left_out.has(count) { return before }
  change = @found.steps[count - 1].hint.proposal.change
  (try carried_over(change, @found.after(count - 1).land, before.land)).applied_to(before)
}

pub fn TrimmedPlan.end(self) -> Painting? { @after(@size()) }

// A change holds both winds, or the latitudes that it ends at, and those may be an earlier step's
// doing. This has just its own part of them, for another land than the one that it was meant for.
fn carried_over(change: Change, meant_for: Geography, land: Geography) -> Change? {
  match change {
    :reshape(_) => change
    :turn(to) => {
      var winds = land.winds
      for season in Season.all {
        wind = to.during(season)
        if wind != meant_for.winds.during(season) { winds = winds.turned(season, wind) }
      }

      Change.turn(winds)
    }
    :move(to) => {
      degrees = to.south - meant_for.latitudes.south
      south = try Latitude.of(land.latitudes.south + degrees)
      north = try Latitude.of(land.latitudes.north + degrees)
      Change.move(Latitudes { south, north })
    }
  }
}
