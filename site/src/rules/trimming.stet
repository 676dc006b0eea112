// A plan that was found, less the steps that she has left out.
import ./advice
import ./geography { Geography, Latitude, Latitudes, Season }
import ./grid { Cell }
import ./painting { Painting }
import ./plan { Plan, count_granted }
import ./proposal { Change }
import ./wish
import ./world { World }

// Steps are known by their numbers, which count from 1.
pub data TrimmedPlan { found: Plan, left_out: Set<Int> = Set() }

pub fn TrimmedPlan.size(self) -> Int { @found.steps.size }

pub fn TrimmedPlan.leave_out(edit self, number: Int, is_left_out: Bool) {
  if is_left_out { @left_out.add(number) } else { @left_out.swap_remove(number) }
}

fn numbers_to(last: Size) -> List<Int> { List.filled_by(last, at => at + 1) }

// The map that's left by those of the first `count` steps that are still in, or none if one of them
// would move it past a pole.
pub fn TrimmedPlan.after(self, count: Int) -> Painting? {
  require 0 <= count <= @size()

  if count == 0 { return copy @found.painting }
  before = try @after(count - 1)
  if @left_out.has(count) { return before }
  change = @found.steps[count - 1].hint.proposal.change
  (try carried_over(change, @found.after(count - 1).land, before.land)).applied_to(before)
}

pub fn TrimmedPlan.end(self) -> Painting? { @after(@size()) }

// A change holds both winds, or the latitudes that it ends at, and those may be an earlier step's
// doing. This has just its own part of them, for another land than the one that it was meant for.
fn carried_over(change: Change, meant_for: Geography, land: Geography) -> Change? {
  match change {
    :reshape(_) => change
    :turn(to) => {
      var winds = land.winds
      for season in Season.all {
        wind = to.during(season)
        if wind != meant_for.winds.during(season) { winds = winds.turned(season, wind) }
      }

      Change.turn(winds)
    }
    :move(to) => {
      degrees = to.south - meant_for.latitudes.south
      south = try Latitude.of(land.latitudes.south + degrees)
      north = try Latitude.of(land.latitudes.north + degrees)
      Change.move(Latitudes { south, north })
    }
  }
}

pub fn TrimmedPlan.can_preview(self, number: Int) -> Bool {
  1 <= number <= @size() and not @left_out.has(number) and @after(number) is not none
}

// The map of each step that can be previewed.
pub fn TrimmedPlan.previews(self) -> List<Painting> {
  numbers_to(@size()).filter(number => @can_preview(number)).filter_map(number => @after(number))
}

// The hexes whose ground differs from hers after the first `count` steps.
pub fn TrimmedPlan.reshaped(self, count: Int) -> List<Cell> {
  require 0 <= count <= @size()
  claim if @after(count) is some(reached) {
    every cell in 0..grid.cell_count {
      result.has(cell) == (reached.land.ground[cell] != @found.painting.land.ground[cell])
    }
  }

  reached = @after(count) else return []
  grid.cells_where(cell => reached.land.ground[cell] != @found.painting.land.ground[cell])
}

// Steps were found one on top of another, so only a rerun can tell what they do without the rest.
pub type Flaw = takes_granted_hex | gains_nothing

pub type Objection = no_step_left | past_pole(number: Int) | flawed(Flaw)

// None if the steps that are left are still a plan, and so may be applied.
pub fn TrimmedPlan.objection(self) -> Objection? {
  if numbers_to(@size()).all(number => @left_out.has(number)) { return :no_step_left }

  var last = copy @found.painting
  for number in 1..=@size() { last = @after(number) else return :past_pole(number) }
  hers = @found.painting
  if not advice.spares(hers, World.of(hers.land), last, World.of(last.land)) {
    return :flawed(:takes_granted_hex)
  }

  if count_granted(last) > @found.granted_at_first { none } else { :flawed(:gains_nothing) }
}

// None if she may keep the steps up to this one. They needn't grant a hex, any more than a hint
// must.
pub fn TrimmedPlan.flaw_up_to(self, number: Int) -> Flaw? {
  require @can_preview(number)

  // Each of these was rerun on the map before it when the plan was found.
  if not numbers_to(number).any(earlier => @left_out.has(earlier)) { return none }

  (hers, reached) = (@found.painting, @after(number) else panic("it can be previewed"))
  (was, now) = (World.of(hers.land), World.of(reached.land))
  if not advice.spares(hers, was, reached, now) { return :takes_granted_hex }

  grants_more = count_granted(reached) > @found.granted_at_first
  comes_closer = wish.all_in(hers).any(it => {
    it.gap(now) < it.gap(was) and it.gap(now) * 4 <= it.gap(was) * 3
  })

  if grants_more or comes_closer { none } else { :gains_nothing }
}

pub fn TrimmedPlan.can_keep(self, number: Int) -> Bool {
  @can_preview(number) and @flaw_up_to(number) is none
}
