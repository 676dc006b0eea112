import ../wording
import ./fixtures { at, polar_isles }
import ./geography { Ground, Winds }
import ./grid { Compass }
import ./plan { Chain, then }
import ./planner { Drawing, plan_for }
import ./sample
import ./wish

pub fn without(numbers: [Int], found: Plan) -> TrimmedPlan {
  TrimmedPlan { found, left_out: Set.of(numbers) }
}

test "a step changes the same hexes without the one before it, and one that's out changes none" {
  hers = sample.painting()
  found = Plan.of(then(then(then(Chain(hers), 0, :ridge), 1, :raising), 1, :inlet))
    else panic("it grants more")
  last = without([2], found).end() else panic("it has no move")
  hills = found.steps[1].hint.proposal.change.cells()
  for cell in 0..grid.cell_count {
    expect last.land.ground[cell]
      == if hills.has(cell) { hers.land.ground[cell] } else { found.end().land.ground[cell] }
  }

  expect without([2, 3], found).end() == found.after(1) and without([1, 2, 3], found).end() == hers
}

test "the ground that's reshaped so far is that of all the steps so far that are left" {
  found =
    Plan.of(then(then(Chain(sample.painting()), 0, :ridge), 1, :inlet)) else panic("it grants more")
  [ridge, inlet] = found.steps.map(it => it.hint.proposal.change.cells()) else panic("it has two")
  whole = without([], found)
  expect whole.reshaped(0) == [] and whole.reshaped(1) == ridge.sorted()
  expect whole.reshaped(2) == (ridge + inlet).sorted()
  expect without([1], found).reshaped(2) == inlet.sorted()
}

// The ground that's left by a step that took highlands to `to`, on each height from plains up.
fn reshaped_to(to: Ground) -> List<Ground> {
  change = Change.reshape([Earthwork { cell: 0, ground: to }])
  Ground.all[1..].map(ground => {
    land = Geography.all_of(ground)
    carried = carried_over(change, Geography.all_of(:highlands), land) else panic("it's no move")
    carried.applied_to(Painting("", land)).land.ground[0]
  })
}

test "a step that raised ground never lowers it, and one that lowered it never raises it" {
  expect reshaped_to(:mountains) == [:mountains, :mountains, :mountains, :mountains, :peaks]
  expect reshaped_to(:hills) == [:plains, :hills, :hills, :hills, :hills]
  expect reshaped_to(:sea) == [:sea, :sea, :sea, :sea, :sea]
}

// What's left of a turn from these winds, on a land whose winds are both from the north.
fn turned(from: Winds, to: Winds) -> Change? {
  land = Geography { ..sample.painting().land, winds: Winds { summer: :north, winter: :north } }
  carried_over(:turn(to), Geography { ..land, winds: from }, land)
}

test "a turn brings only the winds that it changed, even if it left both alike" {
  to = Winds { summer: :east, winter: :east }
  expect turned(Winds { summer: :east, winter: :west }, to)
    == Change.turn(Winds { summer: :north, winter: :east })
  expect turned(Winds { summer: :west, winter: :east }, to)
    == Change.turn(Winds { summer: :east, winter: :north })
  expect turned(Winds { summer: :west, winter: :south }, to) == Change.turn(to)
}

// What's left of a move by this many degrees, on a land from 60° S to 60° N.
fn moved(degrees: Int) -> Change? {
  land = Geography { ..sample.painting().land, latitudes: Latitudes { south: -60, north: 60 } }
  meant_for = Geography { ..land, latitudes: Latitudes { south: 0, north: 10 } }
  carried_over(:move(Latitudes { south: degrees, north: degrees + 10 }), meant_for, land)
}

test "a move is by as many degrees, and may reach either pole but not pass it" {
  expect moved(30) == Change.move(Latitudes { south: -30, north: 90 })
  expect moved(-30) == Change.move(Latitudes { south: -90, north: 30 })
  expect moved(31) is none and moved(-31) is none
}

test "without the move south, there's no map after the move north" {
  found = plan_for(polar_isles()) else panic("it has a plan")
  expect without([], found).end()?.land.latitudes == Latitudes { south: 15, north: 55 }
  expect without([1], found).after(2) is not none and without([1], found).end() is none
  expect without([1, 3], found).end() == without([1], found).after(2)
  expect [0, 1, 2, 3, 4].filter(number => without([1], found).can_preview(number)) == [2]
}

// A model of `after`, in which each step that's left does what its title says. None is for a map
// that's moved past a pole.
pub fn by_titles(found: Plan, left_out: [Int], count: Int) -> Painting? {
  var reached = copy found.painting
  for index, step in found.steps[..count] {
    if left_out.has(index + 1) { continue }
    match wording.step_title(found, index + 1).split(' ').list() {
      ["Move", _, _, _, amount, way] => {
        size = amount.replace("°", "").to_int() else panic("it has no degrees")
        (was, degrees) = (reached.land.latitudes, if way == "north" { size } else { -size })
        if was.north + degrees > 90 or was.south + degrees < -90 { return none }
        reached.set_latitudes(Latitudes { south: was.south + degrees, north: was.north + degrees })
      }
      ["Bring", "both", _, _, _, from] =>
        reached.set_winds(Winds { summer: compass(from), winter: compass(from) })
      ["Bring", _, "summer", _, _, _, from] =>
        reached.set_winds(Winds { ..reached.land.winds, summer: compass(from) })
      ["Bring", _, "winter", _, _, _, from] =>
        reached.set_winds(Winds { ..reached.land.winds, winter: compass(from) })
      words => for cell in step.hint.proposal.change.cells() {
        ground = step.hint.after.land.ground[cell]
        is_higher = ground.meters > reached.land.ground[cell].meters
        if is_higher == (words[0] == "Raise") { reached.shape(cell, ground) }
      }
    }
  }

  reached
}

fn compass(name: Str) -> Compass { Compass.from_name(name) else panic("that's no wind") }

// The search seldom takes two turns or two moves, so these chains are of any hints at all.
pub data Pick { wish: u8, kind: Kind, is_left_out: Bool }

pub fn drawn_plan(drawing: Drawing, picks: [Pick]) -> TrimmedPlan? {
  var chain = Chain(drawing.painting()), left_out = Set<Int>()
  wishes = wish.all_in(chain.painting)
  for index, pick in picks {
    longer = chain.extended(wishes[(pick.wish + index) % wishes.size])
    chain = longer.first_where(it => it.steps.last()?.hint.proposal.kind == pick.kind)
      else longer.last()
      else continue
    if pick.is_left_out { left_out.add(chain.steps.size) }
  }

  TrimmedPlan { found: try Plan.of(chain), left_out }
}

test "the steps that are left do what their titles say, and all put back are the plan" (
  drawing: Drawing,
  picks: [Pick; 6],
) {
  set_time_limit(3m)
  var trimmed = drawn_plan(drawing, picks) else return
  (found, left_out) = (copy trimmed.found, trimmed.left_out.keys())
  for count in 0..=trimmed.size() {
    expect trimmed.after(count) == by_titles(found, left_out, count)
  }

  for number in left_out { trimmed.leave_out(number, false) }
  for count in 0..=trimmed.size() { expect trimmed.after(count) == found.after(count) }
}
