import ./advice { Hint, advice_for }
import ./continent
import ./fixtures { Longing, all_locked, at, dry_cell, wish_on_land }
import ./geography { Winds }
import ./grid { Cell }
import ./sample
import ./wish { Wish }
import ./world { World }

pub fn plan_for(painting: Painting, breadth: Size = usual_breadth) -> Plan? {
  var search = Search(painting, breadth: breadth)
  while not search.is_over() { search = search.after_round() }
  search.plan()
}

fn figures(painting: Painting, breadth: Size = usual_breadth) -> (Int, Int, Int)? {
  found = try plan_for(painting, breadth: breadth)
  (found.granted, outcome.cost_of_all(painting, found.end()).hexes.size, found.steps.size)
}

test "the sample's plan goes by hills, since that costs less than the first hints do" {
  expect figures(sample.painting(), breadth: 0) == some((24, 75, 2))
  expect figures(sample.painting()) == some((24, 56, 3))
}

test "with a desert at Kessary the first hints block each other, and the plan grants all" {
  var painting = sample.painting()
  painting.wish(at(35, 14), :desert)
  expect figures(painting, breadth: 0)?.0 == 24
  expect figures(painting) == some((25, 65, 4))
}

test "there's no plan with no wishes, with all of them granted or with everything locked" {
  granted = plan_for(sample.painting())?.end() else panic("the sample has a plan")
  expect plan_for(Painting("", sample.painting().land)) is none
  expect plan_for(granted) is none and plan_for(all_locked(sample.painting())) is none
}

// A continent with wishes and patches of locked ground, each around one of its hexes of land.
pub data Drawing {
  seed: u32,
  winds: Winds,
  longings: [Longing; 3],
  locked: List<Cell>,
  locks_winds: Bool,
  locks_latitudes: Bool,
}

pub fn Drawing.painting(self) -> Painting {
  var painting = Painting("", continent.invent(@seed))
  painting.set_winds(@winds)
  painting.lock_winds(@locks_winds)
  painting.lock_latitudes(@locks_latitudes)
  for number, longing in @longings {
    place = longing.center + 170 * number
    wish_on_land(edit painting, place, longing.landscape)
    painting.name_town(dry_cell(painting, place), "Ys")
  }

  for center in @locked {
    for cell in grid.disc(dry_cell(painting, center), 1) { painting.lock_ground(cell, true) }
  }

  painting
}

// The rest of these do what she could do by hand with the hints' cards. They use nothing of a chain
// or the search, so that a slip there can't change them too.
fn offered(painting: Painting, wished: Wish) -> List<Hint> {
  if wished.is_granted(World.of(painting.land)) { [] } else { advice_for(painting, wished).hints }
}

fn first_hint(painting: Painting) -> Hint? {
  for wished in wish.all_in(painting) {
    if offered(painting, wished).first() is some(hint) { return hint }
  }

  none
}

pub fn granted_in(painting: Painting) -> List<Cell> {
  world = World.of(painting.land)
  painting.wishes.keys().filter(cell => world.landscape(cell) == painting.wishes.get(cell))
}

fn plain_merit(hers: Painting, reached: Painting, steps: Int) -> (Int, Int, Int) {
  (was, now, granted) = (World.of(hers.land), World.of(reached.land), granted_in(reached))
  changed = grid.cells_where(cell => was.landscape(cell) != now.landscape(cell))
  (-granted.size, changed.count(cell => not granted.has(cell)), steps)
}

// The map that she'd reach by taking the plan's steps from the hints' cards.
fn taken_by_hand(hers: Painting, found: Plan) -> Painting {
  var reached = copy hers
  for step in found.steps {
    expect wish.all_in(reached).has(step.wish)
    expect offered(reached, step.wish).any(hint => hint.proposal == step.hint.proposal)
    reached = step.hint.proposal.change.applied_to(reached)
    expect reached.locks == hers.locks
    expect hers.locks.ground.all(cell => reached.land.ground[cell] == hers.land.ground[cell])
    expect not hers.locks.winds or reached.land.winds == hers.land.winds
    expect not hers.locks.latitudes or reached.land.latitudes == hers.land.latitudes
  }

  reached
}

// A narrow search leans hardest on following the first hints, and is quick enough to repeat.
type Narrow = Int where 0 <= it <= 2

test "a plan is made of hints, keeps what's locked or granted, and never trails the first hints" (
  drawing: Drawing,
  breadth: Narrow,
) {
  set_time_limit(3m)
  hers = drawing.painting()
  var best = plain_merit(hers, hers, 0)
  if plan_for(hers, breadth: breadth) is some(found) {
    reached = taken_by_hand(hers, found)
    (had, has) = (granted_in(hers), granted_in(reached))
    expect reached == found.end() and 1 <= found.steps.size <= 6
    expect has.size > had.size and had.all(cell => has.has(cell))
    expect (found.granted_at_first, found.granted) == (had.size, has.size)
    best = plain_merit(hers, reached, found.steps.size)
  }

  var blind = copy hers
  for steps in 1..=6 {
    blind = first_hint(blind)?.after else break
    expect best <= plain_merit(hers, blind, steps)
  }
}

test "the order in which she painted makes no difference to the plan" (drawing: Drawing) {
  set_time_limit(3m)
  hers = drawing.painting()
  var backward = Painting("", hers.land)
  backward.lock_winds(hers.locks.winds)
  backward.lock_latitudes(hers.locks.latitudes)
  for cell in hers.locks.ground.keys().reversed() { backward.lock_ground(cell, true) }
  for cell in hers.wishes.keys().reversed() { backward.wish(cell, hers.wishes.get(cell)) }
  for cell in hers.towns.keys().reversed() { backward.name_town(cell, "Ys") }
  expect plan_for(backward, breadth: 1) == plan_for(hers, breadth: 1)
}

test "a hint that grants a hex is found however many hopeless wishes come before its own" {
  set_time_limit(2m)
  var painting = sample.painting()
  painting.lock_latitudes(true)
  for column in 8..=32 by 2 {
    for row in [4, 6, 8] { painting.wish(at(column, row), :jungle) }
  }

  expect wish.all_in(painting).size > usual_breadth
  expect figures(painting, breadth: 1)?.0 == 24
}
