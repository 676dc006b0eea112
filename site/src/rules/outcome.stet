// What a hint or a plan gains and what it costs, as figures. wording.stet puts them into words.
import ./advice { Advice, Hint, never_sets_its_wish_back }
import ./grid { Cell }
import ./landscape { Landscape }
import ./painting { Painting }
import ./wish { Wish }
import ./world { World }

pub type Gain = whole_wish | more_hexes(granted: Int) | closer(percent: Int)

pub fn gain(hint: Hint, advice: Advice) -> Gain {
  claim if advice.hints.has(hint) { is_true(result, hint, advice) }

  proof if advice.hints.has(hint) { never_sets_its_wish_back(advice, hint) }
  (wish, world) = (advice.wish, advice.world)
  if hint.granted == wish.cells.size { return :whole_wish }
  if hint.granted > wish.granted(world) { return :more_hexes(hint.granted) }
  gap = wish.gap(world)
  :closer((gap - hint.gap) * 100 / gap)
}

// This goes by fresh runs of the two paintings, and not by the figures that the hint holds.
spec fn is_true(gain: Gain, hint: Hint, advice: Advice) -> Bool {
  (wish, was, now) = (advice.wish, World.of(advice.painting.land), World.of(hint.after.land))
  (gap, closed) = (wish.distance_from(was), wish.distance_from(was) - wish.distance_from(now))
  match gain {
    :whole_wish => every cell in wish.cells { wish.is_met_at(cell, now) }
    :more_hexes(granted) =>
      granted == wish.hexes_met(now) and wish.hexes_met(was) < granted < wish.cells.size
    :closer(percent) => wish.hexes_met(now) == wish.hexes_met(was)
      and 25 <= percent < 100
      and percent * gap <= closed * 100 < (percent + 1) * gap
  }
}

pub data TurnedTown { cell: Cell, becomes: Landscape }

// The hexes whose landscape changes, apart from those that the wish gains, and the towns on them.
pub data Cost { hexes: List<Cell>, towns: List<TurnedTown> }

pub fn cost(hint: Hint, advice: Advice) -> Cost {
  spec was = World.of(advice.painting.land)
  spec now = World.of(hint.after.land)
  claim grid.has_no_repeats(result.hexes)
  claim every cell in 0..grid.cell_count {
    result.hexes.has(cell)
      == (was.landscape(cell) != now.landscape(cell)
        and not (advice.wish.cells.has(cell) and advice.wish.is_met_at(cell, now)))
  }

  claim every town in result.towns { now.landscape(town.cell) == town.becomes }
  claim result.towns.map(town => town.cell)
    == result.hexes.filter(cell => advice.painting.towns.has(cell))

  // Nothing changes unannounced, unless it becomes what she wished for there.
  claim every cell in 0..grid.cell_count {
    result.hexes.has(cell)
      or now.landscape(cell) == was.landscape(cell)
      or (now.landscape(cell) is some(grown) and advice.painting.wishes.get(cell) == grown)
  }

  after = World.of(hint.after.land)
  cost_between(advice.painting, advice.world, after, cell => advice.wish.cells.has(cell))
}

// This compares her map with a plan's last one, and leaves out the hexes that any wish gains.
pub fn cost_of_all(hers: Painting, last: Painting) -> Cost {
  spec was = World.of(hers.land)
  spec now = World.of(last.land)
  claim grid.has_no_repeats(result.hexes)
  claim every cell in 0..grid.cell_count {
    result.hexes.has(cell)
      == (was.landscape(cell) != now.landscape(cell)
        and not (now.landscape(cell) is some(grown) and hers.wishes.get(cell) == grown))
  }

  claim every town in result.towns { now.landscape(town.cell) == town.becomes }
  claim result.towns.map(town => town.cell) == result.hexes.filter(cell => hers.towns.has(cell))

  cost_between(hers, World.of(hers.land), World.of(last.land), cell => hers.wishes.has(cell))
}

// A hex that's granted is no cost if the change `is_for` it. A hint is for the hexes of one wish,
// and a plan for those of every wish.
fn cost_between(hers: Painting, before: World, after: World, is_for: fn(Cell) -> Bool) -> Cost {
  hexes = grid.cells_where(cell => {
    grown = after.landscape(cell)
    grown != before.landscape(cell) and not (is_for(cell) and grown == hers.wishes.get(cell))
  })

  Cost { hexes, towns: towns_on(hexes, hers, after) }
}

fn towns_on(hexes: [Cell], painting: Painting, after: World) -> List<TurnedTown> {
  hexes.filter(cell => painting.towns.has(cell)).map(cell => {
    TurnedTown { cell, becomes: after.landscape(cell) else panic("no hint floods a town") }
  })
}

// The wishes that a hint sets back, in the order of the list of wishes.
pub fn setbacks(hint: Hint, advice: Advice) -> List<Wish> {
  spec was = World.of(advice.painting.land)
  spec now = World.of(hint.after.land)
  claim result == wish.all_in(advice.painting).filter(other => is_set_back(other, was, now))

  set_back(advice.painting, advice.world, World.of(hint.after.land))
}

// The same, from her map to the last one.
pub fn setbacks_of_all(hers: Painting, last: Painting) -> List<Wish> {
  spec was = World.of(hers.land)
  spec now = World.of(last.land)
  claim result == wish.all_in(hers).filter(other => is_set_back(other, was, now))

  set_back(hers, World.of(hers.land), World.of(last.land))
}

fn set_back(painting: Painting, before: World, after: World) -> List<Wish> {
  wish.all_in(painting).filter(other => {
    (old_gap, gap) = (other.gap(before), other.gap(after))
    gap > old_gap and gap * 4 >= old_gap * 5 and other.granted(after) <= other.granted(before)
  })
}

// Its gap grows by a quarter or more, and it gains no hex.
spec fn is_set_back(wish: Wish, was: World, now: World) -> Bool {
  growth = wish.distance_from(now) - wish.distance_from(was)
  growth > 0
    and growth * 4 >= wish.distance_from(was)
    and wish.hexes_met(now) <= wish.hexes_met(was)
}

// She's never warned of the wish that a hint helps, or of one that's already granted.
pub proof fn warns_only_of_other_open_wishes(advice: Advice, hint: Hint, other: Wish) {
  require advice.hints.has(hint) and other.is_painted_in(advice.painting)

  spec was = World.of(advice.painting.land)
  spec now = World.of(hint.after.land)
  claim if other == advice.wish { not is_set_back(other, was, now) }
  spec is_granted = every cell in other.cells { other.is_met_at(cell, was) }
  claim if is_granted { not is_set_back(other, was, now) }

  if is_granted {
    prove every cell in other.cells { was.landscape(cell) == other.landscape }
    prove every cell in other.cells { now.landscape(cell) == other.landscape }
    prove other.gap(now) == 0 and other.gap(was) == 0
  }
}
