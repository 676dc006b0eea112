// Reruns the world with each proposal, and keeps only those that are shown to help.
import ./grid { Cell }
import ./painting { Painting }
import ./proposal { Change, Kind, Proposal }
import ./wish { Wish }
import ./world { World }

// In a fresh run of both paintings, the wish's gap is smaller in the second. It has to be enough to
// matter: either another hex is granted, or a quarter of the gap is closed.
pub spec fn helps(wish: Wish, before: Painting, after: Painting) -> Bool {
  (was, now) = (World.of(before.land), World.of(after.land))
  (old_gap, new_gap) = (wish.distance_from(was), wish.distance_from(now))
  new_gap < old_gap and (wish.hexes_met(now) > wish.hexes_met(was) or new_gap * 4 <= old_gap * 3)
}

// Nothing that the storyteller cares about is lost. Every wish is still there, every hex of one
// that was granted still is, and every town stands on the ground that it did.
pub spec fn does_no_harm(before: Painting, after: Painting) -> Bool {
  (was, now) = (World.of(before.land), World.of(after.land))
  keeps_wishes = every cell, wanted in before.wishes {
    after.wishes.get(cell) == wanted
      and (was.landscape(cell) != wanted or now.landscape(cell) == wanted)
  }

  keeps_towns = every cell, name in before.towns {
    after.towns.get(cell) == name and after.land.ground[cell] == before.land.ground[cell]
  }

  keeps_wishes and keeps_towns
}

// All that's locked is just as it was, and so are the locks.
pub spec fn keeps_locks(before: Painting, after: Painting) -> Bool {
  (locks, was, now) = (before.locks, before.land, after.land)
  keeps_ground = every cell in 0..grid.cell_count {
    after.locks.ground.has(cell) == locks.ground.has(cell)
      and (not locks.ground.has(cell) or now.ground[cell] == was.ground[cell])
  }

  keeps_ground
    and after.locks.winds == locks.winds
    and after.locks.latitudes == locks.latitudes
    and (not locks.winds or now.winds == was.winds)
    and (not locks.latitudes or now.latitudes == was.latitudes)
}

pub data Hint {
  proposal: Proposal,
  // The very painting that was rerun, which is the one that she gets if she takes the hint.
  after: Painting,
  // The wish's figures in that rerun.
  granted: Int,
  gap: Int,
}

// The title and the outline are drawn from the proposal, and the preview and Apply use the
// painting, so those two have to be the same change.
pub spec fn is_sound(hint: Hint, wish: Wish, before: Painting) -> Bool {
  now = World.of(hint.after.land)
  identical(hint.after, hint.proposal.change.applied_to(before))
    and hint.proposal.is_true_to_kind(before, wish)
    and helps(wish, before, hint.after)
    and does_no_harm(before, hint.after)
    and hint.granted == wish.hexes_met(now)
    and hint.gap == wish.distance_from(now)
}

// The hints that have been found so far for one wish in one painting.
pub type Advice {
  pub readonly painting: Painting,
  pub readonly wish: Wish,
  pub readonly world: World,
  // The best of each kind, with those that grant the most hexes first.
  pub readonly hints: List<Hint> = [],
  pub readonly reruns: Int = 0,
}
  claim @world == World.of(@painting.land)
  claim @wish.is_painted_in(@painting)
  claim every hint in @hints { is_sound(hint, @wish, @painting) }
  // The page knows a hint by its kind.
  claim every later in 0..@hints.size {
    every earlier in 0..later { @hints[earlier].proposal.kind != @hints[later].proposal.kind }
  }

// The outline is drawn around these cells.
pub proof fn outlines_just_what_changes(advice: Advice, hint: Hint, cell: Cell) {
  require advice.hints.has(hint)
  claim hint.proposal.change.cells().has(cell)
    == (hint.after.land.ground[cell] != advice.painting.land.ground[cell])
}

pub proof fn never_changes_what_is_locked(advice: Advice, hint: Hint) {
  require advice.hints.has(hint)
  claim keeps_locks(advice.painting, hint.after)
}

// Only the wish that a hint is for can have its ground changed.
pub proof fn leaves_other_wishes_ground(advice: Advice, hint: Hint, cell: Cell) {
  require advice.hints.has(hint)
  claim if advice.painting.wishes.has(cell) and not advice.wish.cells.has(cell) {
    hint.after.land.ground[cell] == advice.painting.land.ground[cell]
  }
}

// However a hint's gap is measured, the wish is left on land, and with every hex that it had.
pub proof fn never_sets_its_wish_back(advice: Advice, hint: Hint) {
  require advice.hints.has(hint)

  spec wish = advice.wish
  spec now = World.of(hint.after.land)
  claim every cell in wish.cells { now.land.ground[cell] != :sea }
  claim every cell in wish.cells {
    if wish.is_met_at(cell, advice.world) { wish.is_met_at(cell, now) }
  }

  claim wish.hexes_met(now) >= wish.hexes_met(advice.world)
  claim if wish.distance_from(now) <= 0 { wish.hexes_met(now) == wish.cells.size }
}

pub fn Advice.new(painting: Painting, wish: Wish) -> Advice {
  proved require wish.is_painted_in(painting)
  claim identical(result.painting, painting) and result.wish == wish and result.reruns == 0

  Advice { painting, wish, world: World.of(painting.land) }
}

// What the page's search ends with, worked out with no pause.
pub fn in_full(painting: Painting, wish: Wish) -> Advice {
  proved require wish.is_painted_in(painting)
  claim identical(result.painting, painting) and result.wish == wish

  var found = Advice(painting, wish)
  for tried in proposal.all_for(painting, wish) { found.consider(tried) }
  found
}

// Whether a hint of this kind grants more hexes than this, or as many with no larger a gap.
spec fn Advice.has_as_good(self, kind: Kind, granted: Int, gap: Int) -> Bool {
  @hints.any(hint => {
    hint.proposal.kind == kind
      and (hint.granted > granted or (hint.granted == granted and hint.gap <= gap))
  })
}

pub fn Advice.consider(edit self, proposal: Proposal) {
  proved require proposal.is_true_to_kind(@painting, @wish)
  claim identical(@painting, old @painting) and @wish == old @wish and @reruns == old @reruns + 1

  // A good change is passed over only for another of its kind that does as well.
  spec changed = proposal.change.applied_to(old @painting)
  claim if helps(@wish, @painting, changed) and does_no_harm(@painting, changed) {
    now = World.of(changed.land)
    @has_as_good(proposal.kind, @wish.hexes_met(now), @wish.distance_from(now))
  }

  claim every was in old @hints { @has_as_good(was.proposal.kind, was.granted, was.gap) }

  @reruns += 1
  if @rerun(proposal) is some(hint) { @keep_if_best(hint) }
}

fn Advice.keep_if_best(edit self, take hint: Hint) {
  proved require is_sound(hint, @wish, @painting)
  claim identical(@painting, old @painting) and @wish == old @wish and @reruns == old @reruns
  claim @has_as_good((old hint).proposal.kind, (old hint).granted, (old hint).gap)
  claim every was in old @hints { @has_as_good(was.proposal.kind, was.granted, was.gap) }

  kind = hint.proposal.kind
  is_outdone = @hints.any(other => other.proposal.kind == kind and @merit(other) <= @merit(hint))
  if is_outdone { return }

  @hints.retain(other => other.proposal.kind != kind)
  @hints.push(hint)
  @hints.sort_by(it => (-it.granted, Int(it.proposal.kind)))
}

fn Advice.rerun(self, proposal: Proposal) -> Hint? {
  proved require proposal.is_true_to_kind(@painting, @wish)
  spec changed = proposal.change.applied_to(@painting)
  claim (result is not none)
    == (helps(@wish, @painting, changed) and does_no_harm(@painting, changed))
  claim if result is some(hint) { hint.proposal == proposal and hint.after == changed }
  claim if result is some(hint) { is_sound(hint, @wish, @painting) }

  after = proposal.change.applied_to(@painting)
  world = World.of(after.land)
  if not is_helped(@wish, @world, world) { return none }
  if not spares(@painting, @world, after, world) { return none }
  Hint { proposal, after, granted: @wish.granted(world), gap: @wish.gap(world) }
}

// These two are the code for `helps` and `does_no_harm`, given worlds that have already been run.
pub fn is_helped(wish: Wish, was: World, now: World) -> Bool {
  (old_gap, gap) = (wish.gap(was), wish.gap(now))
  gap < old_gap and (wish.granted(now) > wish.granted(was) or gap * 4 <= old_gap * 3)
}

pub fn spares(before: Painting, was: World, after: Painting, now: World) -> Bool {
  proved require was == World.of(before.land) and now == World.of(after.land)
  claim result == does_no_harm(before, after)

  for cell, wanted in before.wishes {
    if after.wishes.get(cell) != wanted { return false }
    if was.landscape(cell) == wanted and now.landscape(cell) != wanted { return false }
  }

  before.towns.all((cell, name) => {
    after.towns.get(cell) == name and after.land.ground[cell] == before.land.ground[cell]
  })
}

// The lower the better: the most hexes granted, then the smallest gap, then the least upheaval.
fn Advice.merit(self, hint: Hint) -> (Int, Int, Int) {
  (-hint.granted, hint.gap, @upheaval(hint.proposal.change))
}

// This only compares changes of one kind, so each has its own unit.
fn Advice.upheaval(self, change: Change) -> Int {
  land = @painting.land
  match change {
    :reshape(works) => works.sum(work => (work.ground.meters - land.ground[work.cell].meters).abs())
    :turn(winds) =>
      winds.summer.eighths_from(land.winds.summer) + winds.winter.eighths_from(land.winds.winter)
    :move(latitudes) => (latitudes.south - land.latitudes.south).abs()
  }
}
