// Changes that might help a wish. These are only guesses, and advice.stet decides which are good.
import ./geography { Ground, Latitudes, Season, Winds }
import ./grid { Cell, Compass }
import ./painting { Painting }
import ./wish { Wish }

// The ones that change the world least come first.
pub type Kind = ridge | inlet | pass | raising | lowering | wind | latitude

pub data Earthwork { cell: Cell, ground: Ground }

pub type Change = reshape(List<Earthwork>) | turn(Winds) | move(Latitudes)

pub data Proposal { kind: Kind, change: Change }

pub spec fn Change.touches(self, cell: Cell) -> Bool {
  self is :reshape(works) and works.any(work => work.cell == cell)
}

pub spec fn Change.leaves(self, cell: Cell, ground: Ground) -> Bool {
  self is :reshape(works) and works.any(work => work.cell == cell and work.ground == ground)
}

pub spec fn last_ground(works: [Earthwork], cell: Cell) -> Ground? {
  work = try works.last()
  if work.cell == cell { work.ground } else { last_ground(works[..works.size - 1], cell) }
}

pub fn Change.applied_to(self, painting: Painting) -> Painting {
  // It changes what it names, and nothing else.
  claim result.title == painting.title and result.towns == painting.towns
  claim result.land.winds == if self is :turn(winds) { winds } else { painting.land.winds }
  claim result.land.latitudes == if self is :move(to) { to } else { painting.land.latitudes }
  claim every cell in 0..grid.cell_count {
    if not @touches(cell) {
      result.land.ground[cell] == painting.land.ground[cell]
        and result.wishes.get(cell) == painting.wishes.get(cell)
    }
  }

  // This follows from the next claim, but only by induction on `last_ground`, which the prover
  // doesn't do unasked. `is_true_to_kind` speaks of every work, so `outlines_just_what_changes` and
  // `never_moves_ground_against_title` need to know that a hex's ground comes from one of them.
  claim every cell in 0..grid.cell_count {
    if @touches(cell) and not painting.towns.has(cell) { @leaves(cell, result.land.ground[cell]) }
  }

  // So it leaves the same ground there, whatever painting it's applied to.
  claim every cell in 0..grid.cell_count {
    if self is :reshape(works) and @touches(cell) and not painting.towns.has(cell) {
      last_ground(works, cell) == result.land.ground[cell]
    }
  }

  claim result.locks.winds == painting.locks.winds
  claim result.locks.latitudes == painting.locks.latitudes
  claim every cell in 0..grid.cell_count {
    result.locks.ground.has(cell) == painting.locks.ground.has(cell)
      or (@touches(cell) and painting.locks.ground.has(cell))
  }

  var changed = copy painting
  match self {
    :reshape(works) => for at, work in works {
      invariant every cell in 0..grid.cell_count {
        if works[..at].any(done => done.cell == cell) and not painting.towns.has(cell) {
          last_ground(works[..at], cell) == changed.land.ground[cell]
        }
      }

      changed.shape(work.cell, work.ground)
    }
    :turn(winds) => changed.set_winds(winds)
    :move(latitudes) => changed.set_latitudes(latitudes)
  }

  changed
}

pub fn Change.cells(self) -> List<Cell> {
  claim every cell in 0..grid.cell_count { result.has(cell) == @touches(cell) }

  if self is :reshape(works) { works.map(work => work.cell) } else { [] }
}

// Whether a proposal does what a title for its kind says, and keeps off what's locked. A title
// names the first work's ground.
pub spec fn Proposal.is_true_to_kind(self, painting: Painting, wish: Wish) -> Bool {
  (winds, latitudes) = (painting.land.winds, painting.land.latitudes)
  match @change {
    :reshape(works) => @kind is not :wind | :latitude
      and every work in works { @kind.allows(work, works[0].ground, painting, wish) }
    :turn(to) => @kind == :wind
      and not painting.locks.winds
      and to != winds
      and (to.summer == winds.summer or to.winter == winds.winter or to.summer == to.winter)
    :move(to) => @kind == :latitude
      and not painting.locks.latitudes
      and to != latitudes
      and to.south - latitudes.south == to.north - latitudes.north
  }
}

spec fn Kind.allows(self, work: Earthwork, named: Ground, painting: Painting, wish: Wish) -> Bool {
  (was, now) = (painting.land.ground[work.cell], work.ground)
  is_as_named = wish.cells.has(work.cell) and now == named
  is_unwished = not painting.wishes.has(work.cell)
  not painting.towns.has(work.cell) and not painting.locks.ground.has(work.cell) and match self {
    :ridge => is_unwished and was.meters < now.meters and (now == named or now == :hills)
    :inlet => is_unwished and was != :sea and now == :sea
    :pass => is_unwished and was.meters > now.meters and now != :sea
    :raising => was.meters < now.meters and is_as_named
    :lowering => was.meters > now.meters and is_as_named
    :wind | :latitude => false
  }
}

// A wish with its surroundings. `reach` is how far each cell is from it.
data Site { painting: Painting, wish: Wish, reach: List<Int> }

pub fn all_for(painting: Painting, wish: Wish) -> List<Proposal> {
  claim every proposal in result { proposal.is_true_to_kind(painting, wish) }
  claim every proposal in result { proposal.change != :reshape([]) }

  site = Site { painting, wish, reach: grid.distances_from(wish.cells) }
  all = site.ridges()
    + site.inlets()
    + site.passes()
    + site.levelings()
    + site.turns()
    + site.moves()

  var distinct = List<Proposal>()
  for proposal in all {
    if proposal.change != :reshape([]) and not distinct.has(proposal) { distinct.push(proposal) }
  }

  distinct
}

fn Site.ground(self, cell: Cell) -> Ground { @painting.land.ground[cell] }

spec fn Site.is_unplanned(self, cell: Cell) -> Bool {
  not @painting.towns.has(cell)
    and not @painting.locks.ground.has(cell)
    and not @painting.wishes.has(cell)
}

// Whether a cell's ground has to stay as it is.
fn Site.is_settled(self, cell: Cell) -> Bool {
  @painting.towns.has(cell) or @painting.locks.ground.has(cell)
}

// Whether a cell is land that the storyteller has no plans for.
fn Site.is_free(self, cell: Cell) -> Bool {
  @ground(cell) != :sea and not @painting.wishes.has(cell) and not @is_settled(cell)
}

// A change can be aimed at either season's wind, or at both.
fn Site.aims(self) -> List<List<Compass>> {
  winds = @painting.land.winds
  if winds.summer == winds.winter { return [[winds.summer]] }
  [[winds.summer], [winds.winter], [winds.summer, winds.winter]]
}

// The cells that lie in any of these directions from any part of the wish.
fn Site.lanes(self, directions: [Compass]) -> Set<Cell> {
  Set.of(directions.flat_map(direction => @wish.cells.flat_map(cell => grid.ray(cell, direction))))
}

// A ridge upwind casts a rain shadow, and one just downwind makes the air rise over the wish.
fn Site.ridges(self) -> List<Proposal> {
  claim every proposal in result { proposal.is_true_to_kind(@painting, @wish) }

  var ridges = List<Proposal>()
  for winds in @aims() {
    (upwind, downwind) = (@lanes(winds), @lanes(winds.map(wind => wind.opposite())))
    for height in [Ground.highlands, :mountains, :peaks] {
      for distance in 1..=3 { ridges.push(@ridge(upwind, distance, height)) }
      ridges.push(@ridge(downwind, 1, height))
    }
  }

  ridges
}

// An arc across the lanes, with foothills on its far side and at its ends.
fn Site.ridge(self, lanes: Set<Cell>, distance: Int, height: Ground) -> Proposal {
  claim result.is_true_to_kind(@painting, @wish)

  crest = grid.cells_where(cell => @reach[cell] == distance and lanes.has(cell) and @is_free(cell))
  foothills = Set.of(crest.flat_map(cell => grid.neighbors(cell)))
    .keys()
    .filter(cell => @reach[cell] >= distance and @is_free(cell) and not crest.has(cell))
  works = @raised(crest, height)
  Proposal {
    kind: :ridge,
    change: :reshape(if works.is_empty() { [] } else { works + @raised(foothills, :hills) }),
  }
}

fn Site.raised(self, cells: [Cell], ground: Ground) -> List<Earthwork> {
  claim every work in result {
    cells.has(work.cell) and work.ground == ground and @ground(work.cell).meters < ground.meters
  }

  cells.filter(cell => @ground(cell).meters < ground.meters).map(cell => Earthwork { cell, ground })
}

fn Site.lowered(self, cells: [Cell], ground: Ground) -> List<Earthwork> {
  claim every work in result {
    cells.has(work.cell) and work.ground == ground and @ground(work.cell).meters > ground.meters
  }

  cells.filter(cell => @ground(cell).meters > ground.meters).map(cell => Earthwork { cell, ground })
}

// A bay upwind gives the air something to drink just before it arrives.
fn Site.inlets(self) -> List<Proposal> {
  claim every proposal in result { proposal.is_true_to_kind(@painting, @wish) }

  var inlets = List<Proposal>()
  for winds in @aims() {
    for radius in 1..=3 {
      for distance in 1..=radius + 1 {
        cells = Set.of(winds.flat_map(wind => @inlet(wind, distance, radius))).keys()
        inlets.push(Proposal { kind: :inlet, change: :reshape(@lowered(cells.sorted(), :sea)) })
      }
    }
  }

  inlets
}

// A bay and the shortest channel that joins it to the sea, or nothing if there's no way through.
fn Site.inlet(self, wind: Compass, distance: Int, radius: Int) -> List<Cell> {
  claim every cell in result { @is_unplanned(cell) }

  head = grid.ray(@wish.heart(), wind).first_where(cell => @reach[cell] >= distance) else return []
  channel = Compass.all.filter_map(direction => @channel(head, direction)).min_by(it => it.size)
    else return []
  channel + grid.flood([head], cell => grid.distance(cell, head) <= radius and @can_flood(cell))
}

fn Site.channel(self, head: Cell, direction: Compass) -> List<Cell>? {
  claim if result is some(cells) {
    @is_unplanned(head) and every cell in cells { @is_unplanned(cell) }
  }

  line = grid.ray(head, direction)
  end = try line.find_where(cell => not @can_flood(cell))
  if @ground(line[end]) == :sea { line[..end] } else { none }
}

fn Site.can_flood(self, cell: Cell) -> Bool {
  @is_free(cell) and @ground(cell) is not :mountains | :peaks
}

// A gap in the high ground upwind lets wet air through.
fn Site.passes(self) -> List<Proposal> {
  claim every proposal in result { proposal.is_true_to_kind(@painting, @wish) }

  var passes = List<Proposal>()
  for winds in @aims() {
    lanes = @lanes(winds)
    for distance in [6, 12, grid.columns] {
      cells =
        grid.cells_where(cell => lanes.has(cell) and @reach[cell] <= distance and @is_free(cell))
      prove every cell in cells { @is_unplanned(cell) }
      passes.push(Proposal { kind: :pass, change: :reshape(@lowered(cells, :hills)) })
    }
  }

  passes
}

// Higher ground is colder and catches more rain.
fn Site.levelings(self) -> List<Proposal> {
  claim every proposal in result { proposal.is_true_to_kind(@painting, @wish) }

  cells = @wish.cells.filter(cell => not @is_settled(cell))
  Ground.all.filter(ground => ground != :sea).flat_map(ground => [
    Proposal { kind: :raising, change: :reshape(@raised(cells, ground)) },
    Proposal { kind: :lowering, change: :reshape(@lowered(cells, ground)) },
  ])
}

fn Site.turns(self) -> List<Proposal> {
  claim every proposal in result { proposal.is_true_to_kind(@painting, @wish) }

  if @painting.locks.winds { return [] }
  winds = @painting.land.winds
  one_season = Season.all.flat_map(season => Compass.all.map(from => winds.turned(season, from)))
  (one_season + Compass.all.map(from => Winds { summer: from, winter: from }))
    .filter(turned => turned != winds)
    .map(turned => Proposal { kind: :wind, change: :turn(turned) })
}

fn Site.moves(self) -> List<Proposal> {
  claim every proposal in result { proposal.is_true_to_kind(@painting, @wish) }

  if @painting.locks.latitudes { return [] }
  latitudes = @painting.land.latitudes
  List.filled_by(10, at => 5 * (at + 1)).flat_map(size => [size, -size]).filter_map(degrees => {
    south = try geography.Latitude.of(latitudes.south + degrees)
    north = try geography.Latitude.of(latitudes.north + degrees)
    Proposal { kind: :latitude, change: :move(Latitudes { south, north }) }
  })
}
