import ./drawing/layout
import ./rules/advice { advice_for }
import ./rules/continent
import ./rules/fixtures { Longing, Radius, Sketch, at, dry_cell, island, west_coast, wish_on_land }
import ./rules/geography { Geography, Latitudes }
import ./rules/grid { Cell }
import ./rules/painting { Painting }
import ./rules/plan { Chain, then }
import ./rules/proposal { Change, Proposal }
import ./rules/sample
import ./rules/world { World }

// The title, gain and cost of one change, for a desert that's wished for in these columns.
fn worded(columns: [Int], kind: Kind, change: Change) -> List<Text> {
  var painting = Painting("", west_coast())
  painting.name_town(at(7, 10), "Ys")
  wish = Wish { landscape: :desert, cells: columns.map(column => at(column, 10)) }
  for cell in wish.cells { painting.wish(cell, :desert) }

  var advice = Advice(painting, wish)
  advice.consider(Proposal { kind, change })
  advice.hints.flat_map(hint => [title(hint, advice), gain(hint, advice), cost(hint, advice)])
}

test "a wind from the land dries out all that wasn't desert" {
  // In each of 28 rows, 26 hexes of forest and steppe turn to desert. Two of those are the wish.
  expect worded([9, 10], :wind, :turn(Winds { summer: :east, winter: :east })) == [
    "Bring both winds from the east",
    "Grants the whole wish.",
    "Changes 726 other hexes, turning Ys to desert.",
  ]
}

test "a change that only comes closer says so" {
  // Half of the rain goes, and the gap was all of it that was above 249 mm.
  world = World.of(west_coast())
  rain = world.climate(at(9, 10)).rain
  expect worded([9], :wind, :turn(Winds { summer: :west, winter: :east }))[..2] == [
    "Bring the winter wind from the east",
    "Comes {rain / 2 * 100 / (rain - 249)}% closer, but grants no more hexes.",
  ]
}

test "a ridge is placed by its side of the wish, and may grant just a part" {
  // Two of the three hexes are in its shadow, and the other is upwind of it.
  ridge = Change.reshape([Earthwork { cell: at(8, 10), ground: :mountains }])
  expect worded([6, 9, 10], :ridge, ridge)[..2]
    == ["Raise a ridge of mountains to the west", "Grants 2 of 3 hexes."]
}

// The title, gain and cost of the island's first hint.
fn first_on_island(summer: Compass, winter: Compass) -> List<Text> {
  painting = island(Winds { summer, winter })
  advice = advice_for(painting, wish.all_in(painting)[0])
  hint = advice.hints[0]
  [title(hint, advice), gain(hint, advice), cost(hint, advice)]
}

test "ridges against opposite winds are named for both of their sides" {
  expect first_on_island(:north, :south) == [
    "Raise ridges of mountains to the north and south",
    "Grants the whole wish.",
    "Changes 35 other hexes.",
  ]
  expect first_on_island(:southwest, :northeast)[0]
    == "Raise ridges of mountains to the northeast and southwest"
}

test "a ridge against one wind is named for one side" {
  expect first_on_island(:west, :west)[0] == "Raise a ridge of mountains to the west"
}

fn titled(kind: Kind, cells: [Cell], wished: [Cell] = [at(20, 14)]) -> Text {
  works = cells.map(cell => Earthwork { cell, ground: :peaks })
  earthworks(kind, works, Wish { landscape: :desert, cells: wished })
}

fn row_of(row: Int, from: Int, to: Int) -> List<Cell> {
  List.filled_by(to - from + 1, step => at(from + step, row))
}

test "each separate place is named, and a side only once" {
  (north, east, west) = (at(20, 10), at(24, 14), at(16, 14))
  expect titled(:inlet, [west, north]) == "Let the sea in to the north and west"
  expect titled(:pass, [west, north, east]) == "Cut passes to the north, east and west"
  expect titled(:pass, [west, at(10, 14)]) == "Cut a pass to the west"
}

test "an arc is on one side until it curls past halfway, and then it closes into a ring" {
  ring = grid.cells_where(cell => grid.distance(cell, at(20, 14)) == 4)
  arc_to = [19, 22].map(column => ring.filter(cell => cell % grid.columns <= column))
  expect titled(:ridge, arc_to[0]) == "Raise a ridge of peaks to the west"
  expect titled(:ridge, arc_to[1]) == "Raise ridges of peaks to the north, south and west"
  expect titled(:ridge, ring) == "Raise ridges of peaks around the wish"
}

test "a ridge along a long wish is on one side of it" {
  expect titled(:ridge, row_of(12, 14, 26), wished: row_of(14, 15, 25))
    == "Raise a ridge of peaks to the north"
}

test "the hole in a wish is on no side of it" {
  expect titled(:pass, [at(20, 14)], wished: grid.neighbors(at(20, 14)))
    == "Cut a pass in the middle of the wish"
}

test "any choice of sides is put into words that name just those" {
  for bits in 1..255 {
    named = Compass.all.filter(side => (bits >> Int(side)) % 2 == 1)
    said = whereabouts(named).replace(",", "").split(' ').list().filter(word => word != "and")
    expect said.join(" ") == "to the {named.map(side => side.name).join(" ")}"
  }
}

// Whether a hex is within half a point of the compass of this side, seen from the wish's middle.
fn lies_on(side: Compass, cell: Cell, wish: Wish) -> Bool {
  centers = wish.cells.map(it => layout.center(it))
  right = F64(layout.center(cell).x - centers.sum(it => it.x) / centers.size)
  up = F64(centers.sum(it => it.y) / centers.size - layout.center(cell).y)
  angle = F64(45 * Int(side)).to_radians()
  right * angle.sin() + up * angle.cos()
    > (right * right + up * up).sqrt() * 22.5.to_radians().cos()
}

// Reads the title of every ridge, inlet and pass that's tried against the ground that it changes.
fn expect_true_titles(painting: Painting) {
  wish = wish.all_in(painting).first() else return
  advice = Advice(painting, wish)
  for proposal in proposal.all_for(painting, wish) {
    if proposal.kind is not :ridge | :inlet | :pass { continue }
    after = proposal.change.applied_to(painting)
    said =
      title(Hint { proposal, after, granted: 0, gap: 0 }, advice).replace(",", "").split(' ').list()
    changed = grid.cells_where(cell => after.land.ground[cell] != painting.land.ground[cell])
    grounded = Compass.all.filter(side => changed.any(cell => lies_on(side, cell, wish)))
    named = if said.has("around") {
      Compass.all.filter(_ => true)
    } else {
      Compass.all.filter(side => said.has(side.name))
    }

    expect named.all(side => grounded.has(side))

    // Each separate place is named, unless it's in the wish's very middle, and so on no side.
    var unseen = copy changed, places = 0
    while unseen.first() is some(first) {
      place = grid.flood([first], cell => changed.has(cell))
      unseen = unseen.filter(cell => not place.has(cell))
      places += 1
      place_sides = grounded.filter(side => place.any(cell => lies_on(side, cell, wish)))
      expect place_sides.is_empty() or place_sides.any(side => named.has(side))
    }

    // Ground on facing sides is named on both, unless it's only the tips of one arc.
    is_faced = grounded.any(side => grounded.has(side.opposite()))
    if is_faced and (places > 1 or grounded.size > 5) {
      expect named.any(side => named.has(side.opposite()))
    }
  }
}

test "on the island, with any winds, a title names the sides that change" {
  set_time_limit(2m)
  for summer in Compass.all {
    for winter in Compass.all[Int(summer)..] {
      expect_true_titles(island(Winds { summer, winter }))
    }
  }
}

test "for a wish of any length on any map, a title names the sides that change" (
  sketch: Sketch,
  longing: Longing,
  heading: Compass,
  length: Radius,
) {
  set_time_limit(2m)
  var painting = sketch.painting([longing])
  for row in 0..grid.rows { painting.shape(at(0, row), :sea) }
  line = grid.ray(longing.center, heading)
  for cell in line[..min(length, line.size)] { painting.wish(cell, longing.landscape) }
  expect_true_titles(painting)
}

// A continent with these winds and towns, and each wish around one of its hexes of land.
fn continent_with(seed: u32, winds: Winds, longings: [Longing], towns: [Cell]) -> Painting {
  var painting = Painting("", continent.invent(seed))
  painting.set_winds(winds)
  for longing in longings {
    wish_on_land(edit painting, longing.center, longing.landscape)
  }

  for number, town in towns {
    painting.name_town(dry_cell(painting, town), "Town {number}")
  }

  painting
}

// The rest of these work out a card's words from the two paintings alone.
fn plain_gap(wish: Wish, world: World) -> Int {
  niche = wish.landscape
  wish.cells.sum(cell => {
    (warmth, rain) = (Int(world.climate(cell).warmth), Int(world.climate(cell).rain))
    too_cold_or_warm = max(niche.coldest - warmth, 0) + max(warmth - niche.warmest, 0)
    too_cold_or_warm * 10 + max(niche.driest - rain, 0) + max(rain - niche.wettest, 0)
  })
}

fn plain_gain(wish: Wish, was: World, now: World) -> Text {
  had = wish.cells.count(cell => was.landscape(cell) == wish.landscape)
  has = wish.cells.count(cell => now.landscape(cell) == wish.landscape)
  if has == wish.cells.size { return "Grants the whole wish." }
  if has != had { return "Grants {has} of {wish.cells.size} hexes." }
  percent = 100 - (100 * plain_gap(wish, now)).ceil_div(plain_gap(wish, was))
  "Comes {percent}% closer, but grants no more hexes."
}

fn plain_cost(helped: [Wish], painting: Painting, was: World, now: World) -> Text {
  var count = 0, turned = List<Text>()
  for cell in 0..grid.cell_count {
    if was.landscape(cell) == now.landscape(cell) { continue }
    if helped.any(it => it.cells.has(cell) and now.landscape(cell) == it.landscape) { continue }
    count += 1
    if painting.towns.get(cell) is some(name) {
      turned.push("{name} to {now.landscape(cell)?.name else "sea"}")
    }
  }

  if count == 0 { return "No other landscape changes." }
  opening = if count == 1 { "Changes 1 other hex" } else { "Changes {count} other hexes" }
  if turned.size > 2 { return "{opening}, including those of {turned.size} towns." }
  if turned.is_empty() { "{opening}." } else { "{opening}, turning {turned.join(" and ")}." }
}

fn plain_warning(helped: Wish?, painting: Painting, was: World, now: World) -> Text? {
  var names = List<Text>()
  for other in wish.all_in(painting) {
    (from, to) = (plain_gap(other, was), plain_gap(other, now))
    had = other.cells.count(cell => was.landscape(cell) == other.landscape)
    has = other.cells.count(cell => now.landscape(cell) == other.landscape)
    if helped == other or has > had or to == from or F64(to) < F64(from) * 1.25 { continue }
    names.push(verdict.name_of(other, painting))
  }

  match names {
    [] => none
    [only] => "Sets back {only}."
    [first, second] => "Sets back {first} and {second}."
    else => "Sets back {names.size} other wishes."
  }
}

// Sides are read back above, so this leaves them off.
fn plain_titles(wish: Wish, was: Geography, now: Geography) -> List<Text> {
  moved = now.latitudes.north - was.latitudes.north
  if moved > 0 { return ["Move the whole map {moved}° north"] }
  if moved < 0 { return ["Move the whole map {-moved}° south"] }

  (summer, winter) = (now.winds.summer, now.winds.winter)
  match (summer != was.winds.summer, winter != was.winds.winter) {
    (true, true) => return ["Bring both winds from the {winter.name}"]
    (true, false) => return ["Bring the summer wind from the {summer.name}"]
    (false, true) => return ["Bring the winter wind from the {winter.name}"]
    (false, false) => {}
  }

  changed = grid.cells_where(cell => now.ground[cell] != was.ground[cell])
  top = changed.map(cell => now.ground[cell]).max_by(it => it.meters) else return []
  is_raised = changed.all(cell => now.ground[cell].meters > was.ground[cell].meters)
  if changed.all(cell => wish.cells.has(cell)) {
    return ["{if is_raised { "Raise" } else { "Lower" }} the ground here to {top.name}"]
  }

  if is_raised {
    return ["Raise a ridge of {top.name} ", "Raise ridges of {top.name} "]
  }

  if top == :sea { ["Let the sea in "] } else { ["Cut a pass ", "Cut passes "] }
}

test "on any continent, a hint's words tell the difference between her painting and its own" (
  seed: u32,
  winds: Winds,
  longing: Longing,
  towns: List<Cell>,
) {
  set_time_limit(2m)
  painting = continent_with(seed, winds, [longing], towns)
  wish = wish.all_in(painting)[0]
  advice = advice_for(painting, wish)
  for hint in advice.hints {
    (was, now) = (World.of(painting.land), World.of(hint.after.land))
    expect gain(hint, advice) == plain_gain(wish, was, now)
    expect cost(hint, advice) == plain_cost([wish], painting, was, now)
    said = title(hint, advice)
    expect plain_titles(wish, was.land, now.land).any(it => said.starts_with(it))
  }
}

test "on any continent, a hint warns of just the wishes that it sets back" (
  seed: u32,
  winds: Winds,
  longing: Longing,
  others: List<Longing>,
) {
  set_time_limit(2m)
  painting = continent_with(seed, winds, [longing] + others, [longing.center])
  wishes = wish.all_in(painting)
  advice = advice_for(painting, wishes[longing.center % wishes.size])
  for hint in advice.hints {
    (was, now) = (World.of(painting.land), World.of(hint.after.land))
    expect warning(hint, advice) == plain_warning(advice.wish, painting, was, now)
  }
}

// For each hint for one of the sample's wishes: another wish's gap after it, and whether it warns.
fn sample_gaps(helped: Int, other: Int) -> List<(Int, Bool)> {
  (painting, wishes) = (sample.painting(), wish.all_in(sample.painting()))
  advice = advice_for(painting, wishes[helped])
  advice.hints.map(hint => {
    (wishes[other].gap(World.of(hint.after.land)), warning(hint, advice) is not none)
  })
}

test "on the sample, a gap that grows only a little brings no warning" {
  world = World.of(sample.painting().land)
  expect wish.all_in(sample.painting()).map(it => it.gap(world)) == [4655, 646, 0]
  expect sample_gaps(0, 1) == [(681, false), (4, false), (5038, true)]
  expect sample_gaps(1, 0).filter(it => it.1) == [(7168, true)]
}

test "a move says which way" {
  expect worded([9], :latitude, :move(Latitudes { south: 25, north: 25 }))[0]
    == "Move the whole map 15° south"
}

test "more than two towns are counted and not named" {
  var painting = Painting("", west_coast())
  for row in 0..3 { painting.name_town(at(7, row), "Ys") }
  painting.wish(at(9, 9), :desert)
  var advice = Advice(painting, Wish { landscape: :desert, cells: [at(9, 9)] })
  advice.consider(Proposal { kind: :wind, change: :turn(Winds { summer: :east, winter: :east }) })
  expect cost(advice.hints[0], advice) == "Changes 727 other hexes, including those of 3 towns."
}

test "a town inside the wish is told of when it turns into something that she didn't wish for" {
  var painting = Painting("", Geography.all_of(:sea))
  painting.shape(at(20, 14), :plains)
  painting.wish(at(20, 14), :ice)
  painting.name_town(at(20, 14), "Ys")
  var advice = Advice(painting, wish.all_in(painting)[0])
  advice.consider(Proposal { kind: :latitude, change: :move(Latitudes { south: 55, north: 85 }) })
  expect advice.world.landscape(at(20, 14)) == :forest
  expect cost(advice.hints[0], advice) == "Changes 1 other hex, turning Ys to tundra."
}

// What's said of a plan below its steps.
fn summary(chain: Chain) -> List<Text?> {
  (hers, last) = (chain.painting, chain.end())
  [plan_gain(hers, last), plan_cost(hers, last), plan_warning(hers, last), still_unmet(hers, last)]
}

test "a plan's cost compares her map with its last, and isn't the sum of its steps' cards" {
  ridge = then(Chain(sample.painting()), 0, :ridge)
  all = "Grants 24 of 24 wished hexes, up from 5."
  expect summary(then(ridge, 1, :inlet))
    == [all, "Changes 75 other hexes, turning Kessary to forest.", none, none]
  expect summary(then(then(ridge, 1, :raising), 1, :inlet))
    == [all, "Changes 56 other hexes.", none, none]
}

test "a plan warns of a wish that it leaves further off, and names all that are unmet" {
  expect summary(then(Chain(sample.painting()), 1, :wind))[2..]
    == ["Sets back Desert east of Ambrath.", "Still unmet: Desert east of Ambrath."]
  expect summary(then(Chain(sample.painting()), 1, :raising))[2..]
    == [none, "Still unmet: Desert east of Ambrath and Forest northwest of Kessary."]
}

test "steps that grant no more aren't said to be up from anything" {
  (hers, ridge) = (sample.painting(), then(Chain(sample.painting()), 0, :ridge).end())
  expect plan_gain(hers, hers) == "Grants 5 of 24 wished hexes, the same as now."
  expect plan_gain(ridge, hers) == "Grants 5 of 24 wished hexes, down from 17."
}

type Picks = List<u8> where it.size <= 4

test "on any continent, a plan's words tell the difference between her painting and its last" (
  seed: u32,
  winds: Winds,
  longings: [Longing; 3],
  towns: List<Cell>,
  picks: Picks,
) {
  set_time_limit(2m)
  painting = continent_with(seed, winds, longings, towns)
  wishes = wish.all_in(painting)
  var chain = Chain(painting), titles = List<Text>()
  for pick in picks {
    found = advice.in_full(chain.end(), wishes[pick % wishes.size])
    if found.hints.is_empty() { continue }
    titles.push(title(found.hints[pick % found.hints.size], found))
    chain = chain.extended(found.wish)[pick % found.hints.size]
  }

  (was, now) = (World.of(painting.land), World.of(chain.end().land))
  [had, has] = [was, now].map(world => wishes.sum(it => it.granted(world))) else panic("two worlds")
  expect (Plan.of(chain) is not none) == (has > had)
  whole = Plan.of(chain) else return
  expect List.filled_by(titles.size, index => step_title(whole, index + 1)) == titles

  wished = painting.wishes.size
  expect plan_gain(painting, whole.end())
    == "Grants {has} of {wished} wished hex{if wished == 1 { "" } else { "es" }}, up from {had}."
  expect plan_cost(painting, whole.end()) == plain_cost(wishes, painting, was, now)
  expect plan_warning(painting, whole.end()) == plain_warning(none, painting, was, now)
  names = wishes.filter(it => not it.is_granted(now)).map(it => verdict.name_of(it, painting))
  expect still_unmet(painting, whole.end()).map(it => it.replace(" and ", ", "))
    == if names.is_empty() { none } else { "Still unmet: {names.join(", ")}." }
}
