// The air's journey to one hex, and what on the way explains its rain.
import ./air { Crossing }
import ./geography { Ground, Season }
import ./grid { Cell, Compass }
import ./world { World }

pub data Stop { cell: Cell, ground: Ground, air: Crossing }

pub type Journey {
  pub readonly season: Season,
  pub readonly wind: Compass,
  // From the edge of the map to the hex itself.
  pub readonly stops: List<Stop>,
  pub readonly is_in_dry_belt: Bool,
  // Whether the next hex is higher than the air, and that outweighs any range behind it.
  pub readonly is_lifted_ahead: Bool,
}
  claim @stops.size > 0
  claim @stops.sum(stop => Int(stop.air.dropped)) <= @stops.sum(stop => Int(stop.air.picked_up))

pub fn Journey.to(world: World, cell: Cell, season: Season) -> Journey {
  // It ends with the very rain that the map shows there.
  claim result.end().cell == cell and result.end().air == world.crossing(cell, season)

  (land, wind) = (world.land, world.land.winds.during(season))
  proof air.never_drops_more_than_it_picked_up(land, wind, cell)
  stops = air.route(cell, wind).map(at => {
    Stop { cell: at, ground: land.ground[at], air: world.crossing(at, season) }
  })

  // The stops' totals are the ones that the lemma is about.
  spec blown = air.blow(land, wind)
  prove stops.sum(stop => Int(stop.air.dropped))
    == air.route(cell, wind).sum(at => Int(blown[at].dropped))
  prove stops.sum(stop => Int(stop.air.picked_up))
    == air.route(cell, wind).sum(at => Int(blown[at].picked_up))

  ahead = land.ground[grid.step(cell, wind.opposite()) else cell]
  here = world.crossing(cell, season)
  Journey {
    season,
    wind,
    stops,
    is_in_dry_belt: 200 <= land.latitudes.at(cell).abs() <= 320,
    is_lifted_ahead: ahead.meters - here.altitude >= noticeable_height
      and here.dropped >= air.level_rain(land, cell, here.arrived_with + here.picked_up),
  }
}

// In meters. Less than this changes the rain too little to be given as its reason.
const noticeable_height = 300

pub fn Journey.end(self) -> Stop { @stops[@stops.size - 1] }

pub fn Journey.picked_up(self) -> Int { @stops.sum(stop => Int(stop.air.picked_up)) }

pub fn Journey.dropped(self) -> Int { @stops.sum(stop => Int(stop.air.dropped)) }

// How many hexes upwind of the end a stop is.
pub fn Journey.hexes_back(self, position: Int) -> Int { @stops.size - 1 - position }

fn Journey.is_shore(self, at: Int) -> Bool {
  @stops[at].ground == :sea and @stops.get(at + 1)?.ground != :sea
}

// The position of the shore that most of the air's water comes from. That's the last one, unless
// the air left it much drier than an earlier one, as it does a lake behind a range.
fn Journey.shore(self) -> Int? {
  shores = List.filled_by(@stops.size, at => at).filter(at => @is_shore(at))
  fullest = try shores.map(at => Int(@stops[at].air.left_with())).max()
  shores.last_where(at => Int(@stops[at].air.left_with()) * 5 >= fullest * 4)
}

fn Journey.last_sea(self) -> Int? { @stops.find_last_where(stop => stop.ground == :sea) }

// The position of the last of the highest stops after a shore, up to `last`.
fn Journey.highest(self, shore: Int, last: Int) -> Int {
  claim if shore <= last { shore <= result <= last }

  var found = shore
  for at in shore + 1..=last {
    if @stops[at].ground.meters >= @stops[found].ground.meters { found = at }
  }

  found
}

// The position of the last and highest summit since a shore, if that's higher than the end.
fn Journey.summit(self, shore: Int) -> Int? {
  top = @highest(shore, @stops.size - 1)
  if @stops[top].ground.meters - @end().ground.meters < noticeable_height { none } else { top }
}

// The land between one sea and the next, or the end. Both fields are positions.
pub data Leg { shore: Int, summit: Int? }

// The legs that explain the rain, in the order that the air meets them.
pub fn Journey.legs(self) -> List<Leg> {
  // The last is from the last sea, however small that is.
  claim result.is_empty() == @stops.all(stop => stop.ground != :sea)
  claim if result.last() is some(leg) {
    every at in leg.shore + 1..@stops.size { @stops[at].ground != :sea }
  }

  // Each starts at a sea, and there's no other between that and its summit.
  claim every leg in result { @is_overland(leg) }

  last_sea = @last_sea() else return []
  @earlier_ranges() + [Leg { shore: last_sea, summit: @summit(last_sea) }]
}

spec fn Journey.is_overland(self, leg: Leg) -> Bool {
  last = leg.summit else leg.shore
  0 <= leg.shore <= last < @stops.size
    and @stops[leg.shore].ground == :sea
    and every at in leg.shore + 1..=last { @stops[at].ground != :sea }
}

// The legs before the last sea that have a range which still matters: no sea since has made up the
// air's water, or the air is still sinking behind it.
fn Journey.earlier_ranges(self) -> List<Leg> {
  claim every leg in result { @is_overland(leg) }

  source = @shore() else return []
  since = if @is_sinking() { min(source, @crest()) } else { source }

  var legs = List<Leg>()
  for shore in 0..@stops.size {
    if not @is_shore(shore) { continue }
    width = @stops[shore + 1..].find_where(stop => stop.ground == :sea) else break
    summit = @highest(shore, shore + width)
    is_range = @stops[summit].ground is :highlands | :mountains | :peaks
    if is_range and shore + width >= since { legs.push(Leg { shore, summit }) }
  }

  legs
}

// The position where the air last touched the ground, which is what it's sinking from if it's
// aloft.
pub fn Journey.crest(self) -> Int {
  @stops.find_last_where(stop => stop.air.altitude == stop.ground.meters)
    else panic("air sets out at the height of the ground")
}

fn Journey.is_sinking(self) -> Bool {
  @end().air.altitude - @end().ground.meters >= noticeable_height
}

// How much less water the air has on leaving a stop than it had at the shore.
pub fn Journey.percent_lost(self, shore: Int, position: Int) -> Int {
  (before, after) = (Int(@stops[shore].air.left_with()), @stops[position].air.left_with())
  ((before - after) * 100 + before / 2) / before
}

pub table Cause | label: Str {
  no_sea        | "No sea upwind"
  open_water    | "Open water"
  rising_ground | "Rising ground"
  rain_shadow   | "Rain shadow"
  dry_belt      | "Dry latitudes"
  far_inland    | "Far from the sea"
  sea_air       | "Sea air"
}

// The main reason for the rain at the journey's end.
pub fn Journey.cause(self) -> Cause {
  // The air isn't far from the sea if it crossed any within ten hexes.
  claim if result == :far_inland {
    every at, stop in @stops { stop.ground != :sea or at + 10 < @stops.size - 1 }
  }

  (end, last_sea) = (@end(), @last_sea() else return :no_sea)
  if end.ground == :sea { return :open_water }
  if end.air.climb >= noticeable_height or @is_lifted_ahead { return :rising_ground }
  if @is_sinking() or @is_wrung_out() { return :rain_shadow }
  if @is_in_dry_belt { return :dry_belt }
  if @hexes_back(last_sea) > 10 { :far_inland } else { :sea_air }
}

// Whether the air lost a third of its water in getting over mountains.
fn Journey.is_wrung_out(self) -> Bool {
  shore = @shore() else return false
  summit = @summit(shore) else return false
  @stops[summit].ground is :mountains | :peaks and @percent_lost(shore, summit) >= 33
}
