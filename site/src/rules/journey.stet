// The air's journey to one hex, and what on the way explains its rain.
import ./air { Crossing }
import ./geography { Ground, Season }
import ./grid { Cell, Compass }
import ./world { World }

pub data Stop { cell: Cell, ground: Ground, air: Crossing }

pub type Journey {
  pub readonly season: Season,
  pub readonly wind: Compass,
  // From the edge of the map to the hex itself.
  pub readonly stops: List<Stop>,
  pub readonly is_in_dry_belt: Bool,
  pub readonly has_slope_ahead: Bool,
}
  claim @stops.size > 0
  claim @stops.sum(stop => Int(stop.air.dropped)) <= @stops.sum(stop => Int(stop.air.picked_up))

pub fn Journey.to(world: World, cell: Cell, season: Season) -> Journey {
  // It ends with the very rain that the map shows there.
  claim result.end().cell == cell and result.end().air == world.crossing(cell, season)

  (land, wind) = (world.land, world.land.winds.during(season))
  proof air.never_drops_more_than_it_picked_up(land, wind, cell)
  stops = air.route(cell, wind).map(at => {
    Stop { cell: at, ground: land.ground[at], air: world.crossing(at, season) }
  })

  // The stops' totals are the ones that the lemma is about.
  spec blown = air.blow(land, wind)
  prove stops.sum(stop => Int(stop.air.dropped))
    == air.route(cell, wind).sum(at => Int(blown[at].dropped))
  prove stops.sum(stop => Int(stop.air.picked_up))
    == air.route(cell, wind).sum(at => Int(blown[at].picked_up))

  ahead = land.ground[grid.step(cell, wind.opposite()) else cell]
  Journey {
    season,
    wind,
    stops,
    is_in_dry_belt: 200 <= land.latitudes.at(cell).abs() <= 320,
    has_slope_ahead: ahead.meters - world.crossing(cell, season).altitude >= noticeable_height,
  }
}

// In meters. Less than this changes the rain too little to be given as its reason.
const noticeable_height = 300

pub fn Journey.end(self) -> Stop { @stops[@stops.size - 1] }

pub fn Journey.picked_up(self) -> Int { @stops.sum(stop => Int(stop.air.picked_up)) }

pub fn Journey.dropped(self) -> Int { @stops.sum(stop => Int(stop.air.dropped)) }

// How many hexes upwind of the end a stop is.
pub fn Journey.hexes_back(self, position: Int) -> Int { @stops.size - 1 - position }

// The position of the shore that most of the air's water comes from. That's the last one, unless
// the air left it much drier than an earlier one, as it does a lake behind a range.
pub fn Journey.shore(self) -> Int? {
  var shores = List<Int>()
  for at, stop in @stops {
    if stop.ground == :sea and @stops.get(at + 1)?.ground != :sea { shores.push(at) }
  }

  fullest = try shores.map(at => Int(@stops[at].air.left_with())).max()
  shores.last_where(at => Int(@stops[at].air.left_with()) * 5 >= fullest * 4)
}

// The position of the last and highest summit since the shore, if that's higher than the end.
pub fn Journey.summit(self) -> Int? {
  overland = @stops[(try @shore())..]
  highest = try overland.map(stop => stop.ground.meters).max()
  if highest - @end().ground.meters < noticeable_height { return none }
  @stops.find_last_where(stop => stop.ground.meters == highest)
}

// How much less water the air has on leaving a stop than it had at the shore.
pub fn Journey.percent_lost(self, shore: Int, position: Int) -> Int {
  (before, after) = (Int(@stops[shore].air.left_with()), @stops[position].air.left_with())
  ((before - after) * 100 + before / 2) / before
}

pub table Cause | label: Str {
  no_sea        | "No sea upwind"
  open_water    | "Open water"
  rising_ground | "Rising ground"
  rain_shadow   | "Rain shadow"
  dry_belt      | "Dry latitudes"
  far_inland    | "Far from the sea"
  sea_air       | "Sea air"
}

// The main reason for the rain at the journey's end.
pub fn Journey.cause(self) -> Cause {
  (end, shore) = (@end(), @shore() else return :no_sea)
  if end.ground == :sea { return :open_water }
  if end.air.climb >= noticeable_height or @has_slope_ahead { return :rising_ground }

  is_sinking = end.air.altitude - end.ground.meters >= noticeable_height
  if is_sinking or @is_wrung_out(shore) { return :rain_shadow }
  if @is_in_dry_belt { return :dry_belt }
  if @hexes_back(shore) > 10 { :far_inland } else { :sea_air }
}

// Whether the air lost a third of its water in getting over mountains.
fn Journey.is_wrung_out(self, shore: Int) -> Bool {
  summit = @summit() else return false
  @stops[summit].ground is :mountains | :peaks and @percent_lost(shore, summit) >= 33
}
