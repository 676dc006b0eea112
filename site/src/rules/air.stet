// How air picks up moisture from the sea, and where it lets it fall.
import ./geography { Geography, Ground, TenthsOfLatitude, Warmth }
import ./grid { Cell, Compass, cell_count }

// Water is counted in millimeters: how deep it would lie if it all fell on one hex.
pub type Water = Int where 0 <= it <= 20_000

pub type Meters = Int where 0 <= it <= 3600

// What one season's air does as it crosses one hex.
pub data Crossing {
  arrived_with: Water = 0,
  picked_up: Water = 0,
  dropped: Water = 0,
  // How high the air is flowing, which is above the ground in the lee of a range.
  altitude: Meters = 0,
  climb: Meters = 0,
} where dropped <= arrived_with + picked_up <= 20_000

pub fn Crossing.left_with(self) -> Water { @arrived_with + @picked_up - @dropped }

// Air that has crossed high ground sinks this far with each hex.
const meters_sunk_per_hex = 250

// Warm air holds more water.
pub fn capacity(warmth: Warmth) -> Water { (warmth + 700) * (warmth + 700) / 50 }

// A share of the air's water is counted in parts of this.
const all_of_it = 10_000

// The share that damp air drops on level ground. Air rises at the equator and in the storm belts,
// and sinks near 25 degrees and at the poles, where the Earth has its deserts.
pub fn raininess(latitude: TenthsOfLatitude) -> Int {
  from_equator = latitude.abs()
  match from_equator {
    0..80 => 620
    80..220 => 620 - (from_equator - 80) * 3
    220..300 => 200
    300..480 => 200 + (from_equator - 300) * 3 / 2
    480..620 => 470
    else => 470 - (from_equator - 620)
  }
}

// A sea at the edge of the map is taken to be open ocean, which has had time to fill the air.
fn evaporation(arrived_with: Water, capacity: Water, is_open_ocean: Bool) -> Water {
  room = max(capacity - arrived_with, 0)
  if is_open_ocean { room } else { room / 4 }
}

// `humidity` is in thousandths. `lift` is how far the air is being forced up, and `lee` is how far
// it has yet to sink, which warms it and clears its clouds.
fn share_dropped(latitude: TenthsOfLatitude, humidity: Int, lift: Int, lee: Int) -> Int {
  eagerness = raininess(latitude) + lift * 2 / 3
  (eagerness * humidity / 1000 * 700 / (700 + lee)).clamp(0, all_of_it / 3)
}

// What air with this much water would drop on a cell if it were neither rising nor sinking.
pub fn level_rain(land: Geography, cell: Cell, held: Water) -> Int {
  humidity = held * 1000 / capacity(land.air_warmth(cell))
  held * share_dropped(land.latitudes.at(cell), humidity, 0, 0) / all_of_it
}

// `before` is the crossing of the hex upwind, or none at the edge of the map. Air begins to rise a
// hex before a slope, so the ground `ahead` matters too.
fn cross(land: Geography, cell: Cell, before: Crossing?, ahead: Ground) -> Crossing {
  claim result.arrived_with == (before?.left_with() else 0)
  claim land.is_sea(cell) or result.picked_up == 0

  ground = land.ground[cell].meters
  most = capacity(land.air_warmth(cell))
  arrived_with = before?.left_with() else 0
  picked_up = if land.is_sea(cell) { evaporation(arrived_with, most, before is none) } else { 0 }
  held = arrived_with + picked_up

  came_in_at = before?.altitude else ground
  climb = max(ground - came_in_at, 0)
  altitude = max(ground, came_in_at - meters_sunk_per_hex)
  lift = climb + max(ahead.meters - altitude, 0) / 3
  share = share_dropped(land.latitudes.at(cell), held * 1000 / most, lift, altitude - ground)

  Crossing { arrived_with, picked_up, dropped: held * share / all_of_it, altitude, climb }
}

// A season's crossing of each cell.
pub type Crossings = List<Crossing> where it.size == cell_count

// The air at a cell has just what it left the last one with, and only the sea adds to that.
pub spec fn is_accounted_for(land: Geography, wind: Compass, air: [Crossing], cell: Cell) -> Bool {
  handed_on = if grid.step(cell, wind) is some(upwind) { air[upwind].left_with() } else { 0 }
  air[cell].arrived_with == handed_on and (land.ground[cell] == :sea or air[cell].picked_up == 0)
}

// Taking the cells in this order, each comes after the one that's upwind of it. The order is its
// own inverse, so this also gives a cell's turn.
fn in_turn(turn: Cell, wind: Compass) -> Cell {
  if wind is :north | :northeast | :northwest | :west { turn } else { cell_count - 1 - turn }
}

// Blows a wind across the whole map for one season.
pub fn blow(land: Geography, wind: Compass) -> Crossings {
  claim every cell in 0..cell_count { is_accounted_for(land, wind, result, cell) }

  var air = List.filled(cell_count, Crossing {})
  for turn in 0..cell_count {
    invariant every done in 0..cell_count {
      if in_turn(done, wind) < turn { is_accounted_for(land, wind, air, done) }
    }

    cell = in_turn(turn, wind)
    before = grid.step(cell, wind).map(upwind => air[upwind])
    ahead = land.ground[grid.step(cell, wind.opposite()) else cell]
    air[cell] = cross(land, cell, before, ahead)
  }

  air
}

// The cells that the air crosses on its way to this one, from the edge of the map to the cell
// itself.
pub fn route(cell: Cell, wind: Compass) -> List<Cell> {
  claim result.last() == cell
  decreases in_turn(cell, wind)

  if grid.step(cell, wind) is some(upwind) { route(upwind, wind) + [cell] } else { [cell] }
}

// Wherever the air has got to, it has dropped no more than it has picked up, and it's still
// carrying all of the difference.
pub proof fn never_drops_more_than_it_picked_up(land: Geography, wind: Compass, cell: Cell) {
  spec air = blow(land, wind)
  spec picked_up = route(cell, wind).sum(at => Int(air[at].picked_up))
  spec dropped = route(cell, wind).sum(at => Int(air[at].dropped))
  claim dropped <= picked_up
  claim picked_up - dropped == air[cell].left_with()

  decreases in_turn(cell, wind)

  if grid.step(cell, wind) is some(upwind) {
    never_drops_more_than_it_picked_up(land, wind, upwind)
  }
}
