// Whether a world grants a wish, and what's wrong if it doesn't. verdict.stet puts it into words.
import ./landscape { Climate, Landscape }
import ./wish { Wish }
import ./world { World }

pub type Fault =
  | too_warm(needs_under: Int)
  | too_cold(needs_at_least: Int)
  | too_wet(needs_under: Int)
  | too_dry(needs_at_least: Int)

// The climate of the hex that's marked on the map, and its faults. A granted wish has none.
pub data Judgment { climate: Climate, faults: List<Fault> }

// The climate is on the wrong side of the figure that's given, which is the very edge of the niche.
spec fn Fault.is_true_of(self, climate: Climate, wanted: Landscape) -> Bool {
  match self {
    :too_warm(limit) => climate.warmth >= limit and limit - 1 == wanted.warmest
    :too_cold(least) => climate.warmth < least and least == wanted.coldest
    :too_wet(limit) => climate.rain >= limit and limit - 1 == wanted.wettest
    :too_dry(least) => climate.rain < least and least == wanted.driest
  }
}

pub fn of(wish: Wish, world: World) -> Judgment {
  claim result.climate == world.climate(wish.witness(world))
  claim if wish.cells.all(cell => world.land.ground[cell] != :sea) {
    result.faults.is_empty() == every cell in wish.cells { wish.is_met_at(cell, world) }
  }

  claim every fault: Fault {
    result.faults.has(fault) == fault.is_true_of(result.climate, wish.landscape)
  }

  climate = world.climate(wish.witness(world))
  Judgment { climate, faults: faults_of(climate, wish.landscape) }
}

fn faults_of(climate: Climate, wanted: Landscape) -> List<Fault> {
  var faults = List<Fault>()
  miss = wanted.miss(climate)
  if miss.warmth > 0 { faults.push(:too_warm(wanted.warmest + 1)) }
  if miss.warmth < 0 { faults.push(:too_cold(wanted.coldest)) }
  if miss.rain > 0 { faults.push(:too_wet(wanted.wettest + 1)) }
  if miss.rain < 0 { faults.push(:too_dry(wanted.driest)) }
  faults
}
