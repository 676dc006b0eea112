// What grows where, by warmth and rainfall.
import json { Json }
import ./geography { Warmth }

// A year's rain, in millimeters.
pub type Rainfall = Int where 0 <= it <= 40_000

pub data Climate { warmth: Warmth, rain: Rainfall }

// Each landscape's niche, with both ends included. Warmth is in tenths of a degree.
pub table Landscape | label: Str | coldest: Warmth | warmest: Warmth | driest: Rainfall
    | wettest: Rainfall {
  desert     | "Desert"     | 0    | 300 | 0    | 249
  scrub      | "Scrub"      | 180  | 300 | 250  | 499
  savanna    | "Savanna"    | 180  | 300 | 500  | 1199
  jungle     | "Jungle"     | 180  | 300 | 1200 | 40_000
  steppe     | "Steppe"     | 0    | 179 | 250  | 499
  forest     | "Forest"     | 70   | 179 | 500  | 1199
  rainforest | "Rainforest" | 70   | 179 | 1200 | 40_000
  pinewood   | "Pinewood"   | 0    | 69  | 500  | 40_000
  tundra     | "Tundra"     | -70  | -1  | 0    | 40_000
  ice        | "Ice"        | -600 | -71 | 0    | 40_000
}

pub Landscape is Json

pub fn Landscape.suits(self, climate: Climate) -> Bool {
  @coldest <= climate.warmth <= @warmest and @driest <= climate.rain <= @wettest
}

pub fn Climate.landscape(self) -> Landscape {
  // The niches leave no gap and never overlap, so there's exactly one answer.
  claim every landscape: Landscape { landscape.suits(self) == (landscape == result) }

  if @warmth < -70 { return :ice }
  if @warmth < 0 { return :tundra }
  if @rain < 250 { return :desert }

  is_hot = @warmth >= 180
  if @rain < 500 {
    return if is_hot { :scrub } else { :steppe }
  }

  if @warmth < 70 { return :pinewood }
  if @rain < 1200 {
    return if is_hot { :savanna } else { :forest }
  }

  if is_hot { :jungle } else { :rainforest }
}

// How far a climate lies outside a niche. Each is above zero for too much, and below for too
// little.
pub data Miss { warmth: Int, rain: Int }

pub fn Landscape.miss(self, climate: Climate) -> Miss {
  Miss {
    warmth: climate.warmth - Int(climate.warmth).clamp(@coldest, @warmest),
    rain: climate.rain - Int(climate.rain).clamp(@driest, @wettest),
  }
}

// How far apart two climates are, in millimeters of rain. A degree, or ten tenths, counts as 100.
spec fn distance(a: Climate, b: Climate) -> Int {
  (a.rain - b.rain).abs() + (a.warmth - b.warmth).abs() * 10
}

// How far a figure is from a range that includes both its ends.
spec fn outside(figure: Int, least: Int, most: Int) -> Int {
  if figure < least { least - figure } else if figure > most { figure - most } else { 0 }
}

spec fn Landscape.nearest_to(self, climate: Climate) -> Climate {
  Climate {
    warmth: min(max(climate.warmth, @coldest), @warmest),
    rain: min(max(climate.rain, @driest), @wettest),
  }
}

// The distance from a climate to the nearest one in which this landscape grows.
pub spec fn Landscape.distance_from(self, climate: Climate) -> Int {
  claim every other: Climate {
    if @suits(other) { result <= distance(climate, other) }
  }

  claim @suits(@nearest_to(climate)) and result == distance(climate, @nearest_to(climate))

  outside(climate.rain, @driest, @wettest) + outside(climate.warmth, @coldest, @warmest) * 10
}

// The miss as one number, in which a degree counts the same as 100 mm of rain.
pub fn Landscape.gap(self, climate: Climate) -> Int {
  claim result == @distance_from(climate)
  claim 0 <= result <= 50_000
  claim (result == 0) == (climate.landscape() == self)

  miss = @miss(climate)
  miss.rain.abs() + miss.warmth.abs() * 10
}
