// The ways of coloring the map.
import ../rules/landscape { Climate }

pub table Lens | label: Str {
  landscape    | "Landscape"
  rain         | "Rain"
  warmth       | "Warmth"
}

// A color for the figures from `least` up to the next band's.
pub data Band { least: Int, label: Text, color: Literal }

const rain_bands: List<Band> = [
  Band { least: 0, label: "Under 250 mm", color: "#f6e3b0" },
  Band { least: 250, label: "250+", color: "#e2e8b8" },
  Band { least: 500, label: "500+", color: "#b3dcb4" },
  Band { least: 800, label: "800+", color: "#7cc5b8" },
  Band { least: 1200, label: "1,200+", color: "#4c9fc0" },
  Band { least: 2000, label: "2,000+ mm a year", color: "#3a6db0" },
]

const warmth_bands: List<Band> = [
  Band { least: -600, label: "Under −7°C", color: "#8c9fd6" },
  Band { least: -70, label: "−7+", color: "#b5cde8" },
  Band { least: 0, label: "0+", color: "#dfeaea" },
  Band { least: 70, label: "7+", color: "#f7eebd" },
  Band { least: 130, label: "13+", color: "#f6d08e" },
  Band { least: 180, label: "18+", color: "#eda56c" },
  Band { least: 240, label: "24+°C", color: "#dc7655" },
]

pub fn Lens.bands(self) -> List<Band> {
  match self {
    :landscape => []
    :rain => rain_bands
    :warmth => warmth_bands
  }
}

// The position of the band that a climate falls in.
pub fn Lens.band_of(self, climate: Climate) -> Int? {
  match self {
    :landscape => none
    :rain => rain_bands.find_last_where(band => band.least <= climate.rain)
    :warmth => warmth_bands.find_last_where(band => band.least <= climate.warmth)
  }
}

expect Lens.rain.band_of(Climate { warmth: 0, rain: 249 }) == 0
expect Lens.rain.band_of(Climate { warmth: 0, rain: 250 }) == 1
expect Lens.warmth.band_of(Climate { warmth: -600, rain: 9000 }) == 0
