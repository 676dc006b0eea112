// A chart of which landscape goes with which warmth and rainfall, with one climate marked on it.
import ../drawing/colors
import ../rules/landscape { Climate, Landscape }

const left = 40
const right = 340
const bottom = 168

// The chart ends at these, and what lies beyond is drawn at its edge.
const most_rain = 2500
const least_warmth = -120
const most_warmth = 300

// The scale is a square root, which gives the dry landscapes room for their names.
fn across(rain: Int) -> Int {
  share = (F64(min(rain, most_rain)) / F64(most_rain)).sqrt()
  left + (share * F64(right - left)).round().to_int_clamped()
}

fn down(warmth: Int) -> Int {
  (most_warmth - warmth.clamp(least_warmth, most_warmth)) * bottom / (most_warmth - least_warmth)
}

pub view Niches(climate: Climate) {
  <svg
    class="niches"
    viewBox="0 -6 346 196"
    role="img"
    aria-label="Landscapes by warmth and rainfall"
  >
    for landscape in Landscape.all {
      (x, y) = (across(landscape.driest), down(landscape.warmest + 1))
      (width, height) = (across(landscape.wettest + 1) - x, down(landscape.coldest) - y)
      <g class="niche" class.current={landscape.suits(climate)}>
        <rect x={x} y={y} width={width} height={height} fill={colors.of_landscape(landscape)}/>
        <text x={x + width / 2} y={y + height / 2 + 4}>{landscape.label}</text>
      </g>
    }
    for (warmth, label) in [(180, "18°C"), (70, "7"), (0, "0"), (-70, "−7")] key warmth {
      <text class="warmth" x={left - 5} y={down(warmth) + 4}>{label}</text>
    }
    for (rain, label) in [(0, "0"), (250, "250"), (500, "500"), (1200, "1,200 mm")] key rain {
      <text class="rain" x={across(rain)} y={bottom + 15}>{label}</text>
    }
    <circle cx={across(climate.rain)} cy={down(climate.warmth)} r="5"/>
  </svg>
}
