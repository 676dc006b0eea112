// The mapmaker's little trees, dunes and mountains. Each part's path is relative to the symbol's
// foot, so that many can be joined into one layer.
import ../rules/geography { Ground }
import ../rules/landscape { Landscape }
import ./layer { Layer, ink }
import ./layout { Point }

pub fn placed(part: Layer, feet: [Point]) -> Layer {
  Layer { ..part, path: feet.map(foot => "M{foot.svg()}{part.path}").join("") }
}

fn line(path: Str, color: Literal) -> Layer { Layer { path, stroke: color, width: 4 } }

fn shape(path: Str, fill: Literal, edge: Literal) -> Layer {
  Layer { path, fill, stroke: edge, width: 3 }
}

pub fn of_landscape(landscape: Landscape) -> List<Layer> {
  match landscape {
    :desert => [line("m-30-8q14-14 30-4t26-2m-40 22q10-8 22-2m-34 6h1m46-6h1", "#d0ab62")]
    :scrub => [line("l-11-12m11 12l1-17m-1 17l12-10m-18 3l-9 0", "#96703f")]
    :savanna => [
      line("v-12l-8-9m8 9l8-9", "#6d6230"),
      shape("m-21-20q4-11 21-11t21 11z", "#9aa347", "#6d6230"),
    ]
    :jungle => [
      line("q5-14 1-28", "#23573a"),
      shape(
        "m1-28q-14-3-21 11q0-19 21-11q-4-14-16-11q15-8 16 11q4-18 18-10q-13-2-18 10q21-7 21 12q-8-15-21-12z",
        "#2f7d48",
        "#23573a",
      ),
    ]
    :steppe => [line("m-7 0l-5-11m12 11v-15m7 15l5-11", "#a2a561")]
    :forest => [
      line("v-12", "#4b6333"),
      shape("m-7-10a9 9 0 0 1-4-16a11 11 0 0 1 22 0a9 9 0 0 1-4 16z", "#7ea457", "#4b6333"),
    ]
    :rainforest => [
      line("v-12", "#285846"),
      shape("m0-9c-19 0-14-34 0-36c14 2 19 36 0 36z", "#468c6c", "#285846"),
    ]
    :pinewood => [shape("v-7h-14l9-13h-5l10-20l10 20h-5l9 13h-14z", "#567e68", "#34523f")]
    :tundra => [line("m-16 0h12m8 0h12m-22-9h12", "#958e7c")]
    :ice => [line("m-16-2l11-6l9 5l12-7", "#b5cdd6")]
  }
}

// Plants stand in small groups, at these offsets from the middle of their hex.
pub fn plant_offsets(landscape: Landscape) -> List<(Int, Int)> {
  match landscape {
    :forest | :rainforest | :pinewood => [(-23, 6), (23, 2), (2, 42)]
    :jungle => [(-21, 8), (20, 36)]
    :steppe | :scrub | :tundra => [(-20, -4), (18, 26)]
    :desert | :savanna | :ice => [(0, 12)]
  }
}

const rock: Literal = "#e4d6b8"
const shade: Literal = "#4a3b2a55"

fn ridge_line(path: Str) -> Layer { Layer { path, stroke: ink, width: 5 } }

// High ground is lit from the west. A hill takes the color of what grows on it.
pub fn of_ground(ground: Ground, cover: Literal) -> List<Layer> {
  match ground {
    :sea | :plains => []
    :hills => [
      Layer { path: "m2-31q18 3 34 23h-24q0-13-10-23z", fill: "#4a3b2a2e" },
      Layer { path: "m-36-8q36-46 72 0", stroke: ink, width: 4 },
    ]
    :highlands => [
      Layer { path: "m-48 0q18-14 30-40q16-28 34 0q12 26 32 40z", fill: cover },
      Layer { path: "m0-54q9 2 16 14q12 26 32 40h-36q4-28-12-54z", fill: shade },
      ridge_line("m-48 0q18-14 30-40q16-28 34 0q12 26 32 40"),
    ]
    :mountains => [
      Layer { path: "m-58 4l26-40l8 2l24-50l22 44l8 2l28 42z", fill: rock },
      Layer { path: "m0-84l22 44l8 2l28 42h-50l-12-26l9-22l-9-16z", fill: shade },
      ridge_line("m-58 4l26-40l8 2l24-50l22 44l8 2l28 42"),
    ]
    :peaks => [
      Layer { path: "m-66 8l28-52l8 4l30-80l28 70l9-2l29 60z", fill: rock },
      Layer { path: "m0-120l22 55l-12-7l-9 15l-9-13l-13 6z", fill: "#ffffff" },
      Layer { path: "m0-120l28 70l9-2l29 60h-56l-15-36l11-30l-10-26z", fill: shade },
      ridge_line("m-66 8l28-52l8 4l30-80l28 70l9-2l29 60"),
    ]
  }
}
