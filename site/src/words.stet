// How figures are written on the page.
import ./rules/geography { TenthsOfLatitude }

fn tenths(number: Int) -> Text {
  "{if number < 0 { "−" } else { "" }}{number.abs() / 10}.{number.abs() % 10}"
}

pub fn celsius(warmth: Int) -> Text { "{tenths(warmth)}°C" }

pub fn millimeters(water: Int) -> Text { "{water.with_commas()} mm" }

pub fn hexes(count: Int) -> Text { count.with_noun("hex", "hexes") }

// To the nearest degree.
pub fn latitude(at: TenthsOfLatitude) -> Text {
  degrees = (at.abs() + 5) / 10
  if degrees == 0 { "0°" } else if at > 0 { "{degrees}° N" } else { "{degrees}° S" }
}

expect [165, 0, -4, -120].map(it => celsius(it)) == ["16.5°C", "0.0°C", "−0.4°C", "−12.0°C"]
expect latitude(385) == "39° N" and latitude(-4) == "0°" and latitude(-900) == "90° S"
