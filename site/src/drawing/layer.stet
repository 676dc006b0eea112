// A picture is a list of layers, from the bottom up. The page draws them as SVG, and a saved
// picture draws the same ones on a canvas.

pub const no_paint: Literal = "none"
pub const ink: Literal = "#4a3b2a"

pub data Layer { path: Text, fill: Literal = no_paint, stroke: Literal = no_paint, width: Int = 0 }
