// Draws the map on a canvas, with its title and its towns, to be saved as a picture.
import browser
import ../rules/painting { Painting }
import ../rules/world { World }
import ./layer { Layer, ink, no_paint }
import ./layout { Label }
import ./lens { Lens }
import ./picture

const paper = "#fbf4df"
const typeface = `"Iowan Old Style", "Palatino Linotype", Palatino, Georgia, serif`
const border = 90
const title_height = 190

pub fn of(painting: Painting, lens: Lens) -> OffscreenCanvas? {
  claim before picture.layers(world, drawn) { world.land == painting.land and drawn == lens }

  (width, height) = (layout.width + 2 * border, layout.height + 2 * border + title_height)
  canvas = OffscreenCanvas(width, height)
  pen = try canvas.get_context("2d")
  pen.fill_style = paper
  pen.fill_rect(0, 0, width, height)
  pen.line_cap = :round
  pen.line_join = :round
  heading = Label { x: width / 2, y: title_height, anchor: :middle }
  write(pen, painting.shown_title(), heading, "700 130px")

  pen.translate(border, border + title_height)
  draw(pen, Layer { path: layout.frame, stroke: ink, width: 24 })
  pen.clip(Path2D(layout.frame))
  for layer in picture.layers(World.of(painting.land), lens) { draw(pen, layer) }
  for cell, name in painting.towns {
    dot = "M{layout.center(cell).svg()}m-19 0a19 19 0 1 0 38 0a19 19 0 1 0-38 0"
    draw(pen, Layer { path: dot, fill: "#a8321f", stroke: "#fbf4df", width: 9 })
    write(pen, name, layout.town_label(cell, name), "italic 700 66px")
  }

  canvas
}

fn draw(pen: OffscreenCanvasRenderingContext2D, layer: Layer) {
  path = Path2D(layer.path)
  if layer.fill != no_paint {
    pen.fill_style = layer.fill
    pen.fill(path)
  }

  if layer.stroke != no_paint {
    pen.stroke_style = layer.stroke
    pen.line_width = layer.width
    pen.stroke(path)
  }
}

fn write(pen: OffscreenCanvasRenderingContext2D, text: Str, at: Label, style: Str) {
  pen.font = "{style} {typeface}"
  pen.text_align = match at.anchor {
    :start => :start
    :middle => :center
    :end => :end
  }

  pen.stroke_style = paper
  pen.line_width = 14
  pen.stroke_text(text, at.x, at.y, max_width: layout.width)
  pen.fill_style = "#2f2418"
  pen.fill_text(text, at.x, at.y, max_width: layout.width)
}
