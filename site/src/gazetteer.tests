import ./rules/fixtures { at }
import ./rules/geography { Geography, Latitudes }

test "the notes cover each town and each wish" {
  var painting = Painting(" ", Geography.all_of(:plains))
  painting.set_latitudes(Latitudes { south: 40, north: 40 })
  painting.name_town(at(0, 0), "Ys")
  painting.wish(at(0, 4), :forest)
  hex = [
    "Desert on plains. At 40° N, it averages 15.5°C and gets 0 mm of rain a year.",
    "The summer wind comes from the southwest over dry land all the way, and has no rain to give.",
    "The winter wind comes from the west over dry land all the way, and has no rain to give.",
  ]
  opening = [
    "# An invented world",
    "It lies between 40° N and 40° N. The wind is from the southwest in summer, and from the west in winter.",
  ]
  wished = [
    "## A wish: Forest south of Ys",
    "The climate grants 0 of 1 hex. Here is one of those that it doesn't.",
  ]
  expect of(painting).lines().filter(line => not line.is_empty())
    == opening[..] + ["## Ys"] + hex + wished + hex
}
