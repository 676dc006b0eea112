import ./rules/fixtures { at }
import ./rules/geography { Geography, Latitudes }
import ./rules/sample

test "the notes cover each town and each wish" {
  var painting = Painting(" ", Geography.all_of(:plains))
  painting.set_latitudes(Latitudes { south: 40, north: 40 })
  painting.name_town(at(0, 0), "Ys")
  painting.wish(at(0, 4), :forest)
  hex = [
    "Desert on plains. At 40° N, it averages 15.5°C and gets 0 mm of rain a year.",
    "The summer wind comes from the southwest over dry land all the way, and has no rain to give.",
    "The winter wind comes from the west over dry land all the way, and has no rain to give.",
  ]
  opening = [
    "# An invented world",
    "It lies between 40° N and 40° N. The wind is from the southwest in summer, and from the west in winter.",
  ]
  wished = [
    "## A wish: Forest south of Ys",
    "The climate grants 0 of 1 hex. Here is one of those that it doesn't.",
  ]
  expect of(painting).lines().filter(line => not line.is_empty())
    == opening[..] + ["## Ys"] + hex + wished + hex
}

const punctuation = "!\"#$%&'()*+,-./:;<=>?@[\\]^_`\{|}~"

// What a line shows as, by CommonMark's rules for escapes and numeric references. It's none if the
// line has a bare mark that the notes' own sentences don't use, since some reader may act on it.
fn shown(line: Str) -> Text? {
  var read = List<u8>(), at = if line.starts_with("#") { try line.find(' ') + 1 } else { 0 }
  while at < line.size {
    rest = line.bytes[at..]
    if rest is ['\\', mark, ..] and punctuation.bytes.has(mark) {
      read.push(mark)
      at += 2
    } else if rest.starts_with("&#") {
      end = try rest.find(';')
      read.push(try u8.of(try (try rest[2..end].utf8()).parse_digits(10)))
      at += end + 1
    } else {
      if punctuation.bytes.has(rest[0]) and not ",.:%'".bytes.has(rest[0]) { return none }
      read.push(rest[0])
      at += 1
    }
  }

  try read.utf8()
}

// The lines of the sample's notes, with this title and this name for every town.
fn notes_with(title: Str, name: Str) -> List<Text> {
  var painting = sample.painting()
  painting.retitle(title)
  for cell in painting.towns.keys() { painting.name_town(cell, name) }
  of(painting).replace("\r", "\n").lines().map(line => "{line}")
}

fn expect_shown_as_typed(name: Str) {
  typed = notes_with("NAME", "NAME").map(line => shown(line)?.replace("NAME", name.trim()))
  expect typed.all(line => line is not none) and notes_with(name, name).map(shown) == typed
}

type Ascii = u8 where 1 <= it < 128

// A map file can hold any name at all, even one of several lines.
test "any name reads as she typed it, wherever it comes in the notes" (
  marks: List<Ascii>,
  text: Text,
) {
  name = marks.map(mark => "{Char(mark)}").join("") + text
  if not name.is_blank() { expect_shown_as_typed(name) }
}

test "each character reads as she typed it, at either end of a name and in the middle" {
  mark = Char(u8(each(1..128)))
  expect_shown_as_typed("{mark}Ys{mark}{mark}Ys {mark}")
}

test "a name of letters, digits and spaces is written as it is" {
  name = each("Port Sel", "Camp  42", "Ærø", "東京 1")
  expect notes_with(name, name)
    == notes_with("NAME", "NAME").map(line => line.replace("NAME", name))
}
