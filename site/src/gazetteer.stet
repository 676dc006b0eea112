// Notes on a world's towns and wishes, in Markdown, to keep beside a manuscript.
import ./rules/geography { Season }
import ./rules/grid { Cell }
import ./rules/journey { Journey }
import ./rules/painting { Painting }
import ./rules/wish { Wish }
import ./rules/world { World }
import ./story
import ./verdict
import ./words

pub fn of(painting: Painting) -> Text {
  (world, land) = (World.of(painting.land), painting.land)
  (south, north) = (land.latitudes.south * 10, land.latitudes.north * 10)
  opening = [
    "# {escaped(painting.shown_title())}",
    "It lies between {words.latitude(south)} and {words.latitude(north)}. The wind is from the"
      + " {land.winds.summer.name} in summer, and from the {land.winds.winter.name} in winter.",
  ]
  towns = painting.towns.keys().flat_map(cell => {
    ["## {escaped(painting.town_name(cell))}"] + about_hex(world, cell)
  })

  wishes = wish.all_in(painting).flat_map(it => about_wish(it, painting, world))
  (opening + towns + wishes).join("\n\n") + "\n"
}

fn about_wish(wish: Wish, painting: Painting, world: World) -> List<Text> {
  [
    "## A wish: {escaped(verdict.name_of(wish, painting))}",
    "The climate grants {wish.granted(world)} of {words.hexes(wish.cells.size)}. Here is one of"
      + if wish.is_granted(world) { " them." } else { " those that it doesn't." },
  ] + about_hex(world, wish.witness(world))
}

fn about_hex(world: World, cell: Cell) -> List<Text> {
  ["{story.heading(world, cell)}. {story.of_climate(world, cell)}"]
    + Season.all.map(season => story.of_journey(Journey.to(world, cell, season)))
}

// Markdown's dialects each have marks of their own, so all of ASCII's punctuation is escaped.
fn escaped(name: Str) -> Text {
  var written = ""
  for character in name.chars {
    match character {
      '!'..='/' | ':'..='@' | '['..='`' | '{'..='~' => written.add("\\{character}")
      '\n' => written.add("&#10;")
      '\r' => written.add("&#13;")
      else => written.push_char(character)
    }
  }

  written
}
