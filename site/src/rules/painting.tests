import ./fixtures { at, west_coast }
import ./sample

test "the sea takes no wishes or towns" {
  var painting = Painting("", west_coast())
  painting.wish(at(1, 1), :desert)
  painting.name_town(at(1, 1), "Ys")
  expect painting == Painting("", west_coast())
}

test "a flood washes a wish away, and leaves a town on an island" {
  var painting = Painting("", west_coast())
  painting.wish(at(9, 1), :desert)
  painting.name_town(at(10, 1), "Ys")
  for column in 9..=10 { painting.shape(at(column, 1), :sea) }
  expect painting.wishes.size == 0
  expect painting.land.is_sea(at(9, 1)) and not painting.land.is_sea(at(10, 1))
}

test "a painting reads back as it was saved" {
  expect json.decode<Painting>(json.encode(sample.painting())) == sample.painting()
}

test "a saved painting that breaks a rule isn't read" {
  saved = json.encode(sample.painting())
  expect json.try_decode<Painting>(saved.replace(`"plains"`, `"sea"`)) is none
  expect json.try_decode<Painting>(saved.replace(`["sea",`, "[")) is none
  expect json.try_decode<Painting>(saved.replace(`"south":8`, `"south":80`)) is none
}
