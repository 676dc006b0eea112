import ./fixtures { at, west_coast }
import ./sample

test "the sea takes no wishes or towns" {
  var painting = Painting("", west_coast())
  painting.wish(at(1, 1), :desert)
  painting.name_town(at(1, 1), "Ys")
  expect painting == Painting("", west_coast())
}

test "a flood washes a wish away, and leaves a town on an island" {
  var painting = Painting("", west_coast())
  painting.wish(at(9, 1), :desert)
  painting.name_town(at(10, 1), "Ys")
  for column in 9..=10 { painting.shape(at(column, 1), :sea) }
  expect painting.wishes.size == 0
  expect painting.land.is_sea(at(9, 1)) and not painting.land.is_sea(at(10, 1))
}

test "a painting reads back as it was saved" {
  expect json.decode<Painting>(json.encode(sample.painting())) == sample.painting()
}

test "a saved painting that breaks a rule isn't read" {
  saved = json.encode(sample.painting())
  expect json.try_decode<Painting>(saved.replace(`"plains"`, `"sea"`)) is none
  expect json.try_decode<Painting>(saved.replace(`["sea",`, "[")) is none
  expect json.try_decode<Painting>(saved.replace(`"south":8`, `"south":80`)) is none
}

test "only land can be locked, and a flood washes its lock away unless it has a town" {
  var painting = Painting("", west_coast())
  painting.name_town(at(10, 1), "Ys")
  for column in [1, 8, 9, 10, 11] { painting.lock_ground(at(column, 1), true) }
  expect painting.locks.ground.size == 4 and painting.land == west_coast()

  painting.shape(at(8, 1), :peaks)
  for column in 9..=10 { painting.shape(at(column, 1), :sea) }
  painting.lock_ground(at(11, 1), false)
  expect painting.locks.ground == Set.of([at(8, 1), at(10, 1)])
  expect painting.land.ground[at(8, 1)] == :peaks
}

test "locks read back as they were saved" (winds: Bool, latitudes: Bool, cells: List<Cell>) {
  var painting = sample.painting()
  painting.lock_winds(winds)
  painting.lock_latitudes(latitudes)
  for cell in cells { painting.lock_ground(cell, true) }
  expect json.decode<Painting>(json.encode(painting)) == painting
  expect painting.locks.is_empty() == (painting == sample.painting())
}

test "a saved painting with a lock on the sea isn't read" {
  saved = json.encode(sample.painting())
  expect json.try_decode<Painting>(saved.replace(`"ground":[]`, `"ground":[494]`)) is not none
  expect json.try_decode<Painting>(saved.replace(`"ground":[]`, `"ground":[0]`)) is none
}
