import ./fixtures { Longing, Sketch, at, fill_column, west_coast }
import ./geography { Geography, Ground }
import ./landscape { Landscape }
import ./proposal { Earthwork, Kind }
import ./sample
import ./grid

// Considers every proposal. The plan's steps are checked against this, so it stays apart from
// `in_full`, which finds them.
pub fn advice_for(painting: Painting, wished: Wish) -> Advice {
  var advice = Advice(painting, wished)
  for proposal in proposal.all_for(painting, wished) { advice.consider(proposal) }
  advice
}

fn first_advice(painting: Painting) -> Advice { advice_for(painting, wish.all_in(painting)[0]) }

fn wishing(land: Geography, column: Int, wanted: Landscape) -> Painting {
  var painting = Painting("", land)
  for cell in grid.disc(at(column, 10), 1) { painting.wish(cell, wanted) }
  painting
}

// The kinds of hint that grant the whole wish.
fn cures(advice: Advice) -> List<Kind> {
  advice.hints
    .filter(hint => hint.granted == advice.wish.cells.size)
    .map(hint => hint.proposal.kind)
}

test "a desert on a wet coast is offered a ridge first" {
  expect cures(first_advice(wishing(west_coast(), 10, :desert))).first() == :ridge
}

test "a forest in a dry interior is offered an inlet" {
  var land = west_coast()
  for column in 0..grid.columns { land.ground[at(column, 18)] = :sea }
  expect cures(first_advice(wishing(land, 30, :forest))).has(:inlet)
}

test "a forest in a rain shadow is offered a pass" {
  var land = west_coast()
  fill_column(edit land, 6, :peaks)
  expect cures(first_advice(wishing(land, 9, :forest))).has(:pass)
}

test "tundra in a mild land is offered height, or another latitude" {
  expect cures(first_advice(wishing(west_coast(), 10, :tundra))) == [:raising, :latitude]
}

test "nothing is offered for a forest in a world with no sea, or for a wish that's granted" {
  hopeless = first_advice(wishing(Geography.all_of(:plains), 10, :forest))
  expect hopeless.hints == [] and hopeless.reruns > 30
  expect first_advice(wishing(west_coast(), 8, :forest)).hints == []
}

test "a ridge that would dry out a granted wish is turned down" {
  ridge = Proposal {
    kind: :ridge,
    change: :reshape([Earthwork { cell: at(7, 10), ground: :peaks }]),
  }

  var painting = Painting("", west_coast())
  painting.wish(at(8, 10), :desert)
  expect Advice(painting, wish.all_in(painting)[0]).rerun(ridge) is not none
  painting.wish(at(11, 10), :forest)
  expect Advice(painting, wish.all_in(painting)[0]).rerun(ridge) is none
}

test "of two ridges that both work, the lower is kept, whichever comes first" (is_reversed: Bool) {
  var painting = Painting("", west_coast())
  painting.wish(at(18, 10), :desert)
  ridges = [Ground.mountains, :peaks].map(ground => {
    Proposal { kind: :ridge, change: :reshape([Earthwork { cell: at(17, 10), ground }]) }
  })

  var advice = Advice(painting, wish.all_in(painting)[0])
  for ridge in if is_reversed { ridges.reversed() } else { ridges } { advice.consider(ridge) }
  expect advice.hints.map(hint => hint.proposal) == [ridges[0]]
}

test "the sample's desert has a ridge that grants it, and its forest an inlet" {
  wishes = wish.all_in(sample.painting())
  expect cures(advice_for(sample.painting(), wishes[0])).first() == :ridge
  expect cures(advice_for(sample.painting(), wishes[1])).has(:inlet)
}

test "any wish on any map can be searched" (sketch: Sketch, first: Longing, second: Longing) {
  painting = sketch.painting([first, second])
  if painting.wishes.size == 0 { return }
  advice = first_advice(painting)
  expect Set.of(advice.hints.map(hint => hint.proposal.kind)).size == advice.hints.size
  expect advice.hints.all(hint => hint.granted >= advice.wish.granted(advice.world))
}
