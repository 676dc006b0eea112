import ./rules/fixtures { at, fill_column, west_coast }
import ./rules/geography { Geography }

// A coast one hex from the edge, with peaks just behind it, is short enough to work by hand.
//
// | hex    | holds  | could hold | share  | drops |
// | sea    | 14,792 | 14,792     | 3.72%  | 550   |
// | plains | 14,242 | 14,620     | 11.62% | 1,654 |
// | peaks  | 12,588 | 9,248      | 33.33% | 4,195 |
// | plains | 8,393  | 14,620     | 0.35%  | 29    |
fn told_at(column: Int) -> Text {
  var land = west_coast()
  for inland in 1..5 { fill_column(edit land, inland, :plains) }
  fill_column(edit land, 2, :peaks)
  of_journey(Journey.to(World.of(land), at(column, 10), :winter))
}

test "the story of a coast, a summit and the shadow behind it" {
  expect told_at(0)
    == "The winter wind comes from the west, takes up water from the sea, and drops 550 mm here."
  expect told_at(1)
    == "The winter wind comes from the west, straight off the sea."
      + " Here it rises toward the higher ground ahead, cools, and drops 1,654 mm."
  expect told_at(2)
    == "The winter wind comes from the west, and leaves the sea 2 hexes away."
      + " It loses 12% of its water on the way. Here it's forced up 3,500 m, cools, and drops 4,195 mm."
  expect told_at(3)
    == "The winter wind comes from the west, and leaves the sea 3 hexes away."
      + " By the top of the peaks 1 hex upwind, it has lost 41% of its water."
      + " Here it's sinking and its clouds are clearing, so it drops 29 mm."
}

test "the story of a world with no sea" {
  expect of_journey(Journey.to(World.of(Geography.all_of(:plains)), at(9, 9), :summer))
    == "The summer wind comes from the southwest over dry land all the way, and has no rain to give."
}
