import ../rules/fixtures { at, fill_column, west_coast }
import ../rules/geography { Geography }
import ../rules/world { World }

test "the ground is drawn from three hexes offshore, with the summit in its place" {
  var land = west_coast()
  fill_column(edit land, 5, :peaks)
  section = of_journey(Journey.to(World.of(land), at(6, 10), :summer))
  expect section.ground == "M0 270L0 257L100 257L300 257L500 257L700 102L900 227L1000 227V270Z"
  expect section.end == Point { x: 900, y: 227 }

  // Rain falls on the peaks, and none in the hex behind them.
  streak_xs = section.rain.split('M').list().filter_map(streak => streak.cut(' ').0.to_int())
  expect streak_xs.count(x => 600 <= x < 800) > 20 and streak_xs.count(x => x >= 800) == 0
}

test "dry air has no rain, even on a journey of one hex" {
  expect of_journey(Journey.to(World.of(Geography.all_of(:hills)), 0, :winter)).rain == ""
}

test "the cloud is as thick as the water that the air carries on" {
  // Over one hex of open sea that's 14,275 mm, which is 43 units above a base at 183.
  section = of_journey(Journey.to(World.of(west_coast()), at(0, 10), :summer))
  expect section.cloud == "M0 140Q500 140 750 140L1000 140L1000 183Q500 183 250 183L0 183Z"
}
