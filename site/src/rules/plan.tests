import ./proposal { Kind }
import ./sample

// The chain with one more step: the hint of this kind for the sample's wish with this number.
pub fn then(chain: Chain, number: Int, kind: Kind) -> Chain {
  chain.extended(wish.all_in(chain.end())[number])
      .first_where(it => it.steps.last()?.hint.proposal.kind == kind)
    else panic("there's no such hint")
}

test "a chain counts the granted hexes, and knows which wishes are left" {
  start = Chain(sample.painting())
  ridge = then(start, 0, :ridge)
  hills = then(ridge, 1, :raising)
  inlet = then(hills, 1, :inlet)
  chains = [start, ridge, hills, inlet]
  expect chains.map(it => it.granted) == [5, 17, 20, 24] and inlet.granted_at_first == 5
  expect chains.map(it => unmet_in(it.end()).map(unmet => unmet.landscape.name).join(" "))
    == ["desert forest", "forest", "forest", ""]
  for count, chain in chains { expect inlet.after(count) == chain.end() }
}

test "a chain that only comes closer isn't a plan" {
  start = Chain(sample.painting())
  expect Plan.of(start) is none and Plan.of(then(start, 0, :latitude)) is none
  expect Plan.of(then(start, 0, :ridge)) is not none
}
