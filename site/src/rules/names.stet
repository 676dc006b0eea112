// Makes up names for new towns, for the storyteller to keep or replace.
import random

const beginnings = [
  "Al", "Bran", "Cor", "Dun", "Esk", "Fal", "Gal", "Har", "Ith", "Kel",
  "Lor", "Mar", "Nor", "Os", "Pel", "Ros", "Sil", "Tar", "Vel", "Wyn",
]

const endings = [
  "ada", "bury", "dale", "essa", "ford", "gard", "holm", "ion", "mere", "ora", "stead", "wick",
]

// The same seed gives the same name. It's one that isn't taken, until they've all been used.
pub fn fresh(seed: Int, taken: [Text]) -> Text {
  var all = beginnings.flat_map(beginning => endings.map(ending => "{beginning}{ending}"))
  var dice = random.new(seed)
  dice.shuffle(edit all)
  all.first_where(name => not taken.has(name)) else all[0]
}

test "a name isn't given twice" (seed: Int) {
  first = fresh(seed, [])
  expect fresh(seed, []) == first and fresh(seed, [first]) != first
}
