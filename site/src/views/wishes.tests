import test_tabs { css, open_tab }
import ../page { open_coast, stroke }

with test_tabs

test "a wish is painted, judged, granted by a ridge, and rubbed out" {
  tab = open_coast()
  tab.click("Paint a wish")
  stroke(tab, [(9, 2), (11, 2)])
  expect tab.texts(css(".wishes li")) == ["Desert in the northwest 0 of 3"]
  expect tab.has_text(css(".verdict"), "It's too wet. Desert needs under 250 mm a year")
  expect tab.count(css(".wish circle")) == 3

  // The wettest of the three is the tenth hex from the edge.
  expect tab.count(css(".trail.summer circle")) == 10
  expect tab.has_text(css(".story"), "leaves the sea 5 hexes away")

  tab.click("Paint land")
  tab.click("Peaks")
  stroke(tab, [(8, 2)])
  expect tab.texts(css(".wishes .success")) == ["3 of 3"]
  expect tab.has_text(css(".verdict"), "The climate agrees.")
    and tab.count(css(".wish circle")) == 0

  tab.click("Paint wishes")
  tab.click("Erase")
  stroke(tab, [(10, 2)])
  expect tab.texts(css(".wishes .badge")) == ["1 of 1", "1 of 1"]
}

test "the wish that was last painted or clicked is the one explained" {
  tab = open_coast()
  tab.click("Paint wishes")
  stroke(tab, [(9, 2)])
  tab.click("Ice")
  stroke(tab, [(30, 22)])
  expect tab.has_text(css(".verdict"), "Ice needs")
  tab.click(css(".wishes button", showing: "Desert"))
  expect tab.has_text(css(".verdict"), "Desert needs")
}

test "a wish stays chosen when she rubs out its first hex" {
  tab = open_tab("/")
  tab.click(css(".wishes button", showing: "Forest"))
  tab.click("Paint wishes")
  tab.click("Erase")
  stroke(tab, [(33, 11)])
  expect tab.texts(css(".wishes [aria-pressed=true]")) == ["Forest northwest of Kessary 0 of 6"]
}

test "a wish on the sea is no wish" {
  tab = open_coast()
  tab.click("Paint wishes")
  stroke(tab, [(1, 12), (3, 12)])
  expect tab.count(css(".wishes li")) == 0 and tab.is_disabled("Undo")
}
