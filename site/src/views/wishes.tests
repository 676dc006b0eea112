import test_tabs { BrowserTab, css, open_tab }
import ../page { chosen_row, counts, open_coast, stroke }
import ../rules/grid { Cell, Hex }
import ../rules/sample

with test_tabs

test "a wish is painted, judged, granted by a ridge, and rubbed out" {
  tab = open_coast()
  tab.click("Paint a wish")
  stroke(tab, [(9, 2), (11, 2)])
  expect tab.texts(css(".wishes li")) == ["Desert in the northwest 0 of 3"]
  expect tab.has_text(css(".verdict"), "It's too wet. Desert needs under 250 mm a year")
  expect tab.count(css(".wish circle")) == 3

  // The wettest of the three is the tenth hex from the edge.
  expect tab.count(css(".trail.summer circle")) == 10
  expect tab.has_text(css(".story"), "leaves the sea 5 hexes away")

  tab.click("Paint land")
  tab.click("Peaks")
  stroke(tab, [(8, 2)])
  expect tab.texts(css(".wishes .success")) == ["3 of 3"]
  expect tab.has_text(css(".verdict"), "The climate agrees.")
    and tab.count(css(".wish circle")) == 0

  tab.click("Paint wishes")
  tab.click("Erase")
  stroke(tab, [(10, 2)])
  expect counts(tab) == ["1 of 1", "1 of 1"]
}

test "the wish that was last painted or clicked is the one explained" {
  tab = open_coast()
  tab.click("Paint wishes")
  stroke(tab, [(9, 2)])
  tab.click("Ice")
  stroke(tab, [(30, 22)])
  expect tab.has_text(css(".verdict"), "Ice needs")
  tab.click(css(".wishes button", showing: "Desert"))
  expect tab.has_text(css(".verdict"), "Desert needs")
}

test "a wish stays chosen when she rubs out its first hex" {
  tab = open_tab("/")
  tab.click(css(".wishes button", showing: "Forest"))
  tab.click("Paint wishes")
  tab.click("Erase")
  stroke(tab, [(33, 11)])
  expect chosen_row(tab) == ["Forest northwest of Kessary 0 of 6"]
}

fn dab(tab: BrowserTab, cell: Cell) { stroke(tab, [(Hex.of(cell).column, Hex.of(cell).row)]) }

test "however a wish is grown or cut back, it stays chosen for as long as any of it is left" {
  set_time_limit(3m)
  number = each(0..3)
  (tool, paint) = each(("Paint wishes", "Erase"), ("Paint land", "Sea"))
  chosen = wish.all_in(sample.painting())[number]
  is_chosen = css(".wishes [aria-pressed=true]", showing: chosen.landscape.label)

  // The first is chosen without a click.
  tab = open_tab("/")
  if number > 0 {
    tab.click(css(".wishes button", showing: chosen.landscape.label))
  }

  tab.click(tool)
  tab.click(paint)
  for cell in chosen.cells.sorted()[..chosen.cells.size - 1] {
    dab(tab, cell)
    expect tab.count(is_chosen) == 1
  }

  while tab.is_enabled("Undo") {
    tab.click("Undo")
    expect tab.count(is_chosen) == 1
  }

  tab.click("Paint wishes")
  tab.click(chosen.landscape.label)
  dab(tab, chosen.cells[0] - grid.columns)
  tab.click("Undo")
  expect tab.count(is_chosen) == 1
}

test "undoing a stroke that ran over another wish leaves hers chosen" {
  tab = open_tab("/")
  tab.click("Paint wishes")
  tab.click("Tundra")
  stroke(tab, [(34, 15)])
  stroke(tab, [(34, 15), (34, 14), (34, 13)])
  tab.click("Undo")
  expect chosen_row(tab) == ["Tundra southwest of Kessary 0 of 1"]
  expect tab.texts(css(".wishes li")).has("Forest northwest of Kessary 0 of 7")
  tab.click("Redo")
  expect chosen_row(tab)[0].starts_with("Tundra") and chosen_row(tab)[0].ends_with(" of 3")
}

test "so does undoing one that joined it to another wish for the same landscape" {
  tab = open_coast()
  tab.click("Paint wishes")
  stroke(tab, [(9, 2), (10, 2)])
  stroke(tab, [(14, 2)])
  stroke(tab, [(14, 2), (10, 2)])
  tab.click("Undo")
  expect chosen_row(tab) == ["Desert in the northwest 0 of 1"]
}

test "when a wish comes apart, the part that it has had longest stays chosen" {
  tab = open_tab("/")
  tab.click("Paint wishes")
  tab.click("Tundra")
  for column in reverse 29..=33 { stroke(tab, [(column, 16)]) }
  tab.click("Erase")
  stroke(tab, [(32, 16)])
  expect tab.texts(css(".wishes li", showing: "Tundra"))
    == ["Tundra west of Kessary 0 of 3", "Tundra southwest of Kessary 0 of 1"]
  expect chosen_row(tab) == ["Tundra southwest of Kessary 0 of 1"]
  tab.click("Undo")
  expect chosen_row(tab)[0].starts_with("Tundra") and chosen_row(tab)[0].ends_with(" 0 of 5")
}

test "a wish on the sea is no wish" {
  tab = open_coast()
  tab.click("Paint wishes")
  stroke(tab, [(1, 12), (3, 12)])
  expect tab.count(css(".wishes li")) == 0 and tab.is_disabled("Undo")
}
