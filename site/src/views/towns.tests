import test_tabs { css, open_tab, wait }
import ../page { open_coast, saved, stroke }

with test_tabs

test "a town is founded, named, lends its name to a wish, and is removed" {
  tab = open_coast()
  tab.click("Paint wishes")
  stroke(tab, [(14, 10)])
  tab.click("Towns")
  stroke(tab, [(10, 10)])
  expect tab.is_focused("Town's name") and tab.texts(css(".town")) == [tab.value("Town's name")]
  tab.type("Town's name", "Ys")
  tab.click("Wishes")
  expect tab.texts(css(".wishes .name")) == ["Desert east of Ys"]

  stroke(tab, [(10, 10)])
  expect tab.value("Town's name") == "Ys"
  tab.click("Remove")
  expect tab.count(css(".town")) == 0
}

test "a name is saved as it's typed, and undone all at once" {
  tab = open_coast()
  tab.click("Towns")
  stroke(tab, [(10, 10)])
  first_name = tab.value("Town's name")
  tab.type("Town's name", "Lyonesse")
  expect saved(tab).towns.values() == ["Lyonesse"]
  tab.click("Undo")
  expect tab.texts(css(".town")) == [first_name] and tab.value("Town's name") == first_name
}

test "a town whose name is rubbed out is a bare dot on the map, and the unnamed town in words" {
  tab = open_tab("/")
  tab.click("Towns")
  stroke(tab, [(35, 14)])
  tab.type("Town's name", "")
  tab.click("Wishes")
  tab.click(css(".wishes button", showing: "Forest northwest of the unnamed town"))
  wait(1s)
  expect tab.texts(css(".hints li p"))[0]
    .ends_with(" Changes 34 other hexes, turning the unnamed town to forest.")
  expect tab.count(css(".town circle")) == 4
  expect tab.texts(css(".town")) == ["Ambrath", "", "Gullhaven", "Port Sel"]
}

test "the sea can't have a town" {
  tab = open_coast()
  tab.click("Towns")
  stroke(tab, [(2, 10)])
  expect tab.is_visible("A town needs dry land.") and tab.count(css(".town")) == 0
}

test "the map's title is kept" {
  tab = open_coast()
  tab.type("Map's title", "Earthsea")
  tab.reload()
  expect tab.value("Map's title") == "Earthsea"
}

test "dragging a zoomed map pans it, and founds no town" {
  tab = open_coast()
  tab.click("Towns")
  tab.click("Zoom in")
  wait(1s)
  before = tab.bounding_box(css(".surface"))
  stroke(tab, [(20, 14), (24, 14), (27, 14)])
  expect tab.bounding_box(css(".surface")).x > before.x and tab.count(css(".town")) == 0
}
