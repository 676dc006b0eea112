import test_tabs { css, open_tab }
import ./page { download, open_coast, open_file, saved, start_new, stroke }

with test_tabs

test "a new map replaces the old one, which Undo brings back" {
  tab = open_tab("/")
  start_new(tab, "Empty ocean")
  expect tab.count(css(".town")) == 0 and tab.count(css(".legend li:not(.absent)")) == 0

  // The brush is ready to paint land.
  stroke(tab, [(20, 10)])
  expect saved(tab).land.ground.count(it => it == :plains) == 19
  tab.click("Undo")
  tab.click("Undo")
  expect saved(tab) == sample.painting()
}

test "a map that's been worked on isn't replaced without asking, unless it's in a file" {
  tab = open_tab("/")
  tab.type("Map's title", "Mine")
  start_new(tab, "Empty ocean")
  tab.click("Cancel")
  expect saved(tab).title == "Mine"
  start_new(tab, "Empty ocean")
  tab.click("Replace")
  expect saved(tab).title == ""

  tab.click("Undo")
  _ = download(tab, "Map file, to open again")
  start_new(tab, "The sample map")
  expect saved(tab) == sample.painting()
}

test "each random continent is another" {
  tab = open_tab("/")
  start_new(tab, "Random continent")
  first = saved(tab)
  start_new(tab, "Random continent")
  expect saved(tab).land != first.land
}

test "a saved file gives the same world in another browser" {
  tab = open_coast()
  stroke(tab, [(10, 4), (12, 20)])
  file = download(tab, "Map file, to open again")
  expect file.name == "Coast.json" and tab.downloads().size == 1

  other = open_tab("/", browser: "laptop")
  open_file(other, file.name, file.body)
  expect saved(other) == saved(tab)
  expect other.texts(css(".legend li")) == tab.texts(css(".legend li"))
}

test "a file that isn't a map is refused, and the map stays" {
  tab = open_tab("/")
  open_file(tab, "novel.json", `{"title":"Chapter 1"}`.bytes)
  expect tab.is_visible("novel.json isn't a map that this page saved.")
  expect tab.count(css(".town")) == 4 and tab.is_disabled("Undo")
}

test "painting goes on when the browser can't save it" {
  tab = open_coast()
  tab.set_storage_full(true)
  tab.click("Towns")
  stroke(tab, [(10, 4)])
  stroke(tab, [(20, 4)])
  expect tab.count(css(".town")) == 2
  tab.click("Undo")
  expect tab.count(css(".town")) == 1
}

test "the notes and the picture are saved under the map's title" {
  tab = open_tab("/")
  notes = download(tab, "Notes on towns and wishes")
  picture = download(tab, "Picture of the map")
  expect tab.downloads().size == 2
  expect notes.name == "The Realm of Ambrath.md" and notes.text() == gazetteer.of(sample.painting())

  // A PNG gives its width and height here. A blank one of that size would be far smaller.
  expect picture.name == "The Realm of Ambrath.png" and picture.body[1..4] == "PNG".bytes
  expect picture.body.be32(16) == 4230 and picture.body.be32(20) == 2835
  expect picture.body.size > 1_000_000
}

test "the notes escape names that look like markup, and the page and the map file don't" {
  tab = open_tab("/")
  tab.type("Map's title", "<Working title>")
  tab.click("Towns")
  for (hex, name) in [((14, 12), "<Capital>"), ((35, 14), "*Star* Fort"), ((12, 23), "Camp #")] {
    stroke(tab, [hex])
    tab.type("Town's name", name)
  }

  notes = download(tab, "Notes on towns and wishes")
  map = download(tab, "Map file, to open again")
  expect tab.downloads().size == 2
  expect notes.text().lines().filter(line => line.starts_with("#")) == [
    `# \<Working title\>`,
    `## \<Capital\>`,
    `## \*Star\* Fort`,
    `## Gullhaven`,
    `## Camp \#`,
    `## A wish: Desert east of \<Capital\>`,
    `## A wish: Forest northwest of \*Star\* Fort`,
    `## A wish: Jungle southeast of Camp \#`,
  ]

  names: List<Text> = ["<Capital>", "*Star* Fort", "Gullhaven", "Camp #"]
  filed = json.decode<Painting>(map.text())
  expect filed.title == "<Working title>" and filed.towns.values() == names
  expect tab.value("Map's title") == "<Working title>" and tab.texts(css(".town")) == names
}
