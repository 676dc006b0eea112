import test_tabs { BrowserTab, becomes_true, css, open_tab }
import ./page { open_coast, saved, stroke }

with test_tabs

fn pick(tab: BrowserTab, menu: Str, item: Str) {
  tab.click(menu)
  tab.click(item)
}

test "a new map replaces the old one, which Undo brings back" {
  tab = open_tab("/")
  pick(tab, "New", "Empty ocean")
  expect tab.count(css(".town")) == 0 and tab.count(css(".legend li:not(.absent)")) == 0

  // The brush is ready to paint land.
  stroke(tab, [(20, 10)])
  expect saved(tab).land.ground.count(it => it == :plains) == 19
  tab.click("Undo")
  tab.click("Undo")
  expect saved(tab) == sample.painting()
}

test "a map that's been worked on isn't replaced without asking, unless it's in a file" {
  tab = open_tab("/")
  tab.type("Map's title", "Mine")
  pick(tab, "New", "Empty ocean")
  tab.click("Cancel")
  expect saved(tab).title == "Mine"
  pick(tab, "New", "Empty ocean")
  tab.click("Replace")
  expect saved(tab).title == ""

  tab.click("Undo")
  pick(tab, "Save", "Map file, to open again")
  pick(tab, "New", "The sample map")
  expect saved(tab) == sample.painting()
}

test "each random continent is another" {
  tab = open_tab("/")
  pick(tab, "New", "Random continent")
  first = saved(tab)
  pick(tab, "New", "Random continent")
  expect saved(tab).land != first.land
}

test "a saved file gives the same world in another browser" {
  tab = open_coast()
  stroke(tab, [(10, 4), (12, 20)])
  pick(tab, "Save", "Map file, to open again")
  [file] = tab.downloads() else panic("there should be one download")
  expect file.name == "Coast.json"

  other = open_tab("/", browser: "laptop")
  other.add_file(file.name, "application/json", file.body)
  other.type(css("input[type=file]"), file.name)
  expect saved(other) == saved(tab)
  expect other.texts(css(".legend li")) == tab.texts(css(".legend li"))
}

test "a file that isn't a map is refused, and the map stays" {
  tab = open_tab("/")
  tab.add_file("novel.json", "application/json", `{"title":"Chapter 1"}`.bytes)
  tab.type(css("input[type=file]"), "novel.json")
  expect tab.is_visible("novel.json isn't a map that this page saved.")
  expect tab.count(css(".town")) == 4 and tab.is_disabled("Undo")
}

test "painting goes on when the browser can't save it" {
  tab = open_coast()
  tab.set_storage_full(true)
  tab.click("Towns")
  stroke(tab, [(10, 4)])
  stroke(tab, [(20, 4)])
  expect tab.count(css(".town")) == 2
  tab.click("Undo")
  expect tab.count(css(".town")) == 1
}

test "the notes and the picture are saved under the map's title" {
  tab = open_tab("/")
  pick(tab, "Save", "Notes on towns and wishes")
  pick(tab, "Save", "Picture of the map")
  expect becomes_true(30s, () => tab.downloads().size == 2)
  [notes, picture] = tab.downloads() else panic("there should be two downloads")
  expect notes.name == "The Realm of Ambrath.md" and notes.text() == gazetteer.of(sample.painting())

  // A PNG gives its width and height here. A blank one of that size would be far smaller.
  expect picture.name == "The Realm of Ambrath.png" and picture.body[1..4] == "PNG".bytes
  expect picture.body.be32(16) == 4230 and picture.body.be32(20) == 2835
  expect picture.body.size > 1_000_000
}

test "the notes escape names that look like markup, and the page and the map file don't" {
  tab = open_tab("/")
  tab.type("Map's title", "<Working title>")
  tab.click("Towns")
  for (hex, name) in [((14, 12), "<Capital>"), ((35, 14), "*Star* Fort"), ((12, 23), "Camp #")] {
    stroke(tab, [hex])
    tab.type("Town's name", name)
  }

  pick(tab, "Save", "Notes on towns and wishes")
  pick(tab, "Save", "Map file, to open again")
  [notes, map] = tab.downloads() else panic("there should be two downloads")
  expect notes.text().lines().filter(line => line.starts_with("#")) == [
    `# \<Working title\>`,
    `## \<Capital\>`,
    `## \*Star\* Fort`,
    `## Gullhaven`,
    `## Camp \#`,
    `## A wish: Desert east of \<Capital\>`,
    `## A wish: Forest northwest of \*Star\* Fort`,
    `## A wish: Jungle southeast of Camp \#`,
  ]

  names: List<Text> = ["<Capital>", "*Star* Fort", "Gullhaven", "Camp #"]
  filed = json.decode<Painting>(map.text())
  expect filed.title == "<Working title>" and filed.towns.values() == names
  expect tab.value("Map's title") == "<Working title>" and tab.texts(css(".town")) == names
}
