import test_tabs { css, open_blank_tab, open_tab }
import ./page { chosen_row, counts, open_on_phone, open_sample, point }

with test_tabs

test "the page opens on the sample map, with its wishes judged" {
  tab = open_tab("/")
  expect tab.texts(css(".town")) == ["Ambrath", "Kessary", "Gullhaven", "Port Sel"]
  expect tab.texts(css(".wishes li")) == [
    "Desert east of Ambrath 0 of 12",
    "Forest northwest of Kessary 0 of 7",
    "Jungle southeast of Port Sel 5 of 5",
  ]
}

test "README.md's example runs as shown" {
  tab = open_sample()
  expect chosen_row(tab) == ["Desert east of Ambrath 0 of 12"]
  expect tab.texts(css(".verdict"))
    == ["It's too wet. Desert needs under 250 mm a year, but the marked hex has 720 mm."]

  tab.click("Preview: Raise a ridge of mountains to the southwest")
  tab.click("Keep it")
  expect chosen_row(tab) == ["Desert east of Ambrath 12 of 12"]
  expect tab.texts(css(".verdict"))
    == ["The climate agrees. The marked hex averages 15.1°C and gets 148 mm of rain a year."]
  expect tab.texts(css(".summary")) == ["Summer: 100 mm Rain shadow", "Winter: 48 mm Rain shadow"]
}

test "a saved map that can't be read gives way to the sample, and the page says so" {
  tab = open_blank_tab()
  tab.store(:local, "painting", `{"title":"Torn"`)
  tab.visit("/")
  expect tab.value("Map's title") == "The Realm of Ambrath"
  expect tab.is_visible("The map that was saved here couldn't be read, so this is the sample.")
}

test "everything fits a phone, and nothing covers the map" {
  tab = open_on_phone(360, 740)
  for control in ["Paint wishes", "Locks", "Why here?", "Winds & latitudes", "Wishes"] {
    tab.click(control)
    expect not tab.overflows_horizontally(css("html"))
  }

  expect not tab.bounding_box("Zoom in").overlaps(tab.bounding_box(css(".surface")))
  expect not tab.bounding_box("Zoom in").overlaps(tab.bounding_box("Warmth"))
}

test "the climate follows the brush before it's lifted" {
  tab = open_tab("/")
  tab.click("Peaks")
  point(tab, 16, 8)
  tab.pointer_down()
  for row in 9..=15 { point(tab, 16, row) }
  expect counts(tab).first() != "0 of 12" and tab.is_disabled("Undo")
  tab.pointer_up()
  expect tab.is_enabled("Undo")
}

test "nothing that someone does at random breaks the page" {
  set_time_limit(3m)
  open_tab("/").run_random_steps(80)
}
