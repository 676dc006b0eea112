import test_tabs { css, open_tab }

with test_tabs

test "the page opens on the sample map" {
  tab = open_tab("/")
  expect tab.texts(css(".town")) == ["Ambrath", "Kessary", "Gullhaven", "Port Sel"]
}
