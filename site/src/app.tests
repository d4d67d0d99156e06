import test_tabs { css, open_tab }

with test_tabs

test "the first world is drawn, with a name on each province" {
  tab = open_tab("/")
  expect tab.count(css(".land")) == 11
  expect tab.texts(css(".label"))[..3] == ["Crownhold", "Barleyvale", "Reedmere"]
}
