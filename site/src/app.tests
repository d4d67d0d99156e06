import colors
import test_tabs { BrowserTab, css, open_tab, role, wait }
import ./helpers { column_height, drag_on_map, enter, hexagons_of, land_area, open_page }
import ./rules/worlds { sample_targets }

with test_tabs

test "the sample is drawn, with a name on each province" {
  tab = open_page()
  expect tab.count(css(".land")) == 11
  expect tab.texts(css(".label"))[..3] == ["Crownhold", "Barleyvale", "Reedmere"]
}

test "the capital swells, the desert shrinks, and the slider melts them back exactly" {
  tab = open_page()
  (capital, desert) = (land_area(tab, 1), land_area(tab, 10))
  tab.click("Swollen")
  expect land_area(tab, 1) > 2.0 * capital and land_area(tab, 10) < 0.4 * desert
  tab.type("Melt or cool", "0")
  expect land_area(tab, 1) == capital and land_area(tab, 10) == desert
}

test "cooling can be paused, and taking the slider stops it too" {
  tab = open_tab("/")
  tab.set_frame_rate(10)
  tab.click("Cool the map")
  wait(1s)
  tab.click("Pause")
  paused_at = tab.value("Melt or cool")
  wait(1s)
  expect paused_at != "0" and tab.value("Melt or cool") == paused_at

  tab.click("Cool the map")
  tab.type("Melt or cool", "30")
  wait(1s)
  expect tab.value("Melt or cool") == "30" and tab.is_visible("Cool the map")
}

test "the trades give each province as many hexagons as its people are due" {
  tab = open_page()
  tab.click("Cracked")
  expect hexagons_of(tab, 1) < 138 and hexagons_of(tab, 10) > 21
  tab.click("Traded")
  for i, target in sample_targets { expect hexagons_of(tab, i + 1) == target }
  expect tab.count(css(".column")) == 600 and tab.count(css(".land")) == 0
}

test "columns are as tall as their harvests" {
  tab = open_page()
  tab.click("Traded")
  expect tab.count(css(".wall")) == 0
  tab.click("Raised")

  // Barleyvale has 9.5, Reedmere 3.2 and Gull Isle 2.7.
  expect (column_height(tab, 3) / column_height(tab, 2)).is_near(3.2 / 9.5, 0.003)
  expect (column_height(tab, 8) / column_height(tab, 2)).is_near(2.7 / 9.5, 0.003)
}

fn label_x(tab: BrowserTab, name: Str) -> F64 {
  (tab.attribute(css(".label", text: name), "x") else "").to_float() else panic("no x for {name}")
}

test "dragging turns the columns round, and melting turns north up again" {
  set_time_limit(120s)
  tab = open_page()
  painted_x = label_x(tab, "Gull Isle")
  tab.click("Raised")
  expect label_x(tab, "Gull Isle") < label_x(tab, "Saffron Coast")
  drag_on_map(tab, (100.0, 200.0), (600.0, 200.0))
  expect label_x(tab, "Gull Isle") > label_x(tab, "Saffron Coast")
  for _ in 0..6 { tab.press_in(role(:button, "Turn the map"), "enter") }
  expect label_x(tab, "Gull Isle") < label_x(tab, "Saffron Coast")
  tab.click("Melt the map")
  expect label_x(tab, "Gull Isle") == painted_x
}

test "a newcomer is shown the cooling, and someone with a world of their own isn't" {
  set_time_limit(120s)
  tab = open_tab("/")
  tab.set_frame_rate(10)
  wait(10s)
  expect tab.value("Melt or cool") == "400" and tab.is_visible("Melt the map")
  enter(tab, "Name", "Queenhold")
  tab.reload()
  wait(3s)
  expect tab.value("Melt or cool") == "0"
}

test "the help opens and closes" {
  tab = open_tab("/")
  tab.click("How it works")
  expect tab.count(css("dialog li")) == 5
  tab.click("Got it")
  expect tab.count(css("dialog")) == 0
}

test "the page fits a phone" {
  tab = open_page()
  tab.resize(360, 740)
  tab.click(each("Painted", "Raised"))
  expect not tab.overflows_horizontally(css("html"))
}

test "random use doesn't break the page" {
  set_time_limit(300s)
  open_page().run_random_steps(60)
}

fn brightness(tab: BrowserTab, id: Int) -> Int {
  fill = tab.attribute(css(".land[data-province='{id}']"), "fill") else ""
  color = colors.parse(fill) else panic("{fill} isn't a color")
  Int(color.red()) + color.green() + color.blue()
}

test "the more crowded a province is, the brighter it glows" {
  tab = open_page()
  tab.click("Swollen")

  // These are the capital, the farmland and the desert.
  expect brightness(tab, 1) > brightness(tab, 2) and brightness(tab, 2) > brightness(tab, 10)
}
