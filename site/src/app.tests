import test_tabs { css, open_tab, wait }
import ./helpers { hexagons_of, land_area, open_page }

with test_tabs

test "the first world is drawn, with a name on each province" {
  tab = open_page()
  expect tab.count(css(".land")) == 11
  expect tab.texts(css(".label"))[..3] == ["Crownhold", "Barleyvale", "Reedmere"]
}

test "the capital swells, the desert shrinks, and the slider melts them back exactly" {
  tab = open_page()
  (capital, desert) = (land_area(tab, 1), land_area(tab, 10))
  tab.click("Swollen")
  expect land_area(tab, 1) > 2.0 * capital and land_area(tab, 10) < 0.4 * desert
  tab.type("Melt or cool", "0")
  expect land_area(tab, 1) == capital and land_area(tab, 10) == desert
}

test "cooling can be paused, and taking the slider stops it too" {
  tab = open_tab("/")
  tab.set_frame_rate(10)
  tab.click("Cool the map")
  wait(1s)
  tab.click("Pause")
  paused_at = tab.value("Melt or cool")
  wait(1s)
  expect paused_at != "0" and tab.value("Melt or cool") == paused_at

  tab.click("Cool the map")
  tab.type("Melt or cool", "30")
  wait(1s)
  expect tab.value("Melt or cool") == "30" and tab.is_visible("Cool the map")
}

// The first world has 5,300,000 people, so each of 600 hexagons stands for 8,833. The exact shares
// are 164.15, 81.51, 43.02, 10.19, 61.13, 69.06, 99.62, 13.58, 15.85, 6.79 and 35.09. Rounding down
// leaves four over, which go to the .85, .79, .62 and .58.
const first_targets = [164, 81, 43, 10, 61, 69, 100, 14, 16, 7, 35]

test "the trades give each province as many hexagons as its people are due" {
  tab = open_page()
  tab.click("Cracked")
  expect hexagons_of(tab, 1) < 164 and hexagons_of(tab, 10) > 7
  tab.click("Traded")
  for i, target in first_targets { expect hexagons_of(tab, i + 1) == target }
  expect tab.count(css(".hexagon")) == 600 and tab.count(css(".land")) == 0
}
