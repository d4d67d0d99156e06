// All that a pointer can do on the map can be done from the keyboard.
import test_tabs { BrowserTab, css }
import ./helpers { column, land_area, open_page }

with test_tabs

// The map comes just before the play button.
fn tab_to_map(tab: BrowserTab) {
  tab.focus(css(".play"))
  tab.press("shift+tab")
}

fn press_all(tab: BrowserTab, keys: Str) {
  for key in keys.words() { tab.press(key) }
}

test "a province can be painted from the keyboard" {
  tab = open_page()
  tab.press_in("Add a province", "enter")
  tab_to_map(tab)
  press_all(tab, "space shift+right shift+right space")

  // Each step with Shift is 8 cells of 6, and the brush is 44 wide.
  expect land_area(tab, 12).is_near(96.0 * 44.0 + 3.14 * 22.0 * 22.0, 500.0)
}

test "a hexagon can be traded from the keyboard" {
  tab = open_page()
  tab.press_in("Traded", "enter")
  tab.press_in("Trade", "enter")
  tab_to_map(tab)

  // The middle of the map is Crownhold's, and it ends three hexagons to the west.
  press_all(tab, "left left left left space")
  expect column(tab, 6)[0] == "+1"
}
