// All that a pointer can do on the map can be done from the keyboard.
import test_tabs { BrowserTab, css }
import ./helpers { column, drag_on_map, land_area, open_page, points_in }
import ./rules/painting { sheet }
import ./rules/point { Point, map_middle }
import ./state/hand { Tool }

with test_tabs

// The map comes just before the play button.
fn tab_to_map(tab: BrowserTab) {
  tab.focus(css(".play"))
  tab.press("shift+tab")
}

// Clicks where the keyboard's cursor starts.
fn click_at_start(tab: BrowserTab) {
  start = sheet.center(sheet.cell_at(map_middle) else panic("the middle is on the map"))
  drag_on_map(tab, (start.x, start.y), (start.x, start.y))
}

fn press_all(tab: BrowserTab, keys: Str) {
  for key in keys.words() { tab.press(key) }
}

test "a province can be painted from the keyboard" {
  tab = open_page()
  tab.press_in("Add a province", "enter")
  tab_to_map(tab)
  press_all(tab, "space shift+right shift+right space")

  // Each step with Shift is 8 cells of 6, and the brush is 44 wide.
  expect land_area(tab, 12).is_near(96.0 * 44.0 + 3.14 * 22.0 * 22.0, 500.0)
}

test "a hexagon can be traded from the keyboard" {
  tab = open_page()
  tab.press_in("Traded", "enter")
  tab.press_in("Trade", "enter")
  tab_to_map(tab)

  // The middle of the map is Crownhold's, and the third hexagon to the west is over its border.
  press_all(tab, "left left left space")
  expect column(tab, 6)[0] == "+1"
}

// Each tool's button, and the keys that use it once. A tool that's added will need a row here.
table by_keys(tool: Tool) -> (Str, Str) {
  :brush => ("Brush", "space space")
  :fill  => ("Fill", "enter")
  :sea   => ("Sea", "enter enter")
  :look  => ("Look", "space")
  :trade => ("Trade", "space")
}

// Crownhold is in the middle of the map, and Gull Isle was selected.
fn outcome(tab: BrowserTab) -> (Text, Text, Bool) {
  (name, is_refused) =
    (tab.value("Name"), tab.is_visible("Refused: that hexagon doesn't touch Gull Isle."))
  tab.click("Crownhold")
  share = tab.texts(css(".remark"))[0]
  tab.click("Gull Isle")
  (share, name, is_refused)
}

test "every tool does from the keyboard what it does under a pointer" {
  set_time_limit(120s)
  (tab, tool) = (open_page(), each(Tool.all))
  (button, keys) = by_keys(tool)
  var outcomes = List<(Text, Text, Bool)>()
  for has_pointer in [true, false] {
    tab.click("Gull Isle")
    if tool is :look | :trade { tab.click("Traded") }
    tab.click(button)
    before = outcome(tab)
    if has_pointer {
      click_at_start(tab)
    } else {
      tab_to_map(tab)
      press_all(tab, keys)
    }

    after = outcome(tab)
    expect after != before
    outcomes.push(after)
    tab.store(:local, "world", none)
    tab.reload()
  }

  expect outcomes[0] == outcomes[1]
}

test "a stroke is kept if the map is left, and dropped by Escape" {
  set_time_limit(120s)
  (tab, way) = (open_page(), each("tab", "click", "escape"))
  tab.click("Add a province")
  tab_to_map(tab)
  press_all(tab, "space shift+right")
  if way == "click" { click_at_start(tab) } else { tab.press(way) }
  area = if way == "escape" { 0.0 } else { 48.0 * 44.0 + 3.14 * 22.0 * 22.0 }
  expect land_area(tab, 12).is_near(area, 300.0) and tab.count(css(".wet")) == 0
}

test "Space paints nothing at a cursor that can't be seen" {
  tab = open_page()
  tab.click("Fill")
  tab.focus(css(".map"))
  expect tab.count(css(".cursor")) == 0
  tab.click("Gull Isle")
  tab.press_in(css(".map"), "space")
  expect tab.count(css(".cursor")) == 1 and tab.is_disabled("Undo")
}

fn cursor_place(tab: BrowserTab) -> Point {
  points_in(tab.attribute(css(".cursor"), "d") else "")[0]
}

test "the arrows point across the screen, however the map is turned" {
  set_time_limit(120s)
  tab = open_page()
  tab.click("Raised")
  for _ in 0..4 {
    // Every cell that this passes is Crownhold's, so they're all as high as each other.
    tab_to_map(tab)
    start = cursor_place(tab)
    tab.press("right")
    expect cursor_place(tab).x > start.x + 10.0
    press_all(tab, "left down down")
    expect cursor_place(tab).y > start.y + 10.0
    press_all(tab, "up up")
    expect cursor_place(tab) == start
    for _ in 0..3 { tab.click("Turn the map") }
  }
}
