// All that a pointer can do on the map can be done from the keyboard.
import test_tabs { BrowserTab, css }
import ./helpers { column, drag_on_map, land_area, open_page }
import ./state/hand { Tool }

with test_tabs

// The map comes just before the play button.
fn tab_to_map(tab: BrowserTab) {
  tab.focus(css(".play"))
  tab.press("shift+tab")
}

fn press_all(tab: BrowserTab, keys: Str) {
  for key in keys.words() { tab.press(key) }
}

test "a province can be painted from the keyboard" {
  tab = open_page()
  tab.press_in("Add a province", "enter")
  tab_to_map(tab)
  press_all(tab, "space shift+right shift+right space")

  // Each step with Shift is 8 cells of 6, and the brush is 44 wide.
  expect land_area(tab, 12).is_near(96.0 * 44.0 + 3.14 * 22.0 * 22.0, 500.0)
}

test "a hexagon can be traded from the keyboard" {
  tab = open_page()
  tab.press_in("Traded", "enter")
  tab.press_in("Trade", "enter")
  tab_to_map(tab)

  // The middle of the map is Crownhold's, and it ends three hexagons to the west.
  press_all(tab, "left left left left space")
  expect column(tab, 6)[0] == "+1"
}

// Each tool's button, and the keys that use it once. A tool that's added will need a row here.
table by_keys(tool: Tool) -> (Str, Str) {
  :brush => ("Brush", "space space")
  :fill  => ("Fill", "enter")
  :sea   => ("Sea", "enter enter")
  :look  => ("Look", "space")
  :trade => ("Trade", "space")
}

// Crownhold is in the middle of the map, and Gull Isle was selected.
fn outcome(tab: BrowserTab) -> (Text, Text, Bool) {
  (name, is_refused) =
    (tab.value("Name"), tab.is_visible("Refused: that hexagon doesn't touch Gull Isle."))
  tab.click("Crownhold")
  share = tab.texts(css(".remark"))[0]
  tab.click("Gull Isle")
  (share, name, is_refused)
}

test "every tool does from the keyboard what it does under a pointer" {
  set_time_limit(120s)
  (tab, tool) = (open_page(), each(Tool.all))
  (button, keys) = by_keys(tool)
  var outcomes = List<(Text, Text, Bool)>()
  for has_pointer in [true, false] {
    tab.click("Gull Isle")
    if tool is :look | :trade { tab.click("Traded") }
    tab.click(button)
    before = outcome(tab)
    if has_pointer {
      drag_on_map(tab, (480.0, 330.0), (480.0, 330.0))
    } else {
      tab_to_map(tab)
      press_all(tab, keys)
    }

    after = outcome(tab)
    expect after != before
    outcomes.push(after)
    tab.store(:local, "world", none)
    tab.reload()
  }

  expect outcomes[0] == outcomes[1]
}
