// A click or a tap acts on what was under it when it was pressed.
import test_tabs { BrowserTab, css }
import ./helpers { column, enter, open_page, saved_world }

with test_tabs

type Pointer = mouse | finger

fn press_on(tab: BrowserTab, pointer: Pointer, target: Str) {
  if pointer == :finger { tab.tap(target) } else { tab.click(target) }
}

// Places are in the map's own units.
fn press_map(tab: BrowserTab, pointer: Pointer, x: F64, y: F64) {
  if pointer == :finger {
    tab.finger_down(css(".map"), x, y)
    tab.finger_up()
  } else {
    tab.point_at(css(".map"), x, y)
    tab.pointer_down()
    tab.pointer_up()
  }
}

fn open_wide() -> BrowserTab {
  tab = open_page()
  tab.resize(1400, 900)
  tab
}

test "a row is picked though the population that's being typed sorts it elsewhere" {
  set_time_limit(120s)
  tab = open_wide()
  tab.click("People")
  tab.type("Population", "1000")
  press_on(tab, each(Pointer.all), "Reedmere")
  enter(tab, "Population", "500000")
  expect saved_world(tab).provinces[..3].map(it => Int(it.people)) == [1000, 756_000, 500_000]
}

test "and though the name that's being typed does" {
  set_time_limit(120s)
  tab = open_wide()
  tab.click("Province")
  tab.type("Name", "Zed")
  press_on(tab, each(Pointer.all), "Reedmere")
  expect column(tab, 1).last() == "Zed" and tab.value("Name") == "Reedmere"
}

test "a province is picked on the map though the total that's being typed gives another board" {
  set_time_limit(120s)
  (x, y, name) = each((775.0, 490.0, "Saffron Coast"), (385.0, 305.0, "Barleyvale"))
  tab = open_wide()
  tab.click("Traded")
  tab.click("Gull Isle")
  tab.type("Hexagons in all", "700")
  press_map(tab, each(Pointer.all), x, y)
  expect saved_world(tab).total == 700 and tab.value("Name") == name
}
