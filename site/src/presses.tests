// A click or a tap acts on what was under it when it was pressed.
import test_tabs { BrowserTab, css, wait }
import ./helpers { column, enter, hexagon_at, messages, open_page, saved_world, store_world }
import ./rules/board { Trade }
import ./rules/drawn { cells_beside }
import ./rules/samples { sample_world }
import ./rules/world { Province, World }
import ./rules/worlds { blank_sea, cooled, paint_box }

with test_tabs

type Pointer = mouse | finger

fn press_on(tab: BrowserTab, pointer: Pointer, target: Str) {
  if pointer == :finger { tab.tap(target) } else { tab.click(target) }
}

fn hold(tab: BrowserTab, pointer: Pointer, target: Str, x: F64, y: F64) {
  if pointer == :finger { return tab.finger_down(target, x, y) }
  tab.point_at(target, x, y)
  tab.pointer_down()
}

fn release(tab: BrowserTab, pointer: Pointer) {
  if pointer == :finger { tab.finger_up() } else { tab.pointer_up() }
}

// Places are in the map's own units.
fn press_map(tab: BrowserTab, pointer: Pointer, x: F64, y: F64) {
  hold(tab, pointer, css(".map"), x, y)
  release(tab, pointer)
}

fn open_wide() -> BrowserTab {
  tab = open_page()
  tab.resize(1400, 900)
  tab
}

test "a row is picked though the population that's being typed sorts it elsewhere" {
  set_time_limit(120s)
  tab = open_wide()
  tab.click("People")
  tab.type("Population", "1000")
  press_on(tab, each(Pointer.all), "Reedmere")
  enter(tab, "Population", "500000")
  expect saved_world(tab).provinces[..3].map(it => Int(it.people)) == [1000, 756_000, 500_000]
}

test "a row is picked though the name that's being typed sorts it elsewhere" {
  set_time_limit(120s)
  tab = open_wide()
  tab.click("Province")
  tab.type("Name", "Zed")
  press_on(tab, each(Pointer.all), "Reedmere")
  expect column(tab, 1).last() == "Zed" and tab.value("Name") == "Reedmere"
}

test "a province is picked on the map though the total that's being typed gives another board" {
  set_time_limit(120s)
  (x, y, name) = each((775.0, 490.0, "Saffron Coast"), (385.0, 305.0, "Barleyvale"))
  tab = open_wide()
  tab.click("Traded")
  tab.click("Gull Isle")
  tab.type("Hexagons in all", "700")
  press_map(tab, each(Pointer.all), x, y)
  expect saved_world(tab).total == 700 and tab.value("Name") == name
}

// Few hexagons are quick to cool, and with a least, an entry changes the summary's length.
fn small_world() -> World {
  var world = sample_world()
  (world.total, world.least) = (100, 2)
  world
}

// Each has a heading to sort by, under which it moves the rows.
const entries: List<(Text, Text, Text)> = [
  ("Name", "Zed of the Far Marches", "Province"),
  ("Population", "5", "People"),
  ("Population", "100000000000", "Has"),
  ("Hexagons in all", "50", "Target"),
  ("Least per province", "9", "Target"),
]

const buttons: List<Text> = [
  "Reedmere", "Gull Isle", "People", "Trade", "Raised", "Add a province", css(".editor button"),
]

// These act as they're pressed, so it doesn't matter if they then move.
const fields: List<Text> = ["More or fewer hexagons", "Height shows"]

test "a press on any control does what it would have if the entry had been finished first" {
  set_time_limit(120s)
  controls = buttons + fields
  (entry, control) = (each(0..entries.size), each(0..controls.size))
  (field, text, heading) = entries[entry]
  (pointer, width) = (Pointer.all[(entry + control) % 2], [1400, 390][entry / 2 % 2])
  [typing, finished] = ["typing", "finished"].map(way => {
    tab = open_page(world: small_world(), browser: way)
    tab.resize(width, 900)
    for name in ["Traded", heading] { tab.click(name) }
    tab.type(field, text)
    if way == "finished" { tab.press("enter") }
    if control < buttons.size {
      press_on(tab, pointer, controls[control])
    } else {
      hold(tab, pointer, controls[control], 40.0, 8.0)
      release(tab, pointer)
    }

    (saved_world(tab), tab.screen(), tab.is_focused("Height shows"))
  }) else panic("there are two ways")

  expect typing == finished
}

test "whatever is being typed, a press on the map picks the province that's drawn there" {
  set_time_limit(120s)
  ((field, text, _), pointer) = (each(entries), each(Pointer.all))
  tab = open_page(world: small_world())
  tab.click(if pointer == :mouse { "Traded" } else { "Raised" })
  for (x, y) in [(300.0, 250.0), (330.0, 440.0), (560.0, 330.0), (780.0, 400.0)] {
    tab.point_at(css(".map"), x, y)
    seen = (tab.attribute(css(".column:hover"), "data-province") else "").to_int()
      else panic("a hexagon has no owner")
    tab.type(field, text)
    press_map(tab, pointer, x, y)
    expect saved_world(tab) != small_world()
    tab.click("Undo")
    expect tab.value("Name") == small_world().provinces[seen - 1].name
  }
}

test "a trade that's pressed during an entry stays on the same board, and is dropped on another" {
  set_time_limit(120s)
  (tab, people) = (open_wide(), each("1384001", "2000000"))
  for name in ["Traded", "Trade"] { tab.click(name) }
  tab.type("Population", people)
  press_map(tab, each(Pointer.all), 420.0, 305.0)
  expect "{saved_world(tab).provinces[0].people}" == people
  if people == "1384001" {
    expect column(tab, 6)[..2] == ["+1", "−1"] and messages(tab).is_empty()
  } else {
    expect column(tab, 6).all(it => it == "0")
    expect messages(tab)
      == ["The board has changed, so your 1 trade was dropped. Undo brings it back."]
  }
}

test "an Undo that was disabled as it was pressed doesn't take the entry back" {
  (tab, pointer) = (open_wide(), each(Pointer.all))
  tab.type("Population", "5")
  (bar, undo) = (tab.bounding_box(css(".masthead")), tab.bounding_box("Undo"))
  hold(tab, pointer, css(".masthead"), undo.x - bar.x + 10.0, undo.y - bar.y + 10.0)
  release(tab, pointer)
  expect column(tab, 2)[0] == "5"
}

// The map is cooling, and is this far along the slider.
fn open_cooling(position: Str) -> BrowserTab {
  tab = open_page(world: small_world())
  tab.resize(1400, 900)
  tab.click("Has")
  tab.type("Melt or cool", position)
  tab.set_reduced_motion(false)
  tab.set_frame_rate(10)
  tab.click("Cool the map")
  tab
}

test "a row that the cooling moves from under a press is picked, and no other is" {
  set_time_limit(120s)
  (tab, pointer) = (open_cooling("200"), each(Pointer.all))
  name = each("Glass Desert", "Frostmark", "Port Lantern")
  place = column(tab, 1).find(name)
  hold(tab, pointer, name, 10.0, 10.0)
  wait(3s)
  expect column(tab, 1).find(name) != place
  release(tab, pointer)
  expect tab.value("Name") == name
}

test "a press on Pause doesn't melt a map that has just finished cooling" {
  (tab, pointer) = (open_cooling("390"), each(Pointer.all))
  hold(tab, pointer, "Pause", 10.0, 10.0)
  wait(1s)
  release(tab, pointer)
  wait(1s)
  expect tab.value("Melt or cool") == "400"
}

test "a press that's let go somewhere else does nothing" {
  tab = open_wide()
  tab.type("Population", "5")
  hold(tab, :mouse, "Reedmere", 10.0, 10.0)
  tab.point_at("Gull Isle", 10.0, 10.0)
  release(tab, :mouse)
  expect tab.value("Name") == "Crownhold" and tab.value("Population") == "5"
}

const west = 1
const east = 2

fn halves() -> World {
  var world = blank_sea([("West", 100_000), ("East", 100_000)], 200)
  paint_box(edit world, 1, (160, 20), (480, 600))
  paint_box(edit world, 2, (480, 20), (800, 600))
  world
}

// The first province is ready to take a hexagon, on a touch screen.
fn ready_to_tap(world: World, stage: Str, width: Int, height: Int = 800) -> BrowserTab {
  tab = open_page(world: world, prepare: blank => {
    blank.add_touch_screen()
    blank.resize(width, height)
  })

  for name in [stage, "Trade"] { tab.tap(name) }
  tab
}

test "on a phone, a first tap makes one trade, and the map stays where it is" {
  set_time_limit(120s)
  tab = ready_to_tap(halves(), "Traded", 390)
  map = tab.bounding_box(css(".map"))
  press_map(tab, :finger, 503.0, each(79.0, 158.0))
  expect column(tab, 5) == ["101", "99"] and column(tab, 6) == ["+1", "−1"]
  expect tab.bounding_box(css(".map")) == map
  wait(1s)
  tab.tap("Take back 1 trade")
  expect column(tab, 5) == ["100", "100"] and tab.bounding_box(css(".map")) == map
}

test "no trade moves the map, and nor does taking it back, in any window" {
  set_time_limit(120s)
  var world = halves()
  world.update_province(Province { ..world.provinces[1], figure: 0.0 })
  paint_box(edit world, 2, (160, 20), (800, 120))
  world.total = 300
  tab = ready_to_tap(world, each("Traded", "Raised"), 390)

  // Those at the back rise above all the other columns. Repeats only count on the button.
  cells = cells_beside(cooled(world).settled, east, west)
  for width in [320, 390, 540, 600, 1000, 1050, 1400] {
    tab.resize(width, 800)
    places = tab.bounding_boxes(css(".map, .graticule, .toolbar .segmented"))
    for count in [1, 1000] {
      world.trades = List.filled_by(count, i => Trade { cell: cells[i % cells.size], taker: 1 })
      store_world(tab, world)
      expect column(tab, 6)[0].starts_with("+")
      expect tab.bounding_boxes(css(".map, .graticule, .toolbar .segmented")) == places
      expect not tab.overflows_horizontally(css(".toolbar button"))
    }

    // Any sooner, and the page would take it for the second half of a double tap.
    wait(1s)
    tab.tap("Take back 1,000 trades")
    expect column(tab, 6) == ["0", "0"]
    expect tab.bounding_boxes(css(".map, .graticule, .toolbar .segmented")) == places
  }
}

test "each tap along a border makes one trade, of the hexagon that was tapped" {
  set_time_limit(120s)
  tab = ready_to_tap(halves(), "Traded", each(320, 390))
  for cell in cells_beside(cooled(halves()).settled, east, west) {
    tab.tap(hexagon_at(cell))
    expect saved_world(tab).trades == [Trade { cell, taker: 1 }]
    wait(1s)
    tab.tap("Take back 1 trade")
    wait(1s)
  }
}

test "a tap doesn't dismiss the message that it brings up under the finger" {
  // East has the corner where messages are shown.
  var world = blank_sea([("West", 100_000), ("East", 100_000)], 200)
  paint_box(edit world, 1, (300, 200), (630, 660))
  paint_box(edit world, 2, (630, 200), (960, 660))
  tab = ready_to_tap(world, "Traded", 390, height: 460)
  tab.scroll_by(css(".map"), 0.0, -1000.0)
  press_map(tab, :finger, 450.0, 400.0)
  (button, map) = (tab.bounding_box(css(".toast button")), tab.bounding_box(css(".map")))
  wait(10s)
  scale = min(map.width / 960.0, map.height / 660.0)
  x = 480.0 + (button.x + button.width / 2.0 - map.x - map.width / 2.0) / scale
  y = 330.0 + (button.y + button.height / 2.0 - map.y - map.height / 2.0) / scale
  hold(tab, :finger, css(".map"), x, y)
  expect tab.bounding_boxes(css(".map, .toast button")) == [map, button]
  release(tab, :finger)
  wait(1s)
  expect messages(tab) == ["Refused: that hexagon doesn't touch West."]
}

test "a double click makes one trade, even if that brings another column under the pointer" {
  set_time_limit(120s)
  tab = open_wide()
  for name in ["Raised", "Trade"] { tab.click(name) }
  tab.point_at(css(".map"), 490.0, 191.0)
  tab.double_click(css(".map"))
  expect column(tab, 6)[..4] == ["+1", "0", "0", "−1"]
  wait(1s)
  press_map(tab, :mouse, 490.0, 191.0)
  expect column(tab, 6)[..4] == ["+2", "0", "0", "−2"]
}
