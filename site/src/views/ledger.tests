import test_tabs { BoundingBox, BrowserTab, css, wait }
import /site/src/helpers {
  add_far_eastern_marches, column, crowded_world, drag_on_map, enter, hexagons_of, is_within,
  open_page, pick, points_in, summary,
}
import /site/src/rules/point { Point }
import /site/src/rules/samples { sample_world }
import /site/src/rules/world { World }
import /site/src/rules/worlds { sample_targets }

with test_tabs

test "before the map cracks, there are targets but no counts" {
  tab = open_page()
  expect tab.texts(css(".ledger tbody tr:first-child > *"))
    == ["Crownhold", "1,384,000", "1.8", "138", "–", "–"]
  expect column(tab, 4) == sample_targets.map(it => "{it}")
  expect summary(tab)
    == ["The targets add up to 600, so a hexagon stands for about 10,000 of the 6,000,000 people."]
}

test "at any point in the trading, the table and the labels agree with the hexagons drawn" {
  set_time_limit(120s)
  tab = open_page()
  tab.type("Melt or cool", each("200", "235", "270"))
  (names, counts, differences) = (column(tab, 1), column(tab, 5), column(tab, 6))
  labels = tab.texts(css(".label"))
  var off_target = 0
  for i, target in sample_targets {
    drawn = hexagons_of(tab, i + 1)
    gap = drawn - target
    written = if gap > 0 { "+{gap}" } else { "{gap}".replace("-", "−") }
    expect counts[i] == "{drawn}" and differences[i] == written
    expect labels[i] == if gap == 0 { names[i] } else { "{names[i]} {written}" }
    if gap != 0 { off_target += 1 }
  }

  expect summary(tab)[1]
    == "The map has {tab.count(css(".column"))} hexagons, and {off_target} provinces are off target."
}

test "once the trades are over, the sample is on target and has kept its borders" {
  tab = open_page()
  tab.click("Traded")
  expect column(tab, 5) == sample_targets.map(it => "{it}") and column(tab, 6).all(it => it == "0")
  expect summary(tab)[1..]
    == ["The map has 600 hexagons, and every province is on target.", "Borders kept: 18 of 18."]
}

test "the table sorts by people" {
  tab = open_page()
  tab.click("People")
  expect column(tab, 1)[..3] == ["Gull Isle", "Glass Desert", "The Horns"]
}

// The pairs of provinces whose hexagons are drawn against each other.
fn drawn_neighbors(tab: BrowserTab) -> Set<(Int, Int)> {
  var places = List<(Int, Point)>()
  for i in 1..=tab.count(css(".column")) {
    hexagon = css(".column:nth-child({i})")
    id = (tab.attribute(hexagon, "data-province") else "").to_int() else panic("it has no owner")
    place = (tab.attribute(hexagon, "transform") else "").replace("translate(", "").replace(")", "")
    places.push((id, points_in(place)[0]))
  }

  (_, first) = places[0]
  width = places[1..].map(((_, place)) => place.distance_to(first)).min() else panic("there's one")
  var pairs = Set<(Int, Int)>()
  for (a, here) in places {
    for (b, there) in places {
      if a < b and here.distance_to(there) < 1.1 * width { pairs.add((a, b)) }
    }
  }

  pairs
}

// These were read off a picture of the painted map.
const painted_neighbors: List<(Int, Int)> = [
  (1, 2), (1, 3), (1, 4), (1, 5), (1, 10), (2, 4), (2, 5), (2, 7), (2, 9), (2, 11), (3, 5), (3, 10),
  (4, 9), (4, 10), (5, 7), (6, 10), (7, 11), (9, 11),
]

test "with too few hexagons to keep every border, the page names those that changed" {
  set_time_limit(120s)
  tab = open_page()
  enter(tab, "Hexagons in all", "50")
  tab.click("Cracked")
  (drawn, names) = (drawn_neighbors(tab), column(tab, 1))
  lost = painted_neighbors.filter(pair => not drawn.has(pair))
  var gained = List<(Int, Int)>()
  for pair in drawn {
    if not painted_neighbors.has(pair) { gained.push(pair) }
  }

  [parted, met] = [lost, gained.sorted()].map(pairs => {
    pairs.map(((a, b)) => "{names[a - 1]} and {names[b - 1]}").join("; ")
  }) else panic("there are two lists")

  expect summary(tab)[2]
    == "Borders kept: {18 - lost.size} of 18. Parted: {parted}. Newly met: {met}."
}

// Nothing has to be scrolled sideways, and no count or difference is cut off. The rows may scroll
// up and down.
fn expect_differences_in_view(tab: BrowserTab, window_width: F64) {
  ledger = tab.bounding_box(css(".ledger"))
  expect not tab.overflows_horizontally(css(".ledger, .summary, html"))
  expect 0.0 <= ledger.x and ledger.x + ledger.width <= window_width
  for cell in tab.bounding_boxes(css(".ledger tr > :nth-child(n + 4)")) {
    expect ledger.x <= cell.x and cell.x + cell.width <= ledger.x + ledger.width
  }

  expect not tab.overflows_horizontally(css(".ledger tbody tr > :nth-child(n + 4)"))

  // There's still enough of each name to press.
  expect tab.bounding_boxes(css(".ledger .row-link")).all(name => name.width >= 40.0)
}

test "a long name doesn't push the differences out of the panel" {
  set_time_limit(120s)
  tab = open_page()
  tab.resize(1400, 900)
  add_far_eastern_marches(tab)
  tab.click("Traded")
  expect column(tab, 6)[11] == "+1"
  expect_differences_in_view(tab, 1400.0)
  tab.scroll_by(css(".ledger"), 0.0, 500.0)
  expect is_within(tab.bounding_box(css(".ledger .above")), tab.bounding_box(css(".ledger")))
}

test "the longest names and numbers leave the differences in view, in a window of any width" {
  set_time_limit(120s)
  var world = crowded_world(:top_left)
  world.total = 1500
  tab = open_page(world: world)
  tab.click("Cracked")
  expect column(tab, 6)[0].starts_with("−1") and column(tab, 6)[0].char_count() == 5
  for width in [1400, 1000, 990, 580, 570, 360, 320] {
    tab.resize(width, 800)
    expect_differences_in_view(tab, F64(width))
  }
}

// The part of the table that its heading doesn't cover.
fn row_window(tab: BrowserTab) -> BoundingBox {
  ledger = tab.bounding_box(css(".ledger"))
  heading = tab.bounding_box(css(".ledger thead th:first-child"))
  top = heading.y + heading.height
  BoundingBox { ..ledger, y: top, height: ledger.y + ledger.height - top }
}

// How far the selected row is from the nearer end of that. It's negative if any of it is hidden.
fn clearance(tab: BrowserTab) -> F64 {
  (row, shown) = (tab.bounding_box(css(".ledger tr:has([aria-current])")), row_window(tab))
  min(row.y - shown.y, shown.y + shown.height - row.y - row.height)
}

fn is_row_in_sight(tab: BrowserTab) -> Bool { clearance(tab) >= 0.0 }

fn click_province(tab: BrowserTab, id: Int) {
  tab.click(css(".column:nth-child(1 of [data-province='{id}']) .top"))
}

test "a new province's row is in sight, and so is that of one that's picked on the map" {
  set_time_limit(120s)
  tab = open_page()
  tab.resize(1400, 900)
  for _ in 0..13 {
    tab.click("Add a province")
    expect is_row_in_sight(tab) and tab.is_focused("Name")
  }

  tab.click("Traded")
  click_province(tab, 1)
  expect tab.value("Name") == "Crownhold" and is_row_in_sight(tab) and tab.is_focused("The map")
}

// The sample, with ten more rows than it has painted provinces.
fn long_table() -> World {
  var world = sample_world()
  for _ in 0..10 { _ = world.add_province("Marsh") }
  world.total = 100
  world
}

fn first_row_y(tab: BrowserTab) -> F64 { tab.bounding_box(css(".ledger tbody tr:first-child")).y }

test "in any order, picking a province scrolls just enough to show its row" {
  set_time_limit(120s)
  tab = open_page(world: long_table())
  tab.resize(1400, 900)
  tab.click("Traded")
  for heading in each("", "Province", "People", "Has Has").words() { tab.click(heading) }
  for id in [11, 1, 8, 2, 4, 7] {
    y = first_row_y(tab)
    click_province(tab, id)
    expect is_row_in_sight(tab) and (first_row_y(tab) == y or clearance(tab) < 1.5)
  }
}

test "the rows can be scrolled away, and stay there until a province is picked or stands in" {
  set_time_limit(120s)
  tab = open_page(world: long_table())
  tab.resize(1400, 900)
  tab.click("Traded")
  for way in ["the same again", "keyboard", "removal"] {
    tab.scroll_by(css(".ledger"), 0.0, 900.0)
    enter(tab, "Name", way)
    wait(1s)
    expect not is_row_in_sight(tab)
    match way {
      "the same again" => click_province(tab, 1)
      "keyboard" => for key in ["left", "enter"] { tab.press_in("The map", key) }
      else => tab.click("Remove removal")
    }

    expect is_row_in_sight(tab)
  }
}

test "a new row stays in sight as the melting map changes the order" {
  set_time_limit(120s)
  tab = open_page(world: long_table())
  tab.resize(1400, 900)
  tab.click("Traded")
  tab.click("Has")
  tab.set_reduced_motion(false)
  tab.set_frame_rate(10)
  tab.click("Add a province")
  expect is_row_in_sight(tab)
  wait(3s)
  expect tab.value("Melt or cool") == "0" and is_row_in_sight(tab)
}

test "nothing but the rows scrolls, even if the table is out of the window" {
  set_time_limit(120s)
  (tab, window) = (open_page(world: long_table()), each((1400, 380), (360, 740)))
  tab.resize(window.0, window.1)
  tab.click("Traded")
  places = tab.bounding_boxes(css(".map, .ledger"))
  click_province(tab, 11)
  expect tab.value("Name") == "Elderwood" and is_row_in_sight(tab)
  expect tab.bounding_boxes(css(".map, .ledger")) == places
}

test "a lone province of three people has all the hexagons, and no neighbors" {
  set_time_limit(120s)
  tab = open_page()
  pick(tab, "Blank sea")
  enter(tab, "Population", "3")
  drag_on_map(tab, (480.0, 330.0), (480.0, 330.0))
  tab.click("Traded")
  expect summary(tab) == [
    "The targets add up to 600, so a hexagon stands for about 0.005 of the 3 people.",
    "The map has 600 hexagons, and every province is on target.",
    "No provinces were painted as neighbors.",
  ]

  expect tab.texts(css(".key")) == ["One hexagon is about 0.005 people"]
}
