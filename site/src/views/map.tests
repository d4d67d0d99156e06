import test_tabs { BrowserTab, css }
import /site/src/drawing/lettering { name_width, usual_size }
import /site/src/helpers {
  MapCorner, add_far_eastern_marches, crowded_world, enter, hexagons_of, is_within, open_page, pick,
  points_in,
}
import /site/src/rules/board { Trade }
import /site/src/rules/painting { Painting }
import /site/src/rules/point { Point }
import /site/src/rules/world { Province, World }
import /site/src/rules/worlds { archipelago_world, blank_sea, cooled, gull_world, paint_box }

with test_tabs

// Every name and difference is inside the map, and none covers another or the key.
fn expect_labels_readable(tab: BrowserTab) {
  (map, labels) =
    (tab.bounding_box(css(".map")), tab.bounding_boxes(css(".label, .small-label, .map .key")))
  for i, label in labels {
    expect is_within(label, map)
    for earlier in labels[..i] { expect not label.overlaps(earlier) }
  }
}

test "a long name at the map's edge shows in full, with its difference" {
  set_time_limit(120s)
  tab = open_page()
  tab.resize(1400, 900)
  add_far_eastern_marches(tab)
  tab.click("Traded")
  expect tab.texts(css(".label"))[11] == "The Far Eastern Marches +1"
  expect_labels_readable(tab)
}

// The first province of the crowded world is due all 200 hexagons.
fn drawn_differences(tab: BrowserTab) -> List<Text> {
  gaps = List.filled_by(24, i => hexagons_of(tab, i + 1) - if i == 0 { 200 } else { 0 })
  gaps.filter(gap => gap != 0).map(gap => if gap > 0 { "+{gap}" } else { "−{-gap}" })
}

test "every difference can be read when 24 long names crowd into a corner" {
  set_time_limit(120s)
  tab = open_page(world: crowded_world(each(MapCorner.all)))
  for (width, height, font_size) in [(1400, 900, "17"), (360, 740, "21")] {
    tab.resize(width, height)
    expect tab.count(css(".label[font-size='{font_size}']")) == 24
    for stage in ["Cracked", "Traded", "Raised"] {
      tab.click(stage)
      expect tab.count(css(".label")) == 24
      expect tab.texts(css(".label .difference")) == drawn_differences(tab)
      expect_labels_readable(tab)
    }
  }
}

// The labels' claims rely on this. It would go unseen above, with a font that's narrow enough.
test "a name is drawn just as wide as its label says" {
  tab = open_page()
  tab.resize(1400, 900)
  enter(tab, "Name", "ж".repeat(24))
  scale = tab.bounding_box(css(".map")).width / 960.0
  (names, boxes) = (tab.texts(css(".place-name")), tab.bounding_boxes(css(".place-name")))
  for i, name in names {
    expect (boxes[i].width / scale).is_near(F64(name_width(name, usual_size)), 4.0)
  }
}

// The north is flat and the south is tall. One of them has been handed all that it can take.
fn traded_world(taker: Int, total: Int) -> World {
  var world = World()
  for name in ["North", "South"] { _ = world.add_province(name) }
  world.update_province(Province { ..world.provinces[0], figure: 0.0 })
  world.repaint(Painting.of(point => if point.y < 330.0 { 1 } else { 2 }))
  world.total = total
  var board = cooled(world).settled
  for _ in 0..total {
    for cell in 0..board.pieces.size {
      if board.pieces[cell] == 0 { continue }
      board.trade(cell, taker) catch _ { continue }
      world.trades.push(Trade { cell, taker })
    }
  }

  world
}

fn expect_columns_in_view(tab: BrowserTab) {
  map = tab.bounding_box(css(".map"))
  expect tab.bounding_boxes(css(".column")).count(column => not is_within(column, map)) == 0
}

test "a column that a trade has made tall is still in the picture" {
  tab = open_page(world: traded_world(2, 50))
  tab.resize(1400, 900)
  tab.click("Raised")
  expect_columns_in_view(tab)
}

test "every column is in the picture, whoever has traded and whichever way it's turned" {
  set_time_limit(120s)
  tab = open_page(world: traded_world(each(1, 2), each(50, 150)))
  tab.resize(1400, 900)
  tab.click("Raised")
  for _ in 0..12 {
    expect_columns_in_view(tab)
    tab.click("Turn the map")
  }
}

fn place_in(tab: BrowserTab, selector: Str, x: Str, y: Str) -> Point {
  points_in([x, y].map(name => tab.attribute(css(selector), name) else "").join(" "))[0]
}

// Asks the browser whether that's what is drawn at a place.
fn is_drawn_at(tab: BrowserTab, selector: Str, place: Point) -> Bool {
  tab.point_at(css(".map"), place.x, place.y)
  tab.count(css("{selector}:hover")) == 1
}

// The browser gives all of the line between two hexagons to the later one. So a middle that's on
// that line is judged from either side of it.
const edge_steps = [
  Point {},
  Point { x: 1.0 },
  Point { x: -1.0 },
  Point { y: 1.0 },
  Point { y: -1.0 },
]

// Each label is on its own province, or else has a line to the top of one of its hexagons.
fn expect_labels_tied(tab: BrowserTab) {
  for id in 1..=tab.count(css(".label")) {
    (own, line) = (".column[data-province='{id}']", ".leader[data-province='{id}'] line")
    middle = place_in(tab, ".label:nth-child({id} of .label)", "x", "y")
    is_at_home = tab.count(css(line)) == 0
    expect edge_steps.any(step => is_drawn_at(tab, own, middle + step) == is_at_home)
    if is_at_home { continue }
    expect place_in(tab, line, "x1", "y1") == middle
    expect is_drawn_at(tab, "{own} .top", place_in(tab, line, "x2", "y2"))
  }
}

fn open_with_huge_capital() -> BrowserTab {
  tab = open_page()
  tab.resize(1400, 900)
  enter(tab, "Population", "500000000")
  tab.click("Traded")
  tab
}

test "a label that's crowded off its province points to it, on the page and in the picture" {
  set_time_limit(120s)
  tab = open_with_huge_capital()
  for id in 1..=11 {
    expect hexagons_of(tab, id) == if id == 1 { 595 } else { 1 }
  }

  expect tab.count(css(".label")) == 11
  expect_labels_tied(tab)

  pick(tab, "Download the hexagons as SVG")
  lines = tab.downloads()[0].text().split_text("<line ").list()[1..].map(it => Text(it))
  expect lines.size == tab.count(css(".leader"))
  for i, line in lines {
    for name in ["x1", "y1", "x2", "y2"] {
      drawn = tab.attribute(css(".leader:nth-child({i + 1} of .leader) line"), name) else ""
      expect line.cut('>').0.contains("{name}=\"{drawn}\"")
    }
  }
}

test "the sample's labels need no lines" {
  tab = open_page()
  tab.click("Traded")
  pick(tab, "Download the hexagons as SVG")
  expect tab.count(css(".leader")) == 0 and not tab.downloads()[0].text().contains("<line ")
}

test "every label is on its province or points to it, from the cracking on, and not before" {
  set_time_limit(120s)
  (tab, position) = (open_with_huge_capital(), each(100, 200, 250, 350))
  tab.type("Melt or cool", "{position}")
  if position < 200 { expect tab.count(css(".leader")) == 0 } else { expect_labels_tied(tab) }
}

test "every label is on its province or points to it, however the raised map is turned" {
  set_time_limit(120s)
  tab = open_page()
  enter(tab, "Hexagons in all", "200")
  tab.click("Raised")
  for _ in 0..each(0, 3, 6, 9) { tab.click("Turn the map") }
  expect_labels_tied(tab)
}

test "every label of a crowd in a corner is on its province or points to it, at either size" {
  set_time_limit(120s)
  (corner, width) = each((MapCorner.top_left, 1400), (MapCorner.bottom_right, 560))
  tab = open_page(world: crowded_world(corner))
  tab.resize(width, 900)
  tab.click("Traded")
  expect_labels_tied(tab)
}

fn small_label_places(tab: BrowserTab) -> List<Point> {
  List.filled_by(tab.count(css(".small-label")), i => {
    place_in(tab, ".small-label:nth-child({i + 1} of .small-label)", "x", "y")
  })
}

test "Gull Isle's name is on its first island, and in smaller letters on the others" {
  set_time_limit(120s)
  (tab, stage) = (open_page(world: gull_world()), each("Painted", "Swollen", "Cracked", "Traded"))
  tab.resize(1400, 900)
  tab.click(stage)
  first = place_in(tab, ".label:nth-child(8 of .label)", "x", "y")
  [second, third] = small_label_places(tab) else panic("there should be two")
  expect first.x < 200.0 and second.x > 800.0 and second.y < 200.0 and 250.0 < third.x < 350.0
  expect tab.texts(css(".small-label[font-size='13']")) == ["Gull Isle", "Gull Isle"]
  for place in [first, second, third] { expect is_drawn_at(tab, "[data-province='8']", place) }
  expect_labels_readable(tab)
}

test "the smaller names are on their own columns, on the raised map and in its picture" {
  set_time_limit(120s)
  tab = open_page(world: gull_world())
  tab.resize(1400, 900)
  tab.click("Raised")
  for _ in 0..each(0, 5) { tab.click("Turn the map") }
  pick(tab, "Download the hexagons as SVG")
  (picture, places) = (tab.downloads()[0].text(), small_label_places(tab))
  expect not places.is_empty()
  expect picture.split_text(">Gull Isle<").list().size == places.size + 2
  for place in places {
    expect is_drawn_at(tab, ".column[data-province='8']", place)
    expect picture.contains("<text x='{place.x.to_fixed(0)}' y='{place.y.to_fixed(0)}'")
  }

  expect_labels_readable(tab)
}

test "a name that's pushed onto its province's second piece points to the first" {
  var world = blank_sea([("W".repeat(20), 70), ("East", 335)], 600)
  paint_box(edit world, 1, (10, 20), (70, 640))
  paint_box(edit world, 1, (120, 180), (230, 480))
  paint_box(edit world, 2, (400, 20), (940, 640))
  tab = open_page(world: world)
  tab.click("Traded")
  board = cooled(world).settled
  (from, to) = (
    place_in(tab, ".label:nth-child(1 of .label)", "x", "y"),
    place_in(tab, ".leader line", "x2", "y2"),
  )
  expect [from, to].map(place => board.pieces[board.grid.cell_at(place) else 0]) == [25, 1]
}

test "192 islands have as many names as fit, and none covers another" {
  set_time_limit(120s)
  tab = open_page(world: archipelago_world())
  tab.resize(1400, 900)
  tab.click(each("Painted", "Traded", "Raised"))
  expect tab.count(css(".label")) == 24 and tab.count(css(".small-label")) > 30
  expect_labels_readable(tab)
}

const area_note = "One hexagon is about 10,000 people"
const height_note = "Harvest per person: the tallest column is 9.5"

test "the key says what a hexagon stands for once there are any, and then what a column does" {
  set_time_limit(120s)
  tab = open_page()
  tab.resize(each(1400, 360), 900)
  tab.click("Add a province")
  enter(tab, "Harvest per person", "50")
  expect tab.count(css(".key")) == 0
  tab.click("Swollen")
  expect tab.count(css(".key")) == 0
  for stage in ["Cracked", "Traded"] {
    tab.click(stage)
    expect tab.texts(css(".key")) == [area_note]
  }

  pick(tab, "Download the hexagons as SVG")
  tab.click("Raised")
  expect tab.texts(css(".key")) == [area_note, height_note]
  pick(tab, "Download the hexagons as SVG")
  [flat, raised] = tab.downloads().map(file => file.text()) else panic("there should be two")
  expect flat.contains(">{area_note}<") and not flat.contains("tallest")
  expect raised.contains(">{area_note}<") and raised.contains(">{height_note}<")
}

test "on a phone, the key is below the map and doesn't move the slider" {
  set_time_limit(120s)
  tab = open_page()
  tab.resize(320, 740)
  gap = tab.bounding_box(css(".caption")).y - tab.bounding_box(css(".map")).y
  tab.click("Raised")
  map = tab.bounding_box(css(".map"))
  expect tab.bounding_boxes(css(".key")).all(line => line.y >= map.y + map.height - 0.1)
  expect (tab.bounding_box(css(".caption")).y - map.y).is_near(gap, 0.1)
}

test "the longest key is inside the map, and clear of a crowd of labels in its corner" {
  set_time_limit(120s)
  var world = crowded_world(:top_left)
  world.figure_name = "W".repeat(100)
  for province in copy world.provinces {
    world.update_province(Province { ..province, figure: 1e-300 })
  }

  tab = open_page(world: world)
  tab.resize(1400, 900)
  tab.click("Raised")
  expect tab.texts(css(".key"))[1] == "{"W".repeat(32)}…: the tallest column is 0.{"0".repeat(22)}…"
  expect_labels_readable(tab)
}
