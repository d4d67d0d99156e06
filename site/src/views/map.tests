import test_tabs { BrowserTab, css }
import /site/src/drawing/lettering { name_width, usual_size }
import /site/src/helpers {
  Corner, add_far_eastern_marches, crowded_world, enter, hexagons_of, is_within, open_page,
  open_page_with, pick, points_in,
}
import /site/src/rules/board { Trade }
import /site/src/rules/cooling { cool }
import /site/src/rules/painting { Painting }
import /site/src/rules/point { Point }
import /site/src/rules/world { Province, World }

with test_tabs

// Every name and difference is inside the map, and none covers another.
fn expect_labels_readable(tab: BrowserTab) {
  (map, labels) = (tab.bounding_box(css(".map")), tab.bounding_boxes(css(".label")))
  for i, label in labels {
    expect is_within(label, map)
    for earlier in labels[..i] { expect not label.overlaps(earlier) }
  }
}

test "a long name at the map's edge shows in full, with its difference" {
  set_time_limit(120s)
  tab = open_page()
  tab.resize(1400, 900)
  add_far_eastern_marches(tab)
  tab.click("Traded")
  expect tab.texts(css(".label"))[11] == "The Far Eastern Marches +1"
  expect_labels_readable(tab)
}

// The first province of the crowded world is due all 200 hexagons.
fn drawn_differences(tab: BrowserTab) -> List<Text> {
  gaps = List.filled_by(24, i => hexagons_of(tab, i + 1) - if i == 0 { 200 } else { 0 })
  gaps.filter(gap => gap != 0).map(gap => if gap > 0 { "+{gap}" } else { "−{-gap}" })
}

test "every difference can be read when 24 long names crowd into a corner" {
  set_time_limit(120s)
  tab = open_page_with(crowded_world(each(Corner.all)))
  for (width, height, font_size) in [(1400, 900, "17"), (360, 740, "21")] {
    tab.resize(width, height)
    expect tab.count(css(".label[font-size='{font_size}']")) == 24
    for stage in ["Cracked", "Traded", "Raised"] {
      tab.click(stage)
      expect tab.count(css(".label")) == 24
      expect tab.texts(css(".label .difference")) == drawn_differences(tab)
      expect_labels_readable(tab)
    }
  }
}

// The labels' claims rely on this. It would go unseen above, with a font that's narrow enough.
test "a name is drawn just as wide as its label says" {
  tab = open_page()
  tab.resize(1400, 900)
  enter(tab, "Name", "ж".repeat(24))
  scale = tab.bounding_box(css(".map")).width / 960.0
  (names, boxes) = (tab.texts(css(".place-name")), tab.bounding_boxes(css(".place-name")))
  for i, name in names {
    expect (boxes[i].width / scale).is_near(F64(name_width(name, usual_size)), 4.0)
  }
}

// The north is flat and the south is tall. One of them has been handed all that it can take.
fn traded_world(taker: Int, total: Int) -> World {
  var world = World()
  for name in ["North", "South"] { _ = world.add_province(name) }
  world.update_province(Province { ..world.provinces[0], figure: 0.0 })
  world.repaint(Painting.of(point => if point.y < 330.0 { 1 } else { 2 }))
  world.total = total
  var board = copy (cool(world.painting, world.census(), total) else panic("it's empty")).settled
  for _ in 0..total {
    for cell in 0..board.pieces.size {
      if board.pieces[cell] == 0 { continue }
      board.trade(cell, taker) catch _ { continue }
      world.trades.push(Trade { cell, taker })
    }
  }

  world
}

fn expect_columns_in_view(tab: BrowserTab) {
  map = tab.bounding_box(css(".map"))
  expect tab.bounding_boxes(css(".column")).count(column => not is_within(column, map)) == 0
}

test "a column that a trade has made tall is still in the picture" {
  tab = open_page_with(traded_world(2, 50))
  tab.resize(1400, 900)
  tab.click("Raised")
  expect_columns_in_view(tab)
}

test "every column is in the picture, whoever has traded and whichever way it's turned" {
  set_time_limit(120s)
  tab = open_page_with(traded_world(each(1, 2), each(50, 150)))
  tab.resize(1400, 900)
  tab.click("Raised")
  for _ in 0..12 {
    expect_columns_in_view(tab)
    tab.click("Turn the map")
  }
}

fn place_in(tab: BrowserTab, selector: Str, x: Str, y: Str) -> Point {
  points_in([x, y].map(name => tab.attribute(css(selector), name) else "").join(" "))[0]
}

// Asks the browser whether that's what is drawn at a place.
fn is_drawn_at(tab: BrowserTab, selector: Str, place: Point) -> Bool {
  tab.point_at(css(".map"), place.x, place.y)
  tab.count(css("{selector}:hover")) == 1
}

// The browser gives all of the line between two hexagons to the later one. So a middle that's on
// that line is judged from either side of it.
const edge_steps = [
  Point {},
  Point { x: 1.0 },
  Point { x: -1.0 },
  Point { y: 1.0 },
  Point { y: -1.0 },
]

// Each label is on its own province, or else has a line to the top of one of its hexagons.
fn expect_labels_tied(tab: BrowserTab) {
  for id in 1..=tab.count(css(".label")) {
    (own, line) = (".column[data-province='{id}']", ".leader[data-province='{id}'] line")
    middle = place_in(tab, ".label:nth-child({id} of .label)", "x", "y")
    is_at_home = tab.count(css(line)) == 0
    expect edge_steps.any(step => is_drawn_at(tab, own, middle + step) == is_at_home)
    if is_at_home { continue }
    expect place_in(tab, line, "x1", "y1") == middle
    expect is_drawn_at(tab, "{own} .top", place_in(tab, line, "x2", "y2"))
  }
}

fn open_with_huge_capital() -> BrowserTab {
  tab = open_page()
  tab.resize(1400, 900)
  enter(tab, "Population", "500000000")
  tab.click("Traded")
  tab
}

test "a label that's crowded off its province points to it, on the page and in the picture" {
  set_time_limit(120s)
  tab = open_with_huge_capital()
  for id in 1..=11 {
    expect hexagons_of(tab, id) == if id == 1 { 595 } else { 1 }
  }

  expect tab.count(css(".label")) == 11
  expect_labels_tied(tab)

  pick(tab, "Download the hexagons as SVG")
  lines = tab.downloads()[0].text().split_text("<line ").list()[1..].map(it => Text(it))
  expect lines.size == tab.count(css(".leader"))
  for i, line in lines {
    for name in ["x1", "y1", "x2", "y2"] {
      drawn = tab.attribute(css(".leader:nth-child({i + 1} of .leader) line"), name) else ""
      expect line.cut('>').0.contains("{name}=\"{drawn}\"")
    }
  }
}

test "the sample's labels need no lines" {
  tab = open_page()
  tab.click("Traded")
  pick(tab, "Download the hexagons as SVG")
  expect tab.count(css(".leader")) == 0 and not tab.downloads()[0].text().contains("<line ")
}

test "every label is on its province or points to it, from the cracking on, and not before" {
  set_time_limit(120s)
  (tab, position) = (open_with_huge_capital(), each(100, 200, 250, 350))
  tab.type("Melt or cool", "{position}")
  if position < 200 { expect tab.count(css(".leader")) == 0 } else { expect_labels_tied(tab) }
}

test "so is every label on the raised map, whichever way it's turned" {
  set_time_limit(120s)
  tab = open_page()
  enter(tab, "Hexagons in all", "200")
  tab.click("Raised")
  for _ in 0..each(0, 3, 6, 9) { tab.click("Turn the map") }
  expect_labels_tied(tab)
}

test "and every label of a crowd in a corner, at either size" {
  set_time_limit(120s)
  (corner, width) = each((Corner.top_left, 1400), (Corner.bottom_right, 560))
  tab = open_page_with(crowded_world(corner))
  tab.resize(width, 900)
  tab.click("Traded")
  expect_labels_tied(tab)
}
