// What the page tests share.
import json
import test_tabs { BoundingBox, BrowserTab, css, open_blank_tab }
import ./rules/painting { Painting }
import ./rules/pieces { Owner, max_provinces, sea }
import ./rules/point { Point, map_height, map_width }
import ./rules/world { Province, World }

// With reduced motion, the map goes to a stage at once. Without a `world`, the page opens with what
// the browser has, or else the sample. `prepare` sets up the tab before the page loads.
pub fn open_page(
  world: World? = none,
  browser: Str = "tab",
  prepare: fn(BrowserTab) = leave_as_it_is,
) -> BrowserTab {
  tab = open_blank_tab(browser: browser)
  tab.set_reduced_motion(true)
  if world is some(saved) { store_world(tab, saved) }
  prepare(tab)
  tab.visit("/")
  tab
}

pub fn leave_as_it_is(_tab: BrowserTab) {}

// Saves a world as another tab would. A tab that's frozen in the background doesn't hear of it.
pub fn store_world(tab: BrowserTab, world: World, is_heard: Bool = true) {
  tab.store(:local, "world", json.encode(world), is_heard: is_heard)
}

pub fn open_file(tab: BrowserTab, contents: [u8]) {
  tab.add_file("world.json", "application/json", contents)
  tab.type("Open a saved world", "world.json")
}

pub fn saved_world(tab: BrowserTab) -> World {
  json.decode<World>(tab.stored(:local, "world") else panic("nothing is saved"))
}

// The points of SVG path data that has only moves and straight lines.
pub fn points_in(path: Str) -> List<Point> {
  numbers = path
    .replace("M", " ")
    .replace("L", " ")
    .replace("Z", " ")
    .words()
    .list()
    .map(word => word.to_float() else panic("a path has {word} in it"))
  List.filled_by(numbers.size / 2, i => Point { x: numbers[2 * i], y: numbers[2 * i + 1] })
}

// The area that's drawn for a province, if it has just one outline.
pub fn land_area(tab: BrowserTab, id: Int) -> F64 {
  points = points_in(tab.attribute(css(".land[data-province='{id}']"), "d") else "")
  var area = 0.0
  for i, point in points {
    next = points[(i + 1) % points.size]
    area += (point.x * next.y - next.x * point.y) / 2.0
  }

  area
}

pub fn hexagons_of(tab: BrowserTab, id: Int) -> Int {
  tab.count(css(".column[data-province='{id}']"))
}

// How far a province's first wall drops from its top.
pub fn column_height(tab: BrowserTab, id: Int) -> F64 {
  wall = css(
    ".column[data-province='{id}']:nth-last-child(1 of [data-province='{id}']) .wall:first-child"
  )
  points = points_in(tab.attribute(wall, "d") else "")
  points[3].y - points[0].y
}

// A target to click or tap.
pub fn hexagon_at(cell: Int) -> Text { css(".column[data-cell='{cell}'] .top") }

// Each hexagon's cell and owner.
pub fn drawn_hexagons(tab: BrowserTab) -> List<(Text?, Text?)> {
  List.filled_by(tab.count(css(".column")), i => {
    hexagon = css(".column:nth-child({i + 1})")
    (tab.attribute(hexagon, "data-cell"), tab.attribute(hexagon, "data-province"))
  })
}

// One of the table's columns, where the first is 1.
pub fn column(tab: BrowserTab, number: Int) -> List<Text> {
  tab.texts(css(".ledger tbody tr > :nth-child({number})"))
}

// A row's target, count and difference.
pub fn standing(tab: BrowserTab, row: Int) -> List<Text> {
  [4, 5, 6].map(it => column(tab, it)[row])
}

pub fn summary(tab: BrowserTab) -> List<Text> { tab.texts(css(".summary li")) }

// The × is a message's button.
pub fn messages(tab: BrowserTab) -> List<Text> {
  tab.texts(css(".toast")).map(text => text.replace(" ×", ""))
}

pub fn enter(tab: BrowserTab, field: Str, text: Str) {
  tab.type(field, text)
  tab.press("enter")
}

pub fn pick(tab: BrowserTab, item: Str) {
  tab.click("World")
  tab.click(item)
}

// Places are in the map's own units, which run to 960 across and 660 down.
pub fn drag_on_map(tab: BrowserTab, from: (F64, F64), to: (F64, F64)) {
  tab.point_at(css(".map"), from.0, from.1)
  tab.pointer_down()
  tab.point_at(css(".map"), to.0, to.1)
  tab.pointer_up()
}

pub fn is_within(inner: BoundingBox, outer: BoundingBox) -> Bool {
  outer.x <= inner.x
    and inner.x + inner.width <= outer.x + outer.width
    and outer.y <= inner.y
    and inner.y + inner.height <= outer.y + outer.height
}

// A speck at the map's right edge, which is due no hexagons and so shows +1.
pub fn add_far_eastern_marches(tab: BrowserTab) {
  tab.click("Add a province")
  enter(tab, "Name", "The Far Eastern Marches")
  enter(tab, "Population", "10")
  drag_on_map(tab, (935.0, 330.0), (935.0, 330.0))
}

pub type MapCorner = top_left | bottom_right

// Only a file can have a name that's longer than 24 letters.
const awkward_names: List<Text> = [
  "W".repeat(24),
  "i".repeat(24),
  "東".repeat(24),
  "﷽".repeat(24),
  "ממלכת הצפון",
  "Far ".repeat(100),
]

// As many provinces as there can be, with awkward names and numbers, on specks in one corner. All
// the people live in the first, so the others are each one over their targets.
pub fn crowded_world(corner: MapCorner) -> World {
  var world = World()
  for id in 1..=max_provinces {
    _ = world.add_province(awkward_names[id % awkward_names.size])
    province = copy world.provinces[id - 1]
    people = if id == 1 { 100_000_000_000 } else { 0 }
    world.update_province(Province { ..province, people, figure: [1e9, 1.0 / 3.0, 1e-300][id % 3] })
  }

  world.repaint(Painting.of(point => {
    place = if corner == :top_left { point } else { Point { x: map_width, y: map_height } - point }
    (column, row) = ((place.x / 24.0).to_int_clamped(), (place.y / 24.0).to_int_clamped())
    if column < 6 and row < 4 { Owner(1 + column + 6 * row) } else { sea }
  }))

  world.total = 200
  world
}
