// What the page tests share.
import test_tabs { BrowserTab, css, open_blank_tab }
import ./rules/point { Point }

// With reduced motion, the map goes to a stage at once.
pub fn open_page() -> BrowserTab {
  tab = open_blank_tab()
  tab.set_reduced_motion(true)
  tab.visit("/")
  tab
}

// The points of SVG path data that has only moves and straight lines.
pub fn points_in(path: Str) -> List<Point> {
  numbers = path
    .replace("M", " ")
    .replace("L", " ")
    .replace("Z", " ")
    .words()
    .list()
    .map(word => word.to_float() else panic("a path has {word} in it"))
  List.filled_by(numbers.size / 2, i => Point { x: numbers[2 * i], y: numbers[2 * i + 1] })
}

// The area that's drawn for a province, if it has just one outline.
pub fn land_area(tab: BrowserTab, id: Int) -> F64 {
  points = points_in(tab.attribute(css(".land[data-province='{id}']"), "d") else "")
  var area = 0.0
  for i, point in points {
    next = points[(i + 1) % points.size]
    area += (point.x * next.y - next.x * point.y) / 2.0
  }

  area
}

pub fn hexagons_of(tab: BrowserTab, id: Int) -> Int {
  tab.count(css(".column[data-province='{id}']"))
}

// One of the table's columns, where the first is 1.
pub fn column(tab: BrowserTab, number: Int) -> List<Text> {
  tab.texts(css(".ledger tbody tr > :nth-child({number})"))
}

pub fn summary(tab: BrowserTab) -> List<Text> { tab.texts(css(".summary li")) }

pub fn enter(tab: BrowserTab, field: Str, text: Str) {
  tab.type(field, text)
  tab.press("enter")
}

// Places are in the map's own units, which run to 960 across and 660 down.
pub fn drag_on_map(tab: BrowserTab, from: (F64, F64), to: (F64, F64)) {
  tab.point_at(css(".map"), from.0, from.1)
  tab.pointer_down()
  tab.point_at(css(".map"), to.0, to.1)
  tab.pointer_up()
}
