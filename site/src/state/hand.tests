import test_tabs { BrowserTab, css }
import /site/src/helpers {
  column, drag_on_map, enter, hexagons_of, land_area, open_page, points_in,
}

with test_tabs

const map = css(".map")

fn with_new_province() -> BrowserTab {
  tab = open_page()
  tab.click("Add a province")
  tab
}

fn is_unpainted(tab: BrowserTab) -> Bool {
  tab.is_visible("It isn't painted yet, so it gets no hexagons.")
}

test "a new province is painted under the pointer, and then gets its share" {
  set_time_limit(120s)
  tab = with_new_province()
  expect is_unpainted(tab) and tab.is_focused("Name") and column(tab, 4)[11] == "0"
  drag_on_map(tab, (750.0, 70.0), (880.0, 70.0))

  // The brush is 44 wide, and a cell of the painting is 6.
  outline = points_in(tab.attribute(css(".land[data-province='12']"), "d") else "")
  expect outline.all(point => 722.0 < point.x < 908.0 and 42.0 < point.y < 98.0)
  expect land_area(tab, 12).is_near(130.0 * 44.0 + 3.14 * 22.0 * 22.0, 500.0)

  // It has 100,000 of 6,100,000 people, which is 9.84 hexagons.
  tab.click("Traded")
  expect hexagons_of(tab, 12) == 10 and not is_unpainted(tab)
}

test "a whole stroke is undone at once" {
  tab = open_page()
  before = land_area(tab, 10)
  drag_on_map(tab, (500.0, 340.0), (700.0, 290.0))
  expect land_area(tab, 10) < before
  tab.click("Undo")
  expect land_area(tab, 10) == before and tab.is_disabled("Undo")
}

test "a stroke leaves no mark if it's dropped, or its province is undone" {
  set_time_limit(120s)
  tab = with_new_province()
  before = land_area(tab, 10)
  tab.point_at(map, 680.0, 290.0)
  tab.pointer_down()
  tab.point_at(map, 700.0, 320.0)
  expect tab.count(css(".wet")) == 1
  tab.press(each("escape", "ctrl+z"))
  tab.pointer_up()
  expect tab.count(css(".wet")) == 0 and land_area(tab, 10) == before
}

test "a second finger doesn't steer the stroke" {
  tab = with_new_province()
  tab.finger_down(map, 850.0, 70.0)
  tab.finger_down(map, 100.0, 70.0, finger: 2)
  tab.finger_move(map, 150.0, 70.0, finger: 2)
  tab.finger_up(finger: 2)
  tab.finger_up()
  expect land_area(tab, 12).is_near(3.14 * 22.0 * 22.0, 250.0)
}

test "a palm that the screen rejects doesn't take the stroke with it" {
  tab = with_new_province()
  tab.point_at(map, 750.0, 70.0)
  tab.pointer_down()
  tab.finger_down(map, 100.0, 70.0)
  tab.cancel_touch()
  tab.pointer_up()
  expect not is_unpainted(tab)
}

test "whatever another pointer does, and whenever, a stroke comes out the same" {
  set_time_limit(120s)
  tab = with_new_province()
  drag_on_map(tab, (750.0, 70.0), (880.0, 70.0))
  alone = land_area(tab, 12)
  for ending in ["lifted", "canceled", "left down"] {
    for is_early in [true, false] {
      tab.click("Undo")
      tab.point_at(map, 750.0, 70.0)
      tab.pointer_down()
      if not is_early { tab.point_at(map, 880.0, 70.0) }
      tab.finger_down(map, 100.0, 70.0)
      tab.finger_move(map, 150.0, 90.0)
      if ending == "lifted" { tab.finger_up() }
      if ending == "canceled" { tab.cancel_touch() }
      if is_early { tab.point_at(map, 880.0, 70.0) }
      tab.pointer_up()
      if ending == "left down" { tab.finger_up() }
      expect land_area(tab, 12) == alone
    }
  }
}

test "a finger's own stroke leaves no mark if its touch is canceled" {
  tab = with_new_province()
  tab.finger_down(map, 850.0, 70.0)
  tab.cancel_touch()
  expect is_unpainted(tab) and tab.count(css(".wet")) == 0
}

test "a province that's filled over loses its target" {
  tab = open_page()
  tab.click("Fill")
  drag_on_map(tab, (385.0, 305.0), (385.0, 305.0))

  // Without Barleyvale there are 5,244,000 people, so Crownhold is due 158.35.
  expect column(tab, 4)[..2] == ["158", "0"]
  expect tab.count(css(".label", text: "Barleyvale")) == 0
}

test "the sea can cut a province in two, and the page says what that means" {
  set_time_limit(120s)
  tab = open_page()
  caveat = "It's painted in pieces. Its hexagons gather on the roomiest one."
  tab.click("Reedmere")
  expect not tab.is_visible(caveat)
  tab.click("Sea")
  drag_on_map(tab, (520.0, 380.0), (520.0, 650.0))
  expect tab.texts(css(".remark")) == ["Its 2 pieces are due 22 and 20 hexagons."]

  // With a target of one, neither piece is due a whole hexagon.
  enter(tab, "Population", "10000")
  expect tab.is_visible(caveat)
}

test "the map can't be painted once it has begun to cool" {
  set_time_limit(120s)
  tab = open_page()
  tab.click(each("Swollen", "Traded", "Raised"))
  drag_on_map(tab, (500.0, 340.0), (700.0, 290.0))
  expect tab.is_disabled("Undo")
  tab.click("Paint the map")
  expect tab.value("Melt or cool") == "0" and tab.is_visible("Brush")
}

test "a map with no provinces, or no people, says why it can't cool" {
  set_time_limit(120s)
  tab = open_page()
  tab.click("Raised")
  for _ in 0..11 { tab.press_in(css(".editor button"), "enter") }
  expect tab.is_visible("It's all sea. Add a province to begin.")
  expect tab.is_disabled("Cool the map")
  drag_on_map(tab, (300.0, 300.0), (400.0, 300.0))

  tab.click("Add a province")
  enter(tab, "Population", "0")
  drag_on_map(tab, (300.0, 300.0), (400.0, 300.0))
  expect tab.is_visible("Nobody lives here. Give a province some people, and the map can cool.")
  enter(tab, "Population", "3")
  expect tab.is_visible("It has 100% of the people, on 100% of the painted land.")
  expect tab.value("Melt or cool") == "0"
  tab.click("Cool the map")
  expect hexagons_of(tab, 1) == 600
}

fn right_click_at(tab: BrowserTab, x: F64, y: F64) {
  tab.point_at(map, x, y)
  tab.right_click(map)
}

test "the right mouse button doesn't paint, pick or trade" {
  set_time_limit(120s)
  tab = open_page()
  painted = land_area(tab, 1)
  right_click_at(tab, 880.0, 70.0)
  expect land_area(tab, 1) == painted and tab.count(css(".wet")) == 0

  // This is one of Barleyvale's hexagons, on its border with Crownhold.
  tab.click("Traded")
  for tool in ["Look", "Trade"] {
    tab.click(tool)
    right_click_at(tab, 420.0, 305.0)
    expect tab.value("Name") == "Crownhold" and tab.is_disabled("Undo")
  }

  drag_on_map(tab, (420.0, 305.0), (420.0, 305.0))
  expect column(tab, 6)[0] == "+1"
}
