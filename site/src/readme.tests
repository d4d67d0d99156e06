// The example in README.md runs as it's shown there.
import test_tabs { css, open_tab, wait }
import ./helpers { column, column_height, drag_on_map, enter, pick, summary }

with test_tabs

test "README.md's example goes from a blank sea to an SVG, however long its strokes are" {
  set_time_limit(120s)
  (start, border, end) = each((400.0, 500.0, 850.0), (460.0, 490.0, 700.0))
  tab = open_tab("/")
  tab.set_frame_rate(4)
  pick(tab, "Blank sea")

  enter(tab, "Name", "City")
  enter(tab, "Population", "300000")
  drag_on_map(tab, (start, 330.0), (border, 330.0))

  tab.click("Add a province")
  enter(tab, "Name", "Farms")
  enter(tab, "Harvest per person", "4")
  drag_on_map(tab, (border + 20.0, 330.0), (end, 330.0))

  enter(tab, "Hexagons in all", "200")
  expect column(tab, 1) == ["City", "Farms"] and column(tab, 4) == ["150", "50"]
  expect summary(tab)
    == ["The targets add up to 200, so a hexagon stands for about 2,000 of the 400,000 people."]

  tab.click("Cool the map")
  wait(25s)
  expect tab.texts(css(".stops [aria-current=step]")) == ["Raised"]
  expect summary(tab)[1] == "The map has 200 hexagons, and every province is on target."
  expect (column_height(tab, 2) / column_height(tab, 1)).is_near(4.0, 0.02)

  pick(tab, "Download the hexagons as SVG")
  [file] = tab.downloads() else panic("there should be one download")
  expect file.name == "hexagons.svg" and file.text().split_text(`class="top"`).list().size == 201
  for words in ["City", "Farms", "One hexagon is about 2,000 people"] {
    expect file.text().contains(">{words}<")
  }
}
