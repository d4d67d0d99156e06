import json
import test_tabs { css, open_tab }
import /site/src/helpers {
  add_far_eastern_marches, column, enter, messages, open_file, open_page, pick,
}
import /site/src/rules/samples { sample_world }

with test_tabs

test "a new world replaces the old one, and Undo brings that back" {
  tab = open_tab("/")
  pick(tab, "Blank sea")
  expect column(tab, 1) == ["Province 1"] and tab.is_disabled("Cool the map")
  pick(tab, "Random world")
  expect column(tab, 1).size > 4 and not tab.is_disabled("Cool the map")
  tab.click("Undo")
  tab.click("Undo")
  expect column(tab, 1)[0] == "Crownhold"
}

test "a world that's saved to a file opens as it was" {
  tab = open_tab("/")
  enter(tab, "Name", "Queenhold")
  shape = tab.attribute(css(".land[data-province='1']"), "d")
  pick(tab, "Save to a file")
  pick(tab, "Blank sea")
  open_file(tab, tab.downloads()[0].body)
  expect column(tab, 1)[0] == "Queenhold"
  expect tab.attribute(css(".land[data-province='1']"), "d") == shape
}

test "a world that has no provinces yet opens from its file" {
  tab = open_tab("/")
  pick(tab, "Blank sea")
  tab.click("Remove Province 1")
  enter(tab, "Height shows", "Dragons")
  pick(tab, "Save to a file")
  pick(tab, "Sample world")
  open_file(tab, tab.downloads()[0].body)
  expect tab.value("Height shows") == "Dragons"
}

test "a file that isn't a world is refused, and the world is kept" {
  tab = open_tab("/")
  open_file(tab, each("shopping", `{"eggs": 6}`))
  expect tab.is_visible("That file has no world in it that this page can open.")
  expect tab.is_disabled("Undo")
}

test "the picture has every hexagon, and names can't break it" {
  tab = open_page()
  enter(tab, "Name", "Salt & <Smoke>")
  tab.click("Raised")
  pick(tab, "Download the hexagons as SVG")
  picture = tab.downloads()[0].body.utf8_lossy()
  expect picture.split_text(`class="top"`).list().size == 601
  expect picture.contains(">Salt &amp; &lt;Smoke&gt;</tspan></text>")
}

test "a control character that was pasted into a name can't break the picture" {
  tab = open_page()
  tab.type("Name", "")
  tab.paste("Name", "Salt\u{b}Marsh")
  tab.click("Traded")
  pick(tab, "Download the hexagons as SVG")
  expect tab.downloads()[0].text().contains(">Salt Marsh</tspan>")
}

test "the picture has a difference at the map's edge, with room for it" {
  set_time_limit(120s)
  tab = open_page()
  add_far_eastern_marches(tab)
  tab.click("Traded")
  pick(tab, "Download the hexagons as SVG")
  picture = tab.downloads()[0].body.utf8_lossy()
  caption = picture.split_text("<text ").list()[12]
  expect caption.contains(">The Far Eastern Marches</tspan> +1</text>")
  [x, width] = ["x='", "textLength='"].map(start => {
    (caption.cut_text(start).1 else "").cut('\'').0.to_int() else panic("there's no {start}")
  }) else panic("there are two numbers")

  // The " +1" takes less than 30.
  expect x + (width + 30) / 2 < 960
}

test "the last 100 changes can be undone, and Ctrl+Shift+Z on the map redoes one" {
  set_time_limit(300s)
  tab = open_page()
  for people in 1..=101 { enter(tab, "Population", "{people}") }
  for _ in 0..100 { tab.click("Undo") }
  expect column(tab, 2)[0] == "1" and tab.is_disabled("Undo")
  tab.press_in("The map", "ctrl+shift+z")
  expect column(tab, 2)[0] == "2"
}

test "a file of 2,000,000 bytes opens, and one that's a byte longer is refused" {
  set_time_limit(120s)
  var world = sample_world()
  world.total = 200
  (tab, text) = (open_page(), json.encode(world))
  for (size, total) in [(2_000_001, "600"), (2_000_000, "200")] {
    open_file(tab, text.pad_end(size))
    expect tab.value("Hexagons in all") == total
    expect messages(tab) == ["That file has no world in it that this page can open."]
  }
}

test "the picture can only be downloaded once the trading is over" {
  set_time_limit(120s)
  tab = open_page()
  for (position, is_ready) in [(0, false), (200, false), (299, false), (300, true), (400, true)] {
    tab.type("Melt or cool", "{position}")
    tab.click("World")
    expect tab.is_enabled("Download the hexagons as SVG") == is_ready
    tab.press("escape")
  }
}
