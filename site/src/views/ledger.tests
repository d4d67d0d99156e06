import test_tabs { css }
import /site/src/helpers { column, hexagons_of, open_page, summary }

with test_tabs

const first_targets: List<Text> = [
  "138", "76", "42", "25", "57", "65", "90", "14", "29", "21", "43",
]

test "before the map cracks, there are targets but no counts" {
  tab = open_page()
  expect tab.texts(css(".ledger tbody tr:first-child > *"))
    == ["Crownhold", "1,384,000", "1.8", "138", "–", "–"]
  expect column(tab, 4) == first_targets
  expect summary(tab)
    == ["The targets add up to 600, so a hexagon stands for about 10,000 of the 6,000,000 people."]
}

test "at any point in the trading, the table and the labels agree with the hexagons drawn" {
  set_time_limit(120s)
  tab = open_page()
  tab.type("Melt or cool", each("200", "235", "270"))
  (names, counts, differences) = (column(tab, 1), column(tab, 5), column(tab, 6))
  labels = tab.texts(css(".label"))
  var off_target = 0
  for i, target in first_targets {
    drawn = hexagons_of(tab, i + 1)
    gap = drawn - (target.to_int() else panic("a target isn't a number"))
    written = if gap > 0 { "+{gap}" } else { "{gap}".replace("-", "−") }
    expect counts[i] == "{drawn}" and differences[i] == written
    expect labels[i] == if gap == 0 { names[i] } else { "{names[i]} {written}" }
    if gap != 0 { off_target += 1 }
  }

  expect summary(tab)[1]
    == "The map has {tab.count(css(".column"))} hexagons, and {off_target} provinces are off target."
}

test "once the trades are over, the first world is on target and has kept its borders" {
  tab = open_page()
  tab.click("Traded")
  expect column(tab, 5) == first_targets and column(tab, 6).all(it => it == "0")
  expect summary(tab)[1..]
    == ["The map has 600 hexagons, and every province is on target.", "Borders kept: 18 of 18."]
}

test "the table sorts by people" {
  tab = open_page()
  tab.click("People")
  expect column(tab, 1)[..3] == ["Gull Isle", "Glass Desert", "The Horns"]
}
