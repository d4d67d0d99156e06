// What the page says and does for provinces that are lifted to the least.
import random
import test_tabs { BrowserTab, css }
import ./helpers {
  column, enter, hexagons_of, is_within, messages, open_file, open_page, pick, standing, summary,
}
import ./rules/world { Least, People, Total }
import ./rules/worlds { gull_world, paint_box, set_people, stripes_world }

with test_tabs

fn lifted(tab: BrowserTab) -> List<Text> { summary(tab).filter(it => it.starts_with("Lifted")) }

fn set_sizes(tab: BrowserTab, total: Int, least: Int) {
  enter(tab, "Hexagons in all", "{total}")
  enter(tab, "Least per province", "{least}")
}

test "lifted provinces are named at every stage, and a hexagon's people go by the others" {
  set_time_limit(120s)
  tab = open_page(world: stripes_world([600_000, 280_000, 104_000, 16_000]))
  expect column(tab, 4) == ["30", "14", "5", "1"] and lifted(tab).is_empty()
  enter(tab, "Least per province", "5")
  for stage in ["Painted", "Swollen", "Cracked", "Raised", "Traded"] {
    tab.click(stage)
    expect column(tab, 4) == ["27", "13", "5", "5"]
    expect summary(tab)[..2] == [
      "The targets add up to 50. In the provinces that aren't lifted, a hexagon stands for about 22,000 of the 880,000 people.",
      "Lifted to 5: Cedar; Dale.",
    ]
  }

  expect [1, 2, 3, 4].map(id => hexagons_of(tab, id)) == [27, 13, 5, 5]
  expect column(tab, 6).all(it => it == "0")
  key = "One hexagon is about 22,000 people, fewer in the smallest provinces"
  expect tab.texts(css(".key")) == [key]
  pick(tab, "Download the hexagons as SVG")
  expect tab.downloads()[0].text().contains(">{key}<")
}

test "a tie among the provinces that aren't lifted goes to the lower id" {
  tab = open_page(world: stripes_world([330_000, 330_000, 330_000, 10_000]))
  enter(tab, "Least per province", "4")
  expect column(tab, 4) == ["16", "15", "15", "4"] and lifted(tab) == ["Lifted to 4: Dale."]
}

fn expect_four_lifted(tab: BrowserTab) {
  expect tab.value("Least per province") == "10"
  expect [0, 1, 6].map(row => column(tab, 4)[row]) == ["43", "24", "28"]
  expect summary(tab) == [
    "The targets add up to 200. In the provinces that aren't lifted, a hexagon stands for about 31,969 of the 5,115,000 people.",
    "Lifted to 10: The Horns; Gull Isle; Frostmark; Glass Desert.",
  ]
}

test "the least outlasts a reload and a file" {
  set_time_limit(120s)
  tab = open_page()
  set_sizes(tab, 200, 10)
  expect_four_lifted(tab)
  tab.reload()
  expect_four_lifted(tab)
  pick(tab, "Save to a file")
  pick(tab, "Blank sea")
  expect tab.value("Least per province") == "0"
  open_file(tab, tab.downloads()[0].body)
  expect_four_lifted(tab)
}

test "a painted province with no people is lifted, and an unpainted one isn't" {
  set_time_limit(120s)
  tab = open_page()
  tab.click("Gull Isle")
  enter(tab, "Population", "0")
  enter(tab, "Least per province", "3")
  expect tab.texts(css(".remark"))[0].starts_with("It has none of the people")
  tab.click("Add a province")
  tab.click("Traded")
  expect standing(tab, 7) == ["3", "3", "0"] and tab.texts(css(".label"))[7] == "Gull Isle"
  expect column(tab, 4)[0] == "141" and standing(tab, 11) == ["0", "0", "0"]
  expect lifted(tab) == ["Lifted to 3: Gull Isle."]
}

test "a lifted province keeps the pieces that its new target allows" {
  set_time_limit(120s)
  tab = open_page(world: gull_world())
  tab.click("Gull Isle")
  set_sizes(tab, 200, 0)
  expect tab.is_visible("Its 2 pieces are due 3 and 2 hexagons.")
  enter(tab, "Least per province", "10")
  tab.click("Traded")
  expect tab.is_visible("Its 3 pieces are due 5, 3 and 2 hexagons.") and hexagons_of(tab, 8) == 10
  expect summary(tab).last() == "Left out: 1 piece of Gull Isle."
}

test "lifted provinces are named in order of id, whatever the order of the rows" {
  var world = stripes_world([1, 1000, 1000, 1])
  world.remove_province(1)
  _ = world.add_province("Yew")
  paint_box(edit world, 1, (160, 180), (320, 480))
  set_people(edit world, 1, 2)
  world.least = 2
  expect lifted(open_page(world: world)) == ["Lifted to 2: Yew; Dale."]
}

test "a map that nobody lives on has no targets, and nobody is lifted" {
  tab = open_page(world: stripes_world([0, 0, 0, 0]))
  enter(tab, "Least per province", "5")
  expect column(tab, 4).all(it => it == "0") and summary(tab).is_empty()
  expect tab.is_disabled("Cool the map")
}

test "a least that the total has no room for is lowered, and that's said until there is" {
  set_time_limit(120s)
  tab = open_page()
  set_sizes(tab, 50, 10)
  tab.click("Traded")
  expect column(tab, 5) == ["8", "5", "4", "4", "4", "4", "5", "4", "4", "4", "4"]
  expect tab.value("Least per province") == "10" and messages(tab).is_empty()
  expect summary(tab)[..4] == [
    "The targets add up to 50. In the provinces that aren't lifted, a hexagon stands for about 169,000 of the 3,042,000 people.",
    "There are too few hexagons for every province to have 10, so the least is 4.",
    "Lifted to 4: Reedmere; The Horns; Clover Downs; Saffron Coast; Gull Isle; Frostmark; Glass Desert; Elderwood.",
    "The map has 50 hexagons, and every province is on target.",
  ]

  enter(tab, "Hexagons in all", "110")
  expect column(tab, 5).all(it => it == "10") and summary(tab)[1].starts_with("Lifted to 10: Barl")
}

fn numbers_in(text: Str) -> List<F64> {
  text.replace(",", "").replace(". ", " ").words().list().filter_map(word => word.to_float())
}

test "whoever is lifted, the summary's numbers multiply out, and the key owns up to the rest" {
  set_time_limit(120s)
  var rng = random.new(each(0..12))
  var world =
    stripes_world(List.filled_by(4, _ => People(10.pow(4 + rng.below(3)) * (1 + rng.below(9)))))
  (world.total, world.least) = (Total(50 + rng.below(100)), Least(rng.below(11)))
  tab = open_page(world: world)
  tab.click("Cracked")
  (sentence, key) = (summary(tab)[0], tab.texts(css(".key"))[0])
  [total, each_hexagon, people] = numbers_in(sentence) else panic("there should be three numbers")
  expect total == F64(world.total) and numbers_in(key) == [each_hexagon]

  // The sentence is about every province, unless it says otherwise.
  var hexagons = 0.0, counted = 0.0
  for i, name in column(tab, 1) {
    if sentence.contains("aren't lifted") and lifted(tab).any(it => it.contains(name)) { continue }
    hexagons += numbers_in(column(tab, 4)[i])[0]
    counted += numbers_in(column(tab, 2)[i])[0]
  }

  expect counted == people and (people / hexagons).is_near(each_hexagon, 0.51)
  expect key.ends_with(" people") == lifted(tab).is_empty()
  expect sentence.contains(", so a hexagon") == lifted(tab).is_empty()
}

test "the key can be read when provinces are lifted, and on a phone it doesn't move the slider" {
  set_time_limit(120s)
  (tab, width) = (open_page(), each(320, 390, 600, 1400))
  tab.resize(width, 900)
  set_sizes(tab, 200, 10)
  gap = tab.bounding_box(css(".caption")).y - tab.bounding_box(css(".map")).y
  tab.click("Raised")
  (map, caption) = (tab.bounding_box(css(".map")), tab.bounding_box(css(".caption")))
  expect tab.texts(css(".key"))[0]
    == "One hexagon is about 31,969 people, fewer in the smallest provinces"
  expect not tab.overflows_horizontally(css("html")) and (caption.y - map.y).is_near(gap, 0.1)
  for line in tab.bounding_boxes(css(".key")) {
    expect is_within(line, tab.bounding_box(css(if width < 576 { ".key-below" } else { ".map" })))
    expect not tab.bounding_boxes(css(".label")).any(label => label.overlaps(line))
  }
}

test "a least of 1 puts a province that's due no hexagons on target" {
  set_time_limit(120s)
  (tab, remark) = (open_page(), "It has too few people to be due a hexagon, but it will keep one.")
  for name in ["Raised", "Gull Isle"] { tab.click(name) }
  enter(tab, "Population", "1000")
  expect tab.is_visible(remark) and standing(tab, 7) == ["0", "1", "+1"]
  enter(tab, "Least per province", "1")
  expect not tab.is_visible(remark) and standing(tab, 7) == ["1", "1", "0"]
  expect lifted(tab) == ["Lifted to 1: Gull Isle."]
}
