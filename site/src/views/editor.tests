import json
import random
import test_tabs { BrowserTab, css, open_blank_tab, open_tab }
import /site/src/helpers {
  column, drag_on_map, enter, hexagons_of, is_within, open_page, pick, summary,
}
import /site/src/rules/worlds { chain_world }
import /site/src/rules/world { World }

with test_tabs

test "a new population changes the targets, and the hexagons follow" {
  tab = open_page()
  tab.click("Traded")
  tab.click("Glass Desert")

  // That makes twelve million, so a hexagon is 20,000 people, and the desert is due 310.7.
  enter(tab, "Population", "6,214,000")
  expect column(tab, 2)[9] == "6,214,000" and column(tab, 4)[9] == "311"
  expect hexagons_of(tab, 10) == 311 and hexagons_of(tab, 1) == 69
}

test "a province with nobody in it keeps one hexagon, and says that it's one over" {
  tab = open_page()
  tab.click("Gull Isle")
  enter(tab, "Population", "0")
  tab.click("Traded")
  expect [4, 5, 6].map(number => column(tab, number)[7]) == ["0", "1", "+1"]
  expect summary(tab)[1] == "The map has 601 hexagons, and 1 province is off target."
  expect tab.texts(css(".label"))[7] == "Gull Isle +1"
}

test "the targets add up to whichever total is chosen" {
  set_time_limit(120s)
  total = each(50, 537, 1500)
  tab = open_page()
  tab.click("Traded")
  enter(tab, "Hexagons in all", "{total}")
  expect column(tab, 4).sum(it => it.to_int() else panic("a target isn't a number")) == total
  expect tab.count(css(".column")) == total
}

test "an entry that's out of range, or isn't a number, changes nothing" {
  tab = open_tab("/")
  for text in ["-5", "many", "", "1.5", "999999999999999999999"] { enter(tab, "Population", text) }
  for text in ["-1", "NaN", "1e400"] { enter(tab, "Harvest per person", text) }
  for text in ["49", "1501"] { enter(tab, "Hexagons in all", text) }
  expect tab.is_disabled("Undo")
}

const total_range = "Choose from 50 to 1,500 hexagons."
const least_range = "Choose from 0 to 10 hexagons."
const people_range = "Enter a whole number from 0 to 100 billion."
const figure_range = "Enter a number from 0 to a billion."

const bad_entries: List<(Text, Text, Text)> = [
  ("Hexagons in all", "2000", total_range),
  ("Hexagons in all", "1501", total_range),
  ("Hexagons in all", "49", total_range),
  ("Hexagons in all", "lots", total_range),
  ("Hexagons in all", "600.5", total_range),
  ("Least per province", "11", least_range),
  ("Least per province", "-1", least_range),
  ("Least per province", "2.5", least_range),
  ("Least per province", "few", least_range),
  ("Least per province", "", least_range),
  ("Population", "-1", people_range),
  ("Population", "100,000,000,001", people_range),
  ("Population", "2 million", people_range),
  ("Population", "1.5", people_range),
  ("Population", "", people_range),
  ("Harvest per person", "-0.1", figure_range),
  ("Harvest per person", "1000000001", figure_range),
  ("Harvest per person", "many", figure_range),
  ("Harvest per person", "abc", figure_range),
  ("Harvest per person", "1,5", figure_range),
  ("Harvest per person", "0,125", figure_range),
  ("Harvest per person", "1234,567", figure_range),
]

test "a bad entry is told what would do, whether it's entered or left" {
  set_time_limit(120s)
  (tab, key) = (open_tab("/"), each("enter", "tab"))
  for (field, text, sentence) in bad_entries {
    before = tab.value(field)
    tab.type(field, text)
    tab.press(key)
    expect tab.texts(css(".field-error")) == [sentence] and tab.is_disabled("Undo")
    expect tab.value(field) == text and not tab.screen().contains("This isn't valid.")
    expect tab.is_focused(field) == (key == "enter")
    enter(tab, field, before)
    expect tab.count(css(".field-error")) == 0
  }
}

const odd_entries: List<Text> = [
  "", "60", " ", "-", ".", "NaN", " 70 ", "Infinity", "1e400", "1e2", "0x40", "1,000", "1,5", "6 0",
  "60%", "٨٠", "9".repeat(30), " 7 ", "+9", "+90",
]

test "whatever is typed for a number is saved, or else gets the range and changes nothing" {
  set_time_limit(120s)
  tab = open_tab("/")
  for (field, range) in [
    ("Population", people_range),
    ("Harvest per person", figure_range),
    ("Hexagons in all", total_range),
    ("Least per province", least_range),
  ] {
    for text in odd_entries {
      before = tab.stored(:local, "world")
      enter(tab, field, text)
      is_saved = tab.stored(:local, "world") != before
      expect tab.texts(css(".field-error")).join("|") == if is_saved { "" } else { range }
      expect tab.value(field) == if is_saved { saved_entry(tab, field) } else { text }
    }
  }
}

test "a height may have commas between its thousands" {
  tab = open_tab("/")
  for (text, height) in [
    ("25,000", "25000"), ("1,500", "1500"), ("1,500.5", "1500.5"), ("1.500", "1.5"),
  ] {
    enter(tab, "Harvest per person", text)
    expect column(tab, 3)[0] == height and tab.count(css(".field-error")) == 0
  }
}

test "any number that the page would write with commas is taken, however the field is left" {
  set_time_limit(120s)
  (tab, way, digits) = (open_tab("/"), each(Leaving.all), each(1..=9))
  var rng = random.new(10 * Int(way) + digits)
  number = 10.pow(digits - 1) + rng.below(9 * 10.pow(digits - 1))
  for field in ["Population", "Harvest per person"] {
    // The second time, it's the number that the field has already.
    for _ in 0..2 {
      tab.type(field, number.with_commas())
      leave(tab, way)
      expect saved_entry(tab, field) == "{number}" and tab.count(css(".field-error")) == 0
    }
  }
}

type Leaving = enter | tab | click | reload

fn leave(tab: BrowserTab, way: Leaving) {
  match way {
    :enter | :tab => tab.press(way.name)
    :click => tab.click("Crownhold")
    :reload => tab.reload()
  }
}

test "a height that has been typed past its comma goes by all of its text" {
  tab = open_tab("/")
  for (key, height, is_refused) in [
    ("1", "1.8", true), ("backspace", "1.8", true), (".", "25000", false),
  ] {
    tab.type("Harvest per person", "25,000")
    for pressed in [key, "enter"] { tab.press(pressed) }
    expect column(tab, 3)[0] == height and (tab.count(css(".field-error")) == 1) == is_refused
  }

  tab.click("Undo")
  expect tab.value("Harvest per person") == "1.8" and tab.is_disabled("Undo")
}

// South African English has a decimal comma.
test "a comma in a height is read by the browser's language" {
  set_time_limit(120s)
  (language, height) = each(("en-GB", "25000"), ("en-ZA", "25"), ("de", "1.8"), ("ja", "1.8"))
  tab = open_blank_tab()
  tab.set_language(language)
  tab.visit("/")
  enter(tab, "Harvest per person", "25,000")
  expect column(tab, 3)[0] == height
}

test "the ends of each range are accepted, as one step each" {
  tab = open_tab("/")
  enter(tab, "Population", "100,000,000,000")
  enter(tab, "Harvest per person", "1000000000")
  expect column(tab, 2)[0] == "100,000,000,000" and column(tab, 3)[0] == "1000000000"
  enter(tab, "Harvest per person", "0")
  expect column(tab, 3)[0] == "0"
  for _ in 0..3 { tab.click("Undo") }
  expect tab.is_disabled("Undo")
  expect tab.value("Population") == "1384000" and tab.value("Harvest per person") == "1.8"
}

test "a field follows Undo, even after a bad entry has been typed back to what it was" {
  set_time_limit(120s)
  (tab, key) = (open_tab("/"), each("enter", "tab"))
  texts: List<Text> = match each(0..3) {
    0 => ["70"]
    1 => ["70", "70"]
    else => ["70", "-1", "70"]
  }

  for (field, first) in [
    ("Population", "1384000"), ("Harvest per person", "1.8"), ("Hexagons in all", "600"),
  ] {
    for text in texts {
      tab.type(field, text)
      tab.press(key)
    }

    tab.click("Undo")
    expect tab.value(field) == first and tab.is_disabled("Undo")
  }
}

test "the least is 0 in the sample and in a new world, and follows Undo and Redo" {
  tab = open_tab("/")
  expect tab.value("Least per province") == "0"
  for text in ["10", "11", "10", "0", "4"] { enter(tab, "Least per province", text) }
  for earlier in ["0", "10", "0"] {
    tab.click("Undo")
    expect tab.value("Least per province") == earlier
  }

  expect tab.is_disabled("Undo")
  tab.click("Redo")
  expect tab.value("Least per province") == "10"
  pick(tab, each("Blank sea", "Random world"))
  tab.click("Replace it")
  expect tab.value("Least per province") == "0"
}

test "a bad entry doesn't stay to stand for another world's number" {
  tab = open_tab("/")
  enter(tab, "Population", "-1")
  pick(tab, "Blank sea")
  expect tab.value("Population") == "100000" and tab.count(css(".field-error")) == 0
}

test "after Undo, Redo or a new world, each field shows the world's own number" {
  set_time_limit(120s)
  (tab, step) = (open_tab("/"), each("Undo", "Redo", "Random world"))
  pick(tab, "Blank sea")
  if step == "Redo" { tab.click("Undo") }
  numbers = ["Population", "Harvest per person", "Hexagons in all", "Least per province"]
  for field in numbers { enter(tab, field, "-1") }
  if step == "Random world" { pick(tab, step) } else { tab.click(step) }
  expect tab.count(css(".field-error")) == 0
  for field in numbers { expect tab.value(field) == saved_entry(tab, field) }
}

test "a bad entry's sentence can be seen, moves nothing, and goes once it no longer applies" {
  set_time_limit(120s)
  tab = open_page()
  tab.resize(1400, 900)
  ledger = tab.bounding_box(css(".ledger"))
  enter(tab, "Hexagons in all", "2000")
  enter(tab, "Population", "-1")
  enter(tab, "Harvest per person", "-1")
  expect tab.texts(css(".field-error")) == [people_range, figure_range, total_range]
  for sentence in tab.bounding_boxes(css(".field-error")) {
    expect is_within(sentence, tab.bounding_box(css(".panel")))
    expect tab.bounding_boxes(css(".panel :is(input, .field-error)"))
        .count(it => it.overlaps(sentence))
      == 1
  }

  expect tab.bounding_box(css(".ledger")) == ledger
  tab.click("Barleyvale")
  tab.type("More or fewer hexagons", "300")
  expect tab.count(css(".field-error")) == 0
  expect tab.value("Population") == "756000" and tab.value("Hexagons in all") == "300"
  for field in ["Population", "Hexagons in all"] { tab.press_in(field, "tab") }
  expect tab.count(css(".field-error")) == 0
}

test "the total's sentence and the least's are each just below their own field" {
  set_time_limit(120s)
  tab = open_page()
  tab.resize(each(1400, 320), 900)
  for field in ["Hexagons in all", "Least per province"] { enter(tab, field, "11") }
  expect tab.texts(css(".field-error")) == [total_range, least_range]
  for i, sentence in tab.bounding_boxes(css(".field-error")) {
    field = tab.bounding_boxes(css("#hexagons, #least"))[i]
    expect (sentence.y - field.y - field.height).abs() < 1.0
    expect sentence.x < field.x + field.width / 2.0 < sentence.x + sentence.width
    expect is_within(sentence, tab.bounding_box(css(".panel")))
    expect not tab.bounding_boxes(css(".settings label")).any(it => it.overlaps(sentence))
  }
}

test "an entry that's left half done goes to the province that it was typed for" {
  tab = open_tab("/")
  tab.type("Population", "5")
  tab.click("Barleyvale")
  expect column(tab, 2)[..2] == ["5", "756,000"] and tab.value("Population") == "756000"
}

test "no remark moves the table, in a window of any width" {
  set_time_limit(120s)
  tab = open_page()
  enter(tab, "Population", "5")
  tab.click("Reedmere")
  drag_on_map(tab, (880.0, 70.0), (880.0, 70.0))
  tab.click("Add a province")
  for width in [1400, 990, 580, 570, 320] {
    tab.resize(width, 900)
    var remarks = Set<Text>(), heights = List<F64>()
    for name in ["Crownhold", "Barleyvale", "Reedmere", "Province 12"] {
      tab.click(name)
      remarks.add(tab.texts(css(".remark"))[0])
      heights.push(tab.bounding_box(css(".editor")).height)
    }

    expect remarks.size == 4 and heights.min() == heights.max()
  }
}

test "the remark of a province that has eight large pieces doesn't move the table" {
  var world = chain_world()
  world.total = 1500
  _ = world.add_province("Unpainted")
  tab = open_page(world: world)
  tab.resize(each(1400, 320), 900)
  expect tab.is_visible("Its 8 pieces are due 188, 188, 188, 188, 187, 187, 187 and 187 hexagons.")
  height = tab.bounding_box(css(".editor")).height
  tab.click("Unpainted")
  expect tab.bounding_box(css(".editor")).height == height
}

test "a population that's being typed is kept when a finger picks another province" {
  tab = open_page()
  tab.click("Traded")
  tab.type("Population", "5")

  // This is in Barleyvale, until Crownhold shrinks.
  tab.finger_down(css(".map"), 370.0, 190.0)
  tab.finger_up()
  expect column(tab, 2)[..2] == ["5", "756,000"]
}

test "a name that's being typed is kept when the page is reloaded" {
  tab = open_tab("/")
  tab.type("Name", "Queenhold")
  tab.reload()
  expect column(tab, 1)[0] == "Queenhold"
}

const text_fields = [
  "Name", "Population", "Harvest per person", "Hexagons in all", "Height shows",
  "Least per province",
]

// Something that the field accepts.
fn entry_for(field: Str, digit: Str) -> Text {
  digit.repeat(if field == "Least per province" { 1 } else { 2 })
}

test "what's typed in any field is kept, however the person goes on" {
  set_time_limit(120s)
  (tab, way) = (open_page(), each("finger", "reload", "switch apps", "close"))
  expect tab.count(css(".panel input:not([type])")) == text_fields.size
  for field in text_fields {
    here = if way == "close" { open_page() } else { tab }
    here.click(css(".ledger tbody tr:first-child .row-link"))
    if way == "finger" { here.click("Traded") }
    here.type(field, entry_for(field, "7"))
    match way {
      "finger" => {
        here.finger_down(css(".map"), 240.0, 300.0)
        here.finger_up()
      }
      "reload" => here.reload()
      "switch apps" => here.hide()
      else => here.close()
    }

    expect saved_entry(tab, field) == entry_for(field, "7")
    if way == "switch apps" { here.show() }
  }
}

test "a field that was only left open doesn't write over another tab's entry" {
  set_time_limit(120s)
  (tab, other, has_typed) = (open_tab("/"), open_tab("/"), each(false, true))
  for field in text_fields {
    if has_typed { tab.type(field, entry_for(field, "6")) } else { tab.focus(field) }
    tab.hide()
    enter(other, field, entry_for(field, "7"))
    tab.show()
    tab.hide()
    tab.show()
    tab.press("shift+tab")
    expect saved_entry(tab, field) == entry_for(field, "7")
  }
}

fn saved_entry(tab: BrowserTab, field: Str) -> Text {
  world = json.try_decode<World>(tab.stored(:local, "world") else "") else return "nothing"
  match field {
    "Name" => world.provinces[0].name
    "Population" => "{world.provinces[0].people}"
    "Harvest per person" => world.provinces[0].figure.without_exponent()
    "Hexagons in all" => "{world.total}"
    "Least per province" => "{world.least}"
    else => world.figure_name
  }
}

test "names are shown on the map, and a blank one has a stand-in" {
  tab = open_tab("/")
  enter(tab, "Name", "Queenhold")
  expect tab.texts(css(".label"))[0] == "Queenhold"
  enter(tab, "Name", " ")
  expect tab.texts(css(".label"))[0] == "Province 1"
}

test "a color, a figure and the figure's name can be changed" {
  tab = open_tab("/")
  tab.type("Color", "#102030")
  enter(tab, "Height shows", "Dragons")
  enter(tab, "Dragons", "12.25")
  expect column(tab, 3)[0] == "12.25"
  expect tab.attribute(css(".land[data-province='1']"), "fill") == "#102030ff"
}

test "a removal can be undone and redone, and lasts through a reload" {
  tab = open_tab("/")
  tab.click("Remove Crownhold")
  expect column(tab, 1).size == 10 and tab.value("Name") == "Barleyvale"
  tab.press("ctrl+z")
  expect column(tab, 4)[0] == "138"
  tab.click("Redo")
  tab.reload()
  expect column(tab, 1)[0] == "Barleyvale" and tab.count(css(".land")) == 10
}

test "a change in another tab shows here, and Undo can't erase it" {
  (tab, other) = (open_tab("/"), open_tab("/"))
  enter(tab, "Population", "5")
  enter(other, "Name", "Queenhold")
  expect column(tab, 1)[0] == "Queenhold" and column(other, 2)[0] == "5"
  expect tab.is_disabled("Undo")
}

test "the page still works when there's no room to save" {
  tab = open_tab("/")
  tab.set_storage_full(true)
  enter(tab, "Population", "5")
  expect column(tab, 2)[0] == "5"
}

test "a full world takes no more provinces, and a removed one's id is used again" {
  set_time_limit(120s)
  tab = open_page()
  for _ in 0..13 { tab.click("Add a province") }
  expect tab.is_disabled("A world has room for 24 provinces")
  for name in ["Reedmere", "Remove Reedmere", "Add a province"] { tab.click(name) }
  expect tab.texts(css(".ledger tbody tr:last-child > *"))[..4]
    == ["Province 3", "100,000", "1", "0"]
}

test "a figure that has no name is called Height, at its field and in the key" {
  tab = open_page()
  enter(tab, "Height shows", "")
  expect tab.name_of(css("#figure")) == "Height"
  tab.click("Raised")
  expect tab.texts(css(".key"))[1] == "Height: the tallest column is 9.5"
}
