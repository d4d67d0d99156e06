// Writes numbers and names for people to read.
import unicode
import /site/src/rules/board { Refusal }
import /site/src/rules/lifting { Lifting }
import /site/src/rules/world { Province, World }

// With a plus or a true minus sign.
pub fn signed(number: Int) -> Text {
  if number > 0 { "+{number}" } else if number < 0 { "−{-number}" } else { "0" }
}

// Rounds to a whole number, unless that would lose most of a small one.
pub fn rounded(number: F64) -> Text {
  if number >= 100.0 { return number.round().to_int_clamped().with_commas() }
  number.round_to(if number >= 1.0 { 1 } else { 4 }).without_exponent()
}

pub fn people_per_hexagon(people: Int, hexagons: Int) -> Text {
  rounded(F64(people) / F64(hexagons))
}

pub fn percent(part: Int, whole: Int) -> Text {
  if part == 0 { "none" } else { "{rounded(100.0 * F64(part) / F64(whole))}%" }
}

pub fn name_of(province: Province) -> Text { tidied(province.name) else "Province {province.id}" }
pub fn figure_name(world: World) -> Text { tidied(world.figure_name) else "Height" }

// It's none if the name is blank. Pasted text may have characters that an SVG file can't hold.
fn tidied(name: Str) -> Text? {
  var plain = ""
  for letter in name.chars {
    plain.push_char(if letter < ' ' or letter is '\u{fffe}' | '\u{ffff}' { ' ' } else { letter })
  }

  trimmed = unicode.trim(plain)
  if trimmed.is_empty() { none } else { Text(trimmed) }
}

pub fn explain(refusal: Refusal, giver: Str, taker: Str) -> Text {
  match refusal {
    :would_split => "Refused: that would break {giver} into pieces."
    :last_hexagon => "Refused: that's the last hexagon that {giver} has."
    :last_of_piece => "Refused: that's the last hexagon of this piece of {giver}."
    :would_join => "Refused: that would join two pieces of {taker}."
    :not_on_border => "Refused: that hexagon doesn't touch {taker}."
    :owned_already => "That hexagon belongs to {taker} already."
    :off_the_map => "That's off the edge of the map."
  }
}

// This is for a province that keeps several pieces.
pub fn explain_dues(dues: [Size]) -> Text {
  (earlier, last) = (dues[..dues.size - 1].map(due => "{due}").join(", "), dues[dues.size - 1])
  "Its {dues.size} pieces are due {earlier} and {last} hexagons."
}

// `left_out` has a count for each province, by its id. It's none if every piece stays.
pub fn list_losses(provinces: [Province], left_out: [Int]) -> Text? {
  losses = provinces
    .filter(province => left_out[province.id] > 0)
    .sorted_by(province => province.id)
    .map(province => "{left_out[province.id].with_noun("piece", "pieces")} of {name_of(province)}")
  if losses.is_empty() { none } else { "Left out: {losses.join("; ")}." }
}

// It's none if nobody is lifted.
pub fn list_lifted(provinces: [Province], lifting: Lifting) -> Text? {
  names = provinces
    .filter(province => lifting.is_lifted[province.id])
    .sorted_by(province => province.id)
    .map(province => name_of(province))
  if names.is_empty() { none } else { "Lifted to {lifting.least}: {names.join("; ")}." }
}

pub fn explain_lowered_least(wanted: Int, used: Int) -> Text {
  "There are too few hexagons for every province to have {wanted}, so the least is {used}."
}

pub fn explain_drop(trades: Size) -> Text {
  (were, them) = if trades == 1 { ("trade was", "it") } else { ("trades were", "them") }
  "The board has changed, so your {trades} {were} dropped. Undo brings {them} back."
}

pub fn explain_outdated(trades: Size) -> Text {
  "Islands now keep their own hexagons, so your {trades.with_noun("trade was", "trades were")} dropped."
}

expect [3, 0, -12].map(it => signed(it)) == ["+3", "0", "−12"]
expect [8833.4, 12.34, 2.0, 0.0025].map(it => rounded(it)) == ["8,833", "12.3", "2", "0.0025"]

expect Refusal.all.map(refusal => explain(refusal, "Ash", "Oak")) == [
  "That's off the edge of the map.",
  "That hexagon belongs to Oak already.",
  "Refused: that hexagon doesn't touch Oak.",
  "Refused: that's the last hexagon that Ash has.",
  "Refused: that's the last hexagon of this piece of Ash.",
  "Refused: that would break Ash into pieces.",
  "Refused: that would join two pieces of Oak.",
]
