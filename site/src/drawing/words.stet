// Writes numbers and names for people to read.
import /site/src/rules/board { Refusal }
import /site/src/rules/world { Province, World }

// With a plus or a true minus sign.
pub fn signed(number: Int) -> Text {
  if number > 0 { "+{number}" } else if number < 0 { "−{-number}" } else { "0" }
}

// Rounds to a whole number, unless that would lose most of a small one.
pub fn rounded(number: F64) -> Text {
  if number >= 100.0 { return number.round().to_int_clamped().with_commas() }
  number.round_to(if number >= 1.0 { 1 } else { 4 }).without_exponent()
}

pub fn percent(part: Int, whole: Int) -> Text {
  if part == 0 { "none" } else { "{rounded(100.0 * F64(part) / F64(whole))}%" }
}

pub fn name_of(province: Province) -> Text {
  if province.name.is_blank() { "Province {province.id}" } else { province.name.trim() }
}

pub fn figure_name(world: World) -> Text {
  if world.figure_name.is_blank() { "Height" } else { world.figure_name.trim() }
}

pub fn explain(refusal: Refusal, giver: Str, taker: Str) -> Text {
  match refusal {
    :would_split => "Refused: that would break {giver} into pieces."
    :last_hexagon => "Refused: that's the last hexagon that {giver} has."
    :not_on_border => "Refused: that hexagon doesn't touch {taker}."
    :owned_already => "That hexagon belongs to {taker} already."
    :off_the_map => "That's off the edge of the map."
  }
}

expect [3, 0, -12].map(it => signed(it)) == ["+3", "0", "−12"]
expect [8833.4, 12.34, 2.0, 0.0025].map(it => rounded(it)) == ["8,833", "12.3", "2", "0.0025"]

expect Refusal.all.map(refusal => explain(refusal, "Ash", "Oak")) == [
  "That's off the edge of the map.",
  "That hexagon belongs to Oak already.",
  "Refused: that hexagon doesn't touch Oak.",
  "Refused: that's the last hexagon that Ash has.",
  "Refused: that would break Ash into pieces.",
]
