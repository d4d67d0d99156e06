// Writes numbers and names for people to read.
import /site/src/rules/world { Province, World }

// With a plus or a true minus sign.
pub fn signed(number: Int) -> Text {
  if number > 0 { "+{number}" } else if number < 0 { "−{-number}" } else { "0" }
}

// Rounds to a whole number, unless that would lose most of a small one.
pub fn rounded(number: F64) -> Text {
  if number >= 100.0 { return number.round().to_int_clamped().with_commas() }
  number.round_to(if number >= 1.0 { 1 } else { 4 }).without_exponent()
}

pub fn percent(part: Int, whole: Int) -> Text {
  if part == 0 { "none" } else { "{rounded(100.0 * F64(part) / F64(whole))}%" }
}

pub fn name_of(province: Province) -> Text {
  if province.name.is_blank() { "Province {province.id}" } else { province.name.trim() }
}

pub fn figure_name(world: World) -> Text {
  if world.figure_name.is_blank() { "Height" } else { world.figure_name.trim() }
}

expect [3, 0, -12].map(it => signed(it)) == ["+3", "0", "−12"]
expect [8833.4, 12.34, 2.0, 0.0025].map(it => rounded(it)) == ["8,833", "12.3", "2", "0.0025"]
