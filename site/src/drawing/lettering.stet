// How much room a label takes. Fonts differ, so a name is stretched or squeezed a little, to be
// just as wide as this says.
import ./words { signed }

// A font's size, in the map's units.
pub type FontSize = Int where 0 < it <= large_size

pub const usual_size = 17

// The map is drawn at less than half size on a phone, where the names would be too small to read.
pub const large_size = 21

// The size of a name on any piece but the first.
pub fn smaller(size: FontSize) -> FontSize { FontSize(max(size - 4, 1)) }

// The names' fields take no more than this, but a file may have more.
pub const longest_name = 24
pub const longest_figure_name = 32

// A name as it's written on the map.
pub fn shortened(name: Str, most: Size = longest_name) -> Text {
  letters = name.words().list().join(" ").chars.list()
  var short = ""
  for letter in letters.first_items(most) { short.push_char(letter) }
  if letters.size > most { short + "…" } else { short }
}

pub fn name_width(name: Str, size: FontSize) -> Int {
  var hundredths = 0
  for letter in name.chars { hundredths += letter_width(letter) }
  (hundredths * size).ceil_div(100)
}

// A difference is never squeezed, so this is enough for the digits and signs of a wide font.
pub fn difference_width(difference: Int, size: FontSize) -> Int {
  if difference == 0 { return 0 }
  ((50 + 72 * signed(difference).char_count()) * size).ceil_div(100)
}

// In hundredths of the font's size, for a bold face with serifs.
fn letter_width(letter: Char) -> Int {
  match letter {
    '\u{300}'..='\u{36f}' => 0  // These accents go over the letter before them.
    ' ' | '.' | ',' | '\'' | 'i' | 'j' | 'l' => 29
    '-' | 'I' | 'f' | 'r' | 's' | 't' => 39
    'm' | 'w' => 80
    'M' | 'W' | '…' | '\u{2e80}'..='\u{10ffff}' => 100
    'A'..='Z' => 70
    else => 53
  }
}

expect shortened("Gull   Isle") == "Gull Isle"
expect shortened("é".repeat(24)) == "é".repeat(24)
expect shortened("é".repeat(25)) == "é".repeat(24) + "…"
