// The key says what the map measures. It's in the top left corner, where labels make way for it.
import /site/src/rules/lifting { Lifting }
import ./labels { KeyRoom, line_height }
import ./lettering { longest_figure_name, name_width, shortened }
import ./words { people_per_hexagon }

pub const key_size = 15
pub const key_left = 10
const key_top = 6

// `y` is its middle. Like a name, it's stretched or squeezed to be just this wide.
pub data KeyLine { key y: Int, text: Text, width: Int }

pub fn area_note(lifting: Lifting) -> Text {
  note = "One hexagon is about {people_per_hexagon(lifting.people.sum(), lifting.hexagons)} people"
  if lifting.lifts_anyone() { "{note}, fewer in the smallest provinces" } else { note }
}

// A figure may have hundreds of decimals, and a file may have a name of any length.
pub fn height_note(figure_name: Str, tallest: F64) -> Text {
  name = shortened(figure_name, most: longest_figure_name)
  "{name}: the tallest column is {shortened(tallest.without_exponent())}"
}

pub fn key_lines(notes: [Text]) -> List<KeyLine> {
  List.filled_by(notes.size, i => KeyLine {
    y: key_top + line_height(key_size) * i + line_height(key_size) / 2,
    text: notes[i],
    width: name_width(notes[i], key_size),
  })
}

pub fn room_for(lines: [KeyLine]) -> KeyRoom {
  widest = lines.map(line => line.width).max() else return KeyRoom {}
  KeyRoom {
    width: Size(widest + 2 * key_left),
    height: Size(key_top + line_height(key_size) * lines.size),
  }
}
