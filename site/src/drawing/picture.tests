import unicode
import /site/src/rules/point { Point }
import /site/src/rules/world { World }
import ./key { height_note, key_lines }
import ./words { figure_name, name_of }

// The characters that XML 1.0 allows.
fn is_xml(letter: Char) -> Bool {
  letter is '\t' | '\n' | '\r' | ' '..='\u{d7ff}' | '\u{e000}'..='\u{fffd}'
    | '\u{10000}'..='\u{10ffff}'
}

test "whatever a province is called, the picture is XML and the name isn't blank" (text: Text) {
  for name in [text, "\u{3000}", "\u{a0}\u{1}", "a\u{fffe}\u{ffff}"] {
    var world = World()
    _ = world.add_province(name)
    world.figure_name = name
    key = key_lines([height_note(figure_name(world), 1.0)])
    label = Label(1, name_of(world.provinces[0]), 1, Point {}, usual_size)
    expect picture([], [label], [label], [], key).text().chars.list().all(letter => is_xml(letter))
    expect not unicode.trim(label.name).is_empty()
  }
}
