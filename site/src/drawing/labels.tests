import /site/src/rules/point { map_height, map_width }
import ./lettering { large_size, usual_size }

expect F64(map_right) == map_width and F64(map_bottom) == map_height

// It reaches 50 to either side, and is 23 high at the usual size.
fn label_at(piece: Piece, x: Int, y: Int) -> Label {
  Label { ..Label(piece, "Barleyvale", 0, Point {}, usual_size), x, y, reach: 50 }
}

test "two labels that overlap move apart equally, and one that's clear stays" {
  labels = [label_at(2, 120, 100), label_at(3, 300, 100), label_at(1, 100, 105)]
  expect spread_out(labels, usual_size)
    == [label_at(2, 120, 91), label_at(3, 300, 100), label_at(1, 100, 114)]
}

test "a label at the edge moves in no further than it has to" {
  expect spread_out([label_at(1, 0, 0), label_at(2, 935, 660)], usual_size)
    == [label_at(1, 50, 12), label_at(2, 910, 648)]
}

test "a label moves down from under the key, and one beside it stays" {
  labels = [label_at(1, 249, 20), label_at(2, 350, 20)]
  expect spread_out(labels, usual_size, key: KeyRoom { width: 200, height: 40 })
    == [label_at(1, 249, 52), label_at(2, 350, 20)]
}

test "a label can be made for any name, difference and place" (
  name: Text,
  difference: i16,
  at: Point,
) {
  for text in [name, "W".repeat(1000)] {
    label = Label(1, text, difference, at, large_size)
    expect label.name_width < 2 * label.reach
  }
}
