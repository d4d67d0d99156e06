import ./lettering { usual_size }

// It reaches 30 to either side. A small one is 19 high, and a province's own is 23.
fn label_at(piece: Piece, x: Int, y: Int) -> Label {
  Label { ..Label(piece, "Skerry", 0, Point {}, usual_size), x, y, reach: 30 }
}

fn candidate(piece: Piece, spots: [(Int, Int)]) -> Candidate {
  Candidate {
    label: label_at(piece, 0, 0),
    spots: spots.map(((x, y)) => Point { x: F64(x), y: F64(y) }),
  }
}

test "a small label takes the first spot that's on the map, clear, and on its piece" {
  candidates = [
    candidate(25, [
      (29, 300), (931, 300), (500, 9), (229, 49), (100, 120), (700, 300), (100, 121), (300, 300),
    ]),
    candidate(49, [(159, 139)]),
    candidate(73, [(159, 140)]),
  ]

  key = KeyRoom { width: 200, height: 40 }
  expect fit_in(
    candidates,
    [label_at(1, 100, 100)],
    usual_size,
    key,
    (_, middle) => middle.x != 700.0,
  ) == [label_at(25, 100, 121), label_at(73, 159, 140)]
}
