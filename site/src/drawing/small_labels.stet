// Each of a province's pieces after the first shows its name in smaller letters, if there's room.
import /site/src/rules/painting { sheet }
import /site/src/rules/pieces { Piece, piece_count, rank_of }
import /site/src/rules/point { Point }
import /site/src/rules/survey { is_on_edge }
import /site/src/rules/swell { Swell }
import ./crust { Hexagon }
import ./labels {
  KeyRoom, Label, is_clear_of, is_on_map, line_height, map_bottom, map_right, middle_of,
}
import ./leaders { spots_on }
import ./lettering { FontSize, smaller }
import ./melt { Stretch }
import ./sight { Top }

// Each of these has to be carried by the swell, which is slow.
const most_painted_spots = 40

// `spots` are the places to try for the label's middle, with the best first.
pub data Candidate { label: Label, spots: List<Point> }

// `names` are the provinces' own labels, which have been placed already, and `size` is theirs.
pub fn fit_in(
  candidates: [Candidate],
  names: [Label],
  size: FontSize,
  key: KeyRoom,
  is_on_piece: pure fn(Piece, Point) -> Bool,
) -> List<Label> {
  // Each is on its piece, inside the map, and clear of the key and all the other labels.
  claim every i, label in result {
    is_on_piece(label.piece, middle_of(label)) and is_room(label, names, result[..i], size, key)
  }

  // One is only left out if none of its spots would do.
  claim every it in candidates {
    result.any(label => label.piece == it.label.piece) or every spot in it.spots {
      not is_on_piece(it.label.piece, middle_of(moved(it.label, spot)))
        or not is_room(moved(it.label, spot), names, result, size, key)
    }
  }

  var shown = List<Label>()
  for at, it in candidates {
    invariant every done in candidates[..at] {
      shown.any(label => label.piece == done.label.piece) or every spot in done.spots {
        not is_on_piece(done.label.piece, middle_of(moved(done.label, spot)))
          or not is_room(moved(done.label, spot), names, shown, size, key)
      }
    }

    best = it.spots.first_where(spot => {
      label = moved(it.label, spot)
      has_room(label, names, shown, size, key) and is_on_piece(label.piece, middle_of(label))
    })

    shown.push(moved(it.label, best else continue))
  }

  shown
}

fn moved(label: Label, to: Point) -> Label {
  Label { ..label, x: to.x.round().to_int_clamped(), y: to.y.round().to_int_clamped() }
}

spec fn is_room(
  label: Label,
  names: [Label],
  small: [Label],
  size: FontSize,
  key: KeyRoom,
) -> Bool {
  is_on_map(label, smaller(size))
    and is_clear_of(label, smaller(size), key)
    and (every other in names { are_apart(label, smaller(size), other, size) })
    and every other in small { are_apart(label, smaller(size), other, smaller(size)) }
}

spec fn are_apart(a: Label, a_size: FontSize, b: Label, b_size: FontSize) -> Bool {
  (a.x - b.x).abs() >= a.reach + b.reach
    or 2 * (a.y - b.y).abs() >= line_height(a_size) + line_height(b_size)
}

fn has_room(label: Label, names: [Label], small: [Label], size: FontSize, key: KeyRoom) -> Bool {
  claim result == is_room(label, names, small, size, key)

  (tall, short) = (line_height(size), line_height(smaller(size)))
  (left, top) = (label.x - label.reach, label.y - short.ceil_div(2))
  if left < 0 or label.x + label.reach > map_right { return false }
  if top < 0 or label.y + short.ceil_div(2) > map_bottom { return false }
  if left < key.width and top < key.height { return false }
  not names.any(other => overlaps(label, other, tall + short))
    and not small.any(other => overlaps(label, other, 2 * short))
}

// `heights` is the two labels' heights, added together.
fn overlaps(a: Label, b: Label, heights: Int) -> Bool {
  (a.x - b.x).abs() < a.reach + b.reach and 2 * (a.y - b.y).abs() < heights
}

// Places on each later piece's hexagons, by its id.
pub fn spots_on_tops(hexagons: [Hexagon], top: Top) -> List<List<Point>> {
  var spots = List.filled(piece_count, List<Point>())
  for hexagon in hexagons {
    if rank_of(hexagon.piece) > 0 { spots[hexagon.piece].extend(spots_on(hexagon, top)) }
  }

  spots
}

// Places all over each later piece's paint, by its id.
pub fn spots_in_paint(cells: [Piece], swell: Swell?) -> List<Stretch> {
  var inland = List.filled(piece_count, List<Point>())
  for cell, piece in cells {
    if rank_of(piece) > 0 and not is_on_edge(sheet, cells, cell) {
      inland[piece].push(sheet.center(cell))
    }
  }

  inland.map(places => {
    count = min(places.size, most_painted_spots)
    Stretch(List.filled_by(count, i => places[i * places.size / count]), swell)
  })
}
