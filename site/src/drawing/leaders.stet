// A leader is a thin line from a label to its piece, for one that stands anywhere else.
import /site/src/rules/pieces { Piece }
import /site/src/rules/point { Point }
import ./crust { Hexagon }
import ./labels { KeyRoom, Label, middle_of }
import ./lettering { FontSize }
import ./sight { Face, Top, seen_at }

pub data Leader { key piece: Piece, from: Point, to: Point }

// All that's in the picture. The hexagons run from back to front.
pub data Layout { hexagons: [Hexagon], top: Top, labels: [Label], size: FontSize, key: KeyRoom }

pub fn Layout.leader_for(self, label: Label) -> Leader? {
  claim (result is none) == (seen_at(@hexagons, @top, middle_of(label))?.piece == label.piece)

  // It never leads from another label, or to another piece.
  claim if result is some(leader) {
    leader.piece == label.piece
      and identical(leader.from, middle_of(label))
      and any hexagon in @hexagons {
        hexagon.piece == label.piece
          and any spot in spots_on(hexagon, @top) { identical(leader.to, spot) }
      }
  }

  (piece, from) = (label.piece, middle_of(label))
  if seen_at(@hexagons, @top, from)?.piece == piece { return none }

  own = @hexagons.filter(it => it.piece == piece).sorted_by(it => it.at.distance_to(from))
  spots = own.flat_map(it => spots_on(it, @top))
  nearest = spots.first() else panic("every piece that stays has a hexagon")

  // The end should be easy to see, though labels or taller columns may cover a whole piece.
  to = spots.first_where(it => not @is_under_label(it) and @shows_top(piece, it))
    else spots.first_where(it => @shows_top(piece, it))
    else nearest
  Leader { piece, from, to }
}

// The middle of a hexagon's top, and then a place toward each of its corners.
pub fn spots_on(hexagon: Hexagon, top: Top) -> List<Point> {
  [hexagon.at] + top.map(corner => hexagon.at + corner * 0.6)
}

fn Layout.shows_top(self, piece: Piece, spot: Point) -> Bool {
  seen_at(@hexagons, @top, spot) == Face { piece, is_top: true }
}

fn Layout.is_under_label(self, spot: Point) -> Bool {
  if spot.x < F64(@key.width) and spot.y < F64(@key.height) { return true }
  @labels.any(label => {
    gap = spot - middle_of(label)
    gap.x.abs() < F64(label.reach) and gap.y.abs() < F64(@size) / 2.0
  })
}
