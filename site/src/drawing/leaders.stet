// A leader is a thin line from a label to its province, for one that stands anywhere else.
import /site/src/rules/pieces { Owner }
import /site/src/rules/point { Point }
import ./crust { Hexagon }
import ./labels { Label }
import ./lettering { FontSize }
import ./sight { Face, Top, seen_at }

pub data Leader { key owner: Owner, from: Point, to: Point }

// All that's in the picture. The hexagons run from back to front.
pub data Layout { hexagons: [Hexagon], top: Top, labels: [Label], size: FontSize }

pub fn Layout.leader_for(self, label: Label) -> Leader? {
  claim (result is none) == (seen_at(@hexagons, @top, middle_of(label))?.owner == label.owner)

  // It never leads from another label, or to another province.
  claim if result is some(leader) {
    leader.owner == label.owner
      and identical(leader.from, middle_of(label))
      and any hexagon in @hexagons {
        hexagon.owner == label.owner
          and any spot in spots_on(hexagon, @top) { identical(leader.to, spot) }
      }
  }

  (owner, from) = (label.owner, middle_of(label))
  if seen_at(@hexagons, @top, from)?.owner == owner { return none }

  own = @hexagons.filter(it => it.owner == owner).sorted_by(it => it.at.distance_to(from))
  spots = own.flat_map(it => spots_on(it, @top))
  nearest = spots.first() else panic("every painted province has a hexagon")

  // The end should be easy to see, though labels or taller columns may cover a whole province.
  to = spots.first_where(it => not @is_under_label(it) and @shows_top(owner, it))
    else spots.first_where(it => @shows_top(owner, it))
    else nearest
  Leader { owner, from, to }
}

fn middle_of(label: Label) -> Point { Point { x: F64(label.x), y: F64(label.y) } }

// The middle of a hexagon's top, and then a place toward each of its corners.
fn spots_on(hexagon: Hexagon, top: Top) -> List<Point> {
  [hexagon.at] + top.map(corner => hexagon.at + corner * 0.6)
}

fn Layout.shows_top(self, owner: Owner, spot: Point) -> Bool {
  seen_at(@hexagons, @top, spot) == Face { owner, is_top: true }
}

fn Layout.is_under_label(self, spot: Point) -> Bool {
  @labels.any(label => {
    gap = spot - middle_of(label)
    gap.x.abs() < F64(label.reach) and gap.y.abs() < F64(@size) / 2.0
  })
}
