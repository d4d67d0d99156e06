// The hexagons that are drawn at this moment.
import /site/src/drawing/crust { Hexagon }
import /site/src/drawing/outline { polygon, trace_outlines }
import /site/src/rules/pieces { Owner }
import ./atlas
import ./player
import ./relief
import ./selection

pub live hexagons = draw_hexagons()

fn draw_hexagons() -> List<Hexagon> {
  (some(cooling), some(pieces)) = (player.cooling, player.pieces) else return []
  outlined = if player.is_settled { selection.province?.id } else { none }
  look = crust.Look {
    provinces: atlas.world.provinces,
    heights: relief.heights,
    camera: relief.camera,
    outlined,
  }

  crust.hexagons(cooling, pieces, look, player.progress)
}

// The hexagons' own coast, which has a halo as the painted one does.
pub live shore = trace_shore()

fn trace_shore() -> Text {
  (some(cooling), some(owners)) = (player.cooling, player.owners) else return ""
  land = owners.map(owner => Owner(min(owner, 1)))
  trace_outlines(cooling.cracked.grid, land).map(outline => polygon(outline.points)).join("")
}
