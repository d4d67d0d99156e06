// The map.
import /site/src/drawing/labels { Label, spread_out }
import /site/src/drawing/outline { polygon, trace_outlines }
import /site/src/rules/painting { sheet }
import /site/src/rules/point { map_height, map_width }
import /site/src/rules/survey { hearts }
import /site/src/state/atlas

pub view MapView() {
  live outlines = trace_outlines(sheet, atlas.world.painting.cells)
  live heart_cells = hearts(sheet, atlas.world.painting.cells)
  live labels = spread_out(atlas.world.provinces.filter_map(it => {
    Label { owner: it.id, name: it.name, at: sheet.center(try @heart_cells[it.id]) }
  }))

  <svg class="map" viewBox="0 0 {map_width} {map_height}" role="img" aria-label="The map">
    for province in atlas.world.provinces {
      <path
        class="land"
        fill="{province.color}"
        d={@outlines.filter(it => it.owner == province.id).map(it => polygon(it.points)).join("")}
      />
    }
    for label in @labels {
      <text class="label" x={label.at.x} y={label.at.y}>{label.name}</text>
    }
  </svg>
}
