// The painted land, as it glows and swells. The slow parts are values of their own, which don't
// change from frame to frame.
import colors { Color }
import /site/src/drawing/melt { graticule, graticule_path, land_paths, stretch_outlines }
import /site/src/drawing/outline { trace_outlines }
import /site/src/drawing/tints { mix, molten }
import /site/src/rules/painting { sheet }
import /site/src/rules/swell { crowding }
import /site/src/rules/world { Province }
import ./atlas
import ./player

live swell = player.cooling?.swell
live swelling = player.progress.swelling()
live crowdings = crowding(atlas.painting, atlas.census)

live outlines = stretch_outlines(trace_outlines(sheet, atlas.painting.cells), @swell)
pub live paths = land_paths(@outlines, @swelling)

live graticule_lines = graticule(@swell)
pub live grid_lines = graticule_path(@graticule_lines, @swelling)

pub fn color_of(province: Province) -> Color {
  mix(province.color, molten(@crowdings[province.id]), player.progress.glow())
}
