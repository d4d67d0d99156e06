// How high the columns stand, and the camera that frames them.
import /site/src/drawing/camera { Camera }
import /site/src/drawing/columns { column_heights, pillars_on, tallest_figure }
import /site/src/rules/survey { holdings }
import ./atlas
import ./player

// How far round the columns have been turned, in degrees.
var turn = -12.0

pub fn turn_by(degrees: F64) { @turn = (@turn + degrees + 180.0).floor_mod(360.0) - 180.0 }

live rising = player.progress.rising()
live painted_areas = holdings(atlas.painting.cells)
pub live tallest = tallest_figure(atlas.world.provinces, @painted_areas)
live full_heights = column_heights(atlas.world.provinces, @painted_areas)
pub live heights = @full_heights.map(height => height * @rising)
live pillars = atlas.board.map(it => pillars_on(it, @full_heights)) else []
live settled_pillars = atlas.cooling.map(it => pillars_on(it.settled, @full_heights)) else []

// It frames the board that the provinces left, so that a trade by hand doesn't move the map.
live angled_camera = Camera.framing(@settled_pillars, @turn)
  .widened_for(@pillars, atlas.board?.grid.spacing() else 0.0)

pub live camera = if @rising == 0.0 { Camera {} } else { @angled_camera.approach(@rising) }
