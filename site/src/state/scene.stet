// What's drawn on the map at this moment. The slow parts are values of their own, which don't
// change from frame to frame.
import colors { Color }
import /site/src/drawing/camera { Camera }
import /site/src/drawing/columns { column_heights, pillars_on, tallest_figure, top_corners }
import /site/src/drawing/crust { Hexagon }
import /site/src/drawing/key { KeyLine, area_note, height_note, key_lines, room_for }
import /site/src/drawing/labels { KeyRoom, Label, spread_out }
import /site/src/drawing/leaders { Layout, Leader }
import /site/src/drawing/lettering { FontSize, large_size, smaller, usual_size }
import /site/src/drawing/melt { graticule, graticule_path, land_paths, stretch_outlines }
import /site/src/drawing/outline { polygon, trace_outlines }
import /site/src/drawing/sight { seen_at }
import /site/src/drawing/small_labels { Candidate, fit_in, spots_in_paint, spots_on_tops }
import /site/src/drawing/tints { mix, molten }
import /site/src/drawing/words { figure_name, name_of }
import /site/src/rules/grid { Grid }
import /site/src/rules/ledger { Standing }
import /site/src/rules/painting { sheet }
import /site/src/rules/pieces { Owner, Piece, piece_of }
import /site/src/rules/point { Point }
import /site/src/rules/survey { hearts, holdings }
import /site/src/rules/swell { crowding }
import /site/src/rules/world { Province }
import ./atlas
import ./player
import ./selection

live painting = atlas.world.painting
live swell = player.cooling?.swell
live swelling = player.progress.swelling()
live crowdings = crowding(@painting, atlas.census)

live outlines = stretch_outlines(trace_outlines(sheet, @painting.cells), @swell)
pub live lands = land_paths(@outlines, @swelling)

live graticule_lines = graticule(@swell)
pub live grid_lines = graticule_path(@graticule_lines, @swelling)

pub fn land_color(province: Province) -> Color {
  mix(province.color, molten(@crowdings[province.id]), player.progress.glow())
}

// How far round the columns have been turned, in degrees.
var turn = -12.0

pub fn turn_by(degrees: F64) { @turn = (@turn + degrees + 180.0).floor_mod(360.0) - 180.0 }

live rising = player.progress.rising()
live painted_areas = holdings(@painting.cells)
live full_heights = column_heights(atlas.world.provinces, @painted_areas)
pub live heights = @full_heights.map(height => height * @rising)
live pillars = atlas.board.map(it => pillars_on(it, @full_heights)) else []
live settled_pillars = atlas.cooling.map(it => pillars_on(it.settled, @full_heights)) else []

// It frames the board that the provinces left, so that a trade by hand doesn't move the map.
live angled_camera = Camera.framing(@settled_pillars, @turn)
  .widened_for(@pillars, atlas.board?.grid.spacing() else 0.0)

pub live camera = if @rising == 0.0 { Camera {} } else { @angled_camera.approach(@rising) }

pub live hexagons = draw_hexagons()

fn draw_hexagons() -> List<Hexagon> {
  (some(cooling), some(pieces)) = (player.cooling, player.pieces) else return []
  outlined = if player.is_settled { selection.province?.id } else { none }
  look = crust.Look {
    provinces: atlas.world.provinces,
    heights: @heights,
    camera: @camera,
    outlined,
  }

  crust.hexagons(cooling, pieces, look, player.progress)
}

// The hexagons' own coast, which has a halo as the painted one does.
pub live shore = trace_shore()

fn trace_shore() -> Text {
  (some(cooling), some(owners)) = (player.cooling, player.owners) else return ""
  land = owners.map(owner => Owner(min(owner, 1)))
  trace_outlines(cooling.cracked.grid, land).map(outline => polygon(outline.points)).join("")
}

live painted_pieces = atlas.division.cells
live painted_hearts = heart_places(sheet, @painted_pieces)
live cracked_hearts = player.cooling.map(it => heart_places(it.cracked.grid, it.cracked.pieces))
live settled_hearts = atlas.board.map(it => heart_places(it.grid, it.pieces))

fn heart_places(grid: Grid, pieces: [Piece]) -> List<Point?> {
  hearts(grid, pieces).map(heart => grid.center(try heart))
}

pub var label_size: FontSize = size_for_window()

fn size_for_window() -> FontSize {
  if Window.matches_media("(width < 36rem)") { large_size } else { usual_size }
}

task follow_window {
  loop {
    await Window.wait_for(["resize"])
    @label_size = size_for_window()
  }
}

pub live key = write_key()

fn write_key() -> List<KeyLine> {
  if player.stage is :painted | :swollen { return [] }
  var notes: List<Text> = [area_note(atlas.lifting)]
  if player.stage == :raised {
    tallest = tallest_figure(atlas.world.provinces, @painted_areas)
    notes.push(height_note(figure_name(atlas.world), tallest))
  }

  key_lines(notes)
}

// A phone's labels may need all of the map's height, so its key goes below the map.
pub fn has_key_on_map(size: FontSize) -> Bool { size == usual_size }

fn key_room(size: FontSize) -> KeyRoom {
  if has_key_on_map(size) { room_for(@key) } else { KeyRoom {} }
}

pub live labels = labels_in(@label_size)

pub fn labels_in(size: FontSize) -> List<Label> {
  wanted = player.standings.filter_map(standing => label_for(standing, size))
  spread_out(wanted.sorted_by(label => label.y), size, key: key_room(size))
    .sorted_by(label => label.piece)
}

// The corners of a hexagon's top, once the cracking is complete.
live top = if player.progress.cracking() < 1.0 {
  none
} else {
  player.cooling.map(it => top_corners(@camera, it.cracked.grid.spacing()))
}

live painted_spots = spots_in_paint(@painted_pieces, @swell)
pub live small_labels = small_labels_among(@labels, @label_size)

// The names on the pieces after the first.
pub fn small_labels_among(placed: [Label], size: FontSize) -> List<Label> {
  if not atlas.division.keeps_several() { return [] }
  spots = if @top is some(top) {
    spots_on_tops(@hexagons, top)
  } else {
    @painted_spots.map(it => it.at(@swelling))
  }

  var candidates = List<Candidate>()
  for province in atlas.world.provinces {
    for rank in 1..atlas.division.dues[province.id].size {
      piece = piece_of(province.id, rank)
      place = label_place(piece) else panic("a piece that stays has a heart")
      at = @camera.project(place, @heights[province.id])
      candidates.push(Candidate {
        label: Label(piece, name_of(province), 0, at, smaller(size)),
        spots: [at] + spots[piece].sorted_by(spot => spot.distance_to(at)),
      })
    }
  }

  // Until there are hexagons to look at, the spots are on the paint that they came from.
  (drawn, corners) = (@hexagons, @top)
  fit_in(candidates, placed, size, key_room(size), (piece, middle) => {
    seen_at(drawn, corners else return true, middle)?.piece == piece
  })
}

pub live leaders = leaders_of(@labels, @small_labels, @label_size)

pub fn leaders_of(placed: [Label], small: [Label], size: FontSize) -> List<Leader> {
  (corners, everything) = (@top else return [], placed + small)
  layout = Layout {
    hexagons: @hexagons,
    top: corners,
    labels: everything,
    size,
    key: key_room(size),
  }

  placed.filter_map(label => layout.leader_for(label))
}

fn label_for(standing: Standing, size: FontSize) -> Label? {
  (province, difference) = (standing.province, standing.difference else 0)
  place = try label_place(province.id)
  (at, foot) = (@camera.project(place, @heights[province.id]), @camera.project(place, 0.0))
  width = (player.cooling?.settled.grid.spacing() else 0.0) * @camera.zoom
  is_hidden = crust.is_hidden(@hexagons, at, foot, width)
  Label(province.id, name_of(province), difference, at, size, is_hidden: is_hidden)
}

// A name glides from its piece's heart at one stage to its heart at the next.
fn label_place(id: Piece) -> Point? {
  painted = try @painted_hearts[id]
  flow = @swell else return painted
  painted
    .toward(flow.carry(painted), @swelling)
    .toward(try (try @cracked_hearts)[id], player.progress.cracking())
    .toward(try (try @settled_hearts)[id], player.progress.trading())
}
