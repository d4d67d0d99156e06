// Where the names and their lines go at this moment.
import /site/src/drawing/columns { top_corners }
import /site/src/drawing/crust
import /site/src/drawing/labels { Label, spread_out }
import /site/src/drawing/leaders { Layout, Leader }
import /site/src/drawing/lettering { FontSize, large_size, smaller, usual_size }
import /site/src/drawing/sight { seen_at }
import /site/src/drawing/small_labels { Candidate, fit_in, spots_in_paint, spots_on_tops }
import /site/src/drawing/words { name_of }
import /site/src/rules/grid { Grid }
import /site/src/rules/ledger { Standing }
import /site/src/rules/painting { sheet }
import /site/src/rules/pieces { Piece, piece_of }
import /site/src/rules/point { Point }
import /site/src/rules/survey { hearts }
import ./atlas
import ./map_key
import ./player
import ./relief
import ./scene

pub data Placement { labels: List<Label>, small_labels: List<Label>, leaders: List<Leader> }

pub var font_size: FontSize = size_for_window()

fn size_for_window() -> FontSize {
  if Window.matches_media("(width < 36rem)") { large_size } else { usual_size }
}

task follow_window {
  loop {
    await Window.wait_for(["resize"])
    @font_size = size_for_window()
  }
}

pub live shown = placed_in(@font_size)

// Each kind makes way for those before it.
pub fn placed_in(size: FontSize) -> Placement {
  labels = labels_in(size)
  small_labels = small_labels_among(labels, size)
  leaders = leaders_of(labels, small_labels, size)
  Placement { labels, small_labels, leaders }
}

// These are slow, so they're values of their own, which don't change from frame to frame.
live swell = player.cooling?.swell
live painted_pieces = atlas.division.cells
live painted_spots = spots_in_paint(@painted_pieces, @swell)
live painted_hearts = heart_places(sheet, @painted_pieces)
live cracked_hearts = player.cooling.map(it => heart_places(it.cracked.grid, it.cracked.pieces))
live settled_hearts = atlas.board.map(it => heart_places(it.grid, it.pieces))

fn heart_places(grid: Grid, pieces: [Piece]) -> List<Point?> {
  hearts(grid, pieces).map(heart => grid.center(try heart))
}

// The corners of a hexagon's top, once the cracking is complete.
live top = if player.progress.cracking() < 1.0 {
  none
} else {
  player.cooling.map(it => top_corners(relief.camera, it.cracked.grid.spacing()))
}

fn labels_in(size: FontSize) -> List<Label> {
  wanted = player.standings.filter_map(standing => label_for(standing, size))
  spread_out(wanted.sorted_by(label => label.y), size, key: map_key.room(size))
    .sorted_by(label => label.piece)
}

fn label_for(standing: Standing, size: FontSize) -> Label? {
  (province, difference) = (standing.province, standing.difference else 0)
  place = try label_place(province.id)
  (at, foot) =
    (relief.camera.project(place, relief.heights[province.id]), relief.camera.project(place, 0.0))
  width = (player.cooling?.settled.grid.spacing() else 0.0) * relief.camera.zoom
  is_hidden = crust.is_hidden(scene.hexagons, at, foot, width)
  Label(province.id, name_of(province), difference, at, size, is_hidden: is_hidden)
}

// The names on the pieces after the first.
fn small_labels_among(placed: [Label], size: FontSize) -> List<Label> {
  if not atlas.division.keeps_several() { return [] }
  spots = if @top is some(top) {
    spots_on_tops(scene.hexagons, top)
  } else {
    @painted_spots.map(it => it.at(player.progress.swelling()))
  }

  var candidates = List<Candidate>()
  for province in atlas.world.provinces {
    for rank in 1..atlas.division.dues[province.id].size {
      piece = piece_of(province.id, rank)
      place = label_place(piece) else panic("a piece that stays has a heart")
      at = relief.camera.project(place, relief.heights[province.id])
      candidates.push(Candidate {
        label: Label(piece, name_of(province), 0, at, smaller(size)),
        spots: [at] + spots[piece].sorted_by(spot => spot.distance_to(at)),
      })
    }
  }

  // Until there are hexagons to look at, the spots are on the paint that they came from.
  (drawn, corners) = (scene.hexagons, @top)
  fit_in(candidates, placed, size, map_key.room(size), (piece, middle) => {
    seen_at(drawn, corners else return true, middle)?.piece == piece
  })
}

fn leaders_of(placed: [Label], small: [Label], size: FontSize) -> List<Leader> {
  (corners, everything) = (@top else return [], placed + small)
  layout = Layout {
    hexagons: scene.hexagons,
    top: corners,
    labels: everything,
    size,
    key: map_key.room(size),
  }

  placed.filter_map(label => layout.leader_for(label))
}

// A name glides from its piece's heart at one stage to its heart at the next.
fn label_place(id: Piece) -> Point? {
  painted = try @painted_hearts[id]
  flow = @swell else return painted
  painted
    .toward(flow.carry(painted), player.progress.swelling())
    .toward(try (try @cracked_hearts)[id], player.progress.cracking())
    .toward(try (try @settled_hearts)[id], player.progress.trading())
}
