// The keyboard's place on the map. It's a cell of the painting, or later one of the hexagons.
import /site/src/drawing/outline { polygon }
import /site/src/rules/grid { Grid, Heading, corners }
import /site/src/rules/painting { sheet }
import /site/src/rules/point { map_middle }
import ./atlas
import ./hand
import ./player
import ./relief

// With Shift, an arrow goes this many cells.
const long_step = 8

// A cell of the painting is too small to see.
const least_width = 14.0

var place = map_middle
var is_awake = false

live grid: Grid? = match hand.tool {
  some(:look | :trade) => atlas.board?.grid
  some(_) => sheet
  none => none
}

// A coarser grid has a wider rim, which may cover the place.
live cell = @grid.map(
  it => it.cell_at(@place) else it.cell_at(map_middle) else panic("the middle is inside the rim")
)

pub live is_shown = @is_awake and @grid is not none

// SVG path data, round the top of the column that it's on.
pub live outline = draw_outline()

fn draw_outline() -> Text {
  (some(on), some(at)) = (@grid, @cell) else return ""
  height = player.owners.map(owners => relief.heights[owners[at]]) else 0.0
  width = max(on.spacing(), least_width)
  polygon(corners.map(corner => relief.camera.project(on.center(at) + corner * width, height)))
}

pub fn wake() {
  @is_awake = true
  if @grid is some(on) and @cell is some(at) { hand.move_brush(:keyboard, on.center(at)) }
}

// A stroke that's under way is kept.
pub fn put_away() {
  if not @is_awake { return }
  @is_awake = false
  hand.release(:keyboard)
  hand.leave()
}

pub fn press(event: KeyEvent) {
  (some(on), some(at)) = (@grid, @cell) else return
  if event.ctrl or event.alt or event.meta { return }
  if heading_of(event.key) is some(heading) {
    var next = at
    for _ in 0..if event.shift { long_step } else { 1 } { next = on.step(next, heading) }
    @place = on.center(next)
  } else if event.key is " " | "Enter" {
    // After a click the cursor is hidden, and the first press only shows it.
    if @is_awake and not event.repeat { hand.press_key(Size(at), on.center(at)) }
  } else {
    return
  }

  event.prevent_default()
  wake()
}

// An arrow points across the screen, however the map has been turned.
fn heading_of(key: Str) -> Heading? {
  arrow = try ["ArrowRight", "ArrowDown", "ArrowLeft", "ArrowUp"].find(key)
  quarter_turns = (relief.camera.degrees / 90.0).round().to_int_clamped(-2, 2)
  Heading.all[(arrow - quarter_turns).floor_mod(4)]
}
