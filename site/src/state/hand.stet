// What the pointer does on the map: it paints while the map is molten, and turns it once it's cold.
import /site/src/rules/pieces { Owner, sea }
import /site/src/rules/point { Point, map_height, map_middle, map_width }
import ./atlas
import ./player
import ./scene

pub type Tool = brush | fill | sea | look

// A stroke only reaches the painting when it ends, so one that's interrupted leaves no mark.
pub data Stroke { owner: Owner, radius: F64, points: List<Point> }

type Gesture = painting(Stroke) | turning

const degrees_a_pixel = 0.4

var paint_tool = Tool.brush
pub var brush_radius = 22

// Only the first finger down counts.
var held: (Int, Gesture)? = none
var hover: Point? = none

pub live tool: Tool? = match player.stage {
  :painted => @paint_tool
  :raised => Tool.look
  else => none
}

pub live stroke: Stroke? = if @held is some((_, :painting(wet))) { wet } else { none }
pub live brush_place = if @tool is some(:brush | :sea) { @hover } else { none }

pub fn choose(chosen: Tool) { @paint_tool = chosen }
pub fn set_brush_radius(radius: Int) { @brush_radius = radius }

pub fn start_painting() {
  @paint_tool = :brush
  player.play_to(:painted)
}

pub fn press(event: PointerEvent) {
  if event.button != 0 or @held is not none { return }
  using = @tool else return
  if using == :look {
    @held = (event.id, :turning)
    return
  }

  // A map that nobody lived on may have been left further along, and mustn't leap there now.
  player.jump_to(0.0)
  owner: Owner = if using == :sea { sea } else { atlas.selected?.id else return }
  place = place_of(event)
  if using == :fill { return atlas.paint((edit it) => it.fill(place, owner)) }
  @held =
    (event.id, :painting(Stroke { owner, radius: F64(@brush_radius), points: [place, place] }))
}

pub fn move(event: PointerEvent) {
  @hover = place_of(event)
  (pointer, gesture) = @held else return
  if pointer != event.id { return }
  match gesture {
    :turning => scene.turn_by(-degrees_a_pixel * event.dx)
    :painting(wet) =>
      @held = (pointer, :painting(Stroke { ..wet, points: wet.points + [place_of(event)] }))
  }
}

pub fn release(event: PointerEvent) {
  (pointer, gesture) = @held else return
  if pointer != event.id { return }
  if gesture is :painting(wet) { finish_stroke(wet) }
  @held = none
}

pub fn cancel() { @held = none }
pub fn leave() { @hover = none }

fn finish_stroke(wet: Stroke) {
  // Undo may have taken the province away in the middle of the stroke.
  if wet.owner != sea and atlas.world.province(wet.owner) is none { return }
  atlas.paint((edit it) => {
    for i in 1..wet.points.size {
      it.stroke(wet.points[i - 1], wet.points[i], wet.radius, wet.owner)
    }
  })
}

// The map is drawn as large as will fit, in the middle of its element.
fn place_of(event: PointerEvent) -> Point {
  scale = min(event.width / map_width, event.height / map_height)
  map_middle + Point { x: event.x - event.width / 2.0, y: event.y - event.height / 2.0 } / scale
}
