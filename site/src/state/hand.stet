// What a pointer or a key does on the map: it paints the map, and later turns the columns or trades
// them.
import widgets/toasts
import /site/src/drawing/words { explain, name_of }
import /site/src/rules/pieces { Owner, sea }
import /site/src/rules/point { Point, map_height, map_middle, map_width }
import /site/src/rules/world { Province, ProvinceId }
import ./atlas
import ./player
import ./relief
import ./selection
import ./typing

pub type Tool = brush | fill | sea | look | trade

// A stroke only reaches the painting when it ends, so one that's interrupted leaves no mark.
pub data Stroke { owner: Owner, radius: F64, points: List<Point> }

// A press is a click on a province until it moves, and then it turns the map. It keeps the province
// and not the cell, since the entry that it saves may give another board.
type Gesture = painting(Stroke) | pressing(province: ProvinceId?, start_x: F64) | turning

pub type Holder = pointer(id: Int) | keyboard

const degrees_a_pixel = 0.4
const click_slack = 4.0
const double_click_time = 500ms

var paint_tool = Tool.brush
var board_tool = Tool.look
pub var brush_radius = 22

// Only the first finger down counts.
var held: (Holder, Gesture)? = none
var hover: Point? = none
var touched: Size? = none
var just_traded: (Size, Point)? = none
pub var refused_cell: Size? = none

pub live tool: Tool? = if player.stage == :painted {
  @paint_tool
} else if player.is_settled {
  @board_tool
} else {
  none
}

pub live stroke: Stroke? = if @held is some((_, :painting(wet))) { wet } else { none }
pub live brush_place = if @tool is some(:brush | :sea) { @hover } else { none }

pub fn choose(chosen: Tool) {
  if chosen is :look | :trade { @board_tool = chosen } else { @paint_tool = chosen }
}

pub fn set_brush_radius(radius: Int) { @brush_radius = radius }

pub fn start_painting() {
  @paint_tool = :brush
  player.play_to(:painted)
}

// A hexagon hears a press just before the map does.
pub fn touch(cell: Size) { @touched = cell }

pub fn press(event: PointerEvent) {
  typing.save_entry()
  cell = @touched.take()
  if event.button != 0 or @held is not none { return }
  match @tool else return {
    :look => {
      seen = if cell is some(at) { province_at(at)?.id } else { none }
      @held = (:pointer(event.id), :pressing(seen, event.x))
    }
    :trade => trade_once(cell else return, Point { x: event.client_x, y: event.client_y })
    else => paint(:pointer(event.id), place_of(event))
  }
}

// A key puts the brush down, and the next press lifts it.
pub fn press_key(cell: Size, place: Point) {
  if @held is not none { return release(:keyboard) }
  match @tool else return {
    :look => selection.select(province_at(cell)?.id else return)
    :trade => trade(cell)
    else => paint(:keyboard, place)
  }
}

fn paint(holder: Holder, place: Point) {
  // A map that nobody lived on may have been left further along, and mustn't leap there now.
  player.jump_to(0.0)
  owner: Owner = if @paint_tool == :sea { sea } else { selection.province?.id else return }
  if @paint_tool == :fill { return atlas.paint((edit it) => it.fill(place, owner)) }
  wet = Stroke { owner, radius: F64(@brush_radius), points: [place, place] }
  @held = (holder, :painting(wet))
}

// A column that sinks uncovers another, which the second half of a double click mustn't take too.
fn trade_once(cell: Size, pointer: Point) {
  if player.stage == :raised and @just_traded is some((first, place)) {
    if cell != first and place.distance_to(pointer) <= click_slack { return }
  }

  trade(cell)
  remember_trade(cell, pointer)
}

action remember_trade(cell: Size, pointer: Point) {
  restart if running

  @just_traded = (cell, pointer)
  await sleep(double_click_time)
  @just_traded = none
}

fn trade(cell: Size) {
  (some(taker), some(giver)) = (selection.province, province_at(cell)) else return
  atlas.trade(cell, taker.id) catch refusal {
    toasts.show(explain(refusal, name_of(giver), name_of(taker)), kind: :warning, duration: 3s)
    flash_refusal(cell)
  }
}

action flash_refusal(cell: Size) {
  restart if running

  @refused_cell = cell
  await sleep(600ms)
  @refused_cell = none
}

fn province_at(cell: Size) -> Province? {
  try atlas.world.province(try (try player.owners).get(cell))
}

// It's none if the map is free, or is held by something else.
fn gesture_of(holder: Holder) -> Gesture? {
  (first, gesture) = try @held
  if first == holder { gesture } else { none }
}

pub fn move(event: PointerEvent) {
  holder = Holder.pointer(event.id)
  move_brush(holder, place_of(event))
  match gesture_of(holder) else return {
    :painting(_) => return
    :pressing(_, start_x) if (event.x - start_x).abs() <= click_slack => return
    :pressing(_, _) | :turning => {
      @held = (holder, :turning)
      if player.stage == :raised { relief.turn_by(-degrees_a_pixel * event.dx) }
    }
  }
}

pub fn move_brush(holder: Holder, place: Point) {
  @hover = place
  if gesture_of(holder) is some(:painting(wet)) {
    @held = (holder, :painting(Stroke { ..wet, points: wet.points + [place] }))
  }
}

pub fn release(holder: Holder) {
  match gesture_of(holder) else return {
    :painting(wet) => finish_stroke(wet)
    :pressing(some(id), _) => selection.select(id)
    :pressing(none, _) | :turning => {}
  }

  @held = none
}

// The browser cancels a palm's touch, which mustn't end the pen's stroke.
pub fn lose(holder: Holder) {
  if gesture_of(holder) is not none { cancel() }
}

pub fn cancel() { @held = none }
pub fn leave() { @hover = none }

fn finish_stroke(wet: Stroke) {
  // Undo may have taken the province away in the middle of the stroke.
  if wet.owner != sea and atlas.world.province(wet.owner) is none { return }
  atlas.paint((edit it) => {
    for i in 1..wet.points.size {
      it.stroke(wet.points[i - 1], wet.points[i], wet.radius, wet.owner)
    }
  })
}

// The map is drawn as large as will fit, in the middle of its element.
fn place_of(event: PointerEvent) -> Point {
  scale = min(event.width / map_width, event.height / map_height)
  map_middle + Point { x: event.x - event.width / 2.0, y: event.y - event.height / 2.0 } / scale
}
