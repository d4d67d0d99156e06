// Where the map is on its timeline, and where it's heading.
import /site/src/drawing/timeline { Progress, Stage }
import /site/src/rules/borders { Borders, Comparison, compare_provinces }
import /site/src/rules/ledger
import /site/src/rules/pieces { Owner, Piece, owners_of }
import ./atlas
import ./saving

const cooling_speed = 0.5  // Stages a second.
const melting_speed = 1.8

var position = 0.0
var destination: Stage? = none
var has_been_steered = false

pub live progress = Progress { position: if atlas.can_cool { @position } else { 0.0 } }
pub live stage = @progress.stage()
pub live is_settled = @progress.trading() == 1.0
pub live is_playing = @destination is not none

// It's none while the map is being painted, so that a stroke doesn't wait for a cooling.
pub live cooling = if @stage == :painted { none } else { atlas.cooling }

// Which piece each hexagon is in at this point, once there are any, and who owns it.
pub live pieces = pieces_now()
pub live owners = @pieces.map(cells => owners_of(cells))

live trades_made = @progress.trades_made(@cooling?.trades.size else 0)

fn pieces_now() -> List<Piece>? {
  if @stage == :swollen { return none }
  if @is_settled { return (try atlas.board).pieces }
  (try @cooling).pieces_after(@trades_made)
}

pub live standings = ledger.standings(atlas.world.provinces, atlas.targets, @owners)
pub live neighbors = compare_neighbors()

fn compare_neighbors() -> Comparison<Owner>? {
  (some(cooled), some(cells)) = (@cooling, @owners) else return none
  compare_provinces(cooled.painted_borders, Borders.of_provinces(cooled.cracked.grid, cells))
}

pub fn jump_to(new_position: F64) {
  (@position, @destination, @has_been_steered) = (new_position, none, true)
}

pub fn play_to(goal: Stage) {
  jump_to(if prefers_stillness() { goal.position() } else { @position })
  if @position != goal.position() { @destination = goal }
}

fn prefers_stillness() -> Bool { Window.matches_media("(prefers-reduced-motion: reduce)") }

// A newcomer is shown the whole cooling, unless they get there first.
task introduce {
  await sleep(1500ms)
  if saving.is_first_visit and not @has_been_steered and not prefers_stillness() {
    play_to(:raised)
  }
}

pub fn pause() { @destination = none }

task play {
  run while @is_playing

  var last_frame = await Window.next_frame()
  loop {
    now = await Window.next_frame()

    // A hidden tab gets no frames, so a long gap counts as a short one.
    advance(min(now - last_frame, 100.0) / 1000.0)
    last_frame = now
  }
}

fn advance(seconds: F64) {
  goal = (@destination else return).position()
  @position = goal.clamp(@position - melting_speed * seconds, @position + cooling_speed * seconds)
  if @position == goal { pause() }
}
