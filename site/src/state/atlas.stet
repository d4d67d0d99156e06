// The world that's being made, which is saved at each change.
import page { Storage }
import router
import storage
import extra/undo
import widgets/toasts
import /site/src/drawing/words { explain_drop, explain_outdated }
import /site/src/rules/board { Refusal, Trade }
import /site/src/rules/cooling { cool }
import /site/src/rules/division { Division }
import /site/src/rules/keeping { drop_stale_trades, has_outdated_trades, up_to_date }
import /site/src/rules/ledger { targets_for }
import /site/src/rules/lifting { Lifting }
import /site/src/rules/painting { Painting }
import /site/src/rules/samples { ember_coast }
import /site/src/rules/world { Least, Province, ProvinceId, Total, World }

const time_to_notice = 2s

var history = undo.History<World>.new(max_steps: 100)
live saved = storage.slot("world", ember_coast(), on.outside_change: @history.clear())

// An entry that's saved as someone leaves may drop their trades. So the world that had those is
// kept here, until they've had time to see the message or have gone on working.
live before_drop =
  storage.slot<World?>("before-drop", none, shows_notice: false, on.outside_change: tell_of_drop())

pub live world = up_to_date(@saved.value)
pub live is_first_visit = @saved.found is none
pub live can_undo = @history.can_undo()
pub live can_redo = @history.can_redo()

// Cooling is slow, so it reads the recipe and not the world, and isn't done again for a new name or
// color.
live recipe = @world.recipe()
live painting = @recipe.painting
pub live census = @recipe.census

pub live can_cool = @census.sum() > 0
pub live lifting = Lifting(@recipe)
pub live targets = targets_for(@recipe)
pub live division = Division(@painting, @targets)
pub live cooling = cool(@recipe)

live trades = @world.trades
pub live board = @cooling.map(it => it.settled.after(@trades))

// How often a whole world has been swapped in, by Undo, Redo or a new start.
pub var swaps = 0

var chosen_id: ProvinceId = 1

// If the chosen province has gone, the first one stands in for it.
pub live selected: Province? = @world.province(@chosen_id) else @world.provinces.first()

// How often a province has been picked, even if it was selected already.
pub var picks = 0

pub fn select(id: ProvinceId) {
  @chosen_id = id
  @picks += 1
}

// What the browser has, if that isn't a world that this page can read.
pub fn unreadable_text() -> Text? {
  if @saved.is_unreadable { Storage.get(:local, "world") } else { none }
}

task guard_unsaved_world {
  run while @saved.has_failed

  await router.ask_before_leaving("Your world couldn't be saved in this browser. Leave anyway?")
}

// A tab that's frozen in the background doesn't hear what the others save. So it looks when it's
// shown, and again before each save, which would otherwise put its old world back.
task catch_up {
  loop {
    if not tell_of_drop.running { tell_of_drop() }
    await Window.wait_for(["pageshow", "visibilitychange"])
    if Window.is_visible() {
      @saved.read_again()
      @before_drop.read_again()
    }
  }
}

// Saving tells of them, and so that's said only once. It waits until someone's there to see it.
task save_without_outdated_trades {
  run while has_outdated_trades(@saved.value)

  while not Window.is_visible() { await Window.wait_for(["visibilitychange"]) }
  @saved.read_again()
  if has_outdated_trades(@saved.value) { save(@world) }
}

fn tell_if_outdated(found: World) {
  if has_outdated_trades(found) { warn(explain_outdated(found.trades.size)) }
}

fn warn(message: Str) { toasts.show(message, kind: :warning, duration: 10s) }

fn newest_world() -> World {
  @saved.read_again()
  @world
}

// Makes one step that can be undone.
pub fn change(make_change: fn(edit World)) {
  var next = newest_world()
  make_change(edit next)

  // A stroke only waits for a cooling if there are trades at stake.
  if next.trades.is_empty() or next.recipe() == @recipe { return save_step(next) }

  before = copy @world
  drop_stale_trades(edit next, @cooling?.settled)
  save_step(next)
  if next.trades.is_empty() {
    @before_drop.set(before)
    tell_of_drop()
  }
}

action tell_of_drop() {
  restart if running

  before = @before_drop.value else return
  if not Window.is_visible() { return }

  // The step was made before a reload, or in another tab.
  if not @can_undo { @history.record(up_to_date(before)) }
  count = before.trades.size
  warn(if has_outdated_trades(before) { explain_outdated(count) } else { explain_drop(count) })
  await sleep(time_to_notice)
  if Window.is_visible() { @before_drop.set(none) }
}

pub fn replace_world(next: World) {
  @swaps += 1
  tell_if_outdated(next)
  save_step(up_to_date(next))
}

fn save_step(next: World) {
  before = newest_world()
  if next == before { return }
  @history.record(before)
  save(next)
}

fn save(next: World) {
  tell_if_outdated(@saved.value)
  if @before_drop.value is not none { @before_drop.set(none) }
  @saved.set(next)
}

pub fn undo_change() {
  var earlier = newest_world()
  if not @history.undo(edit earlier) { return }
  @swaps += 1
  save(earlier)
}

pub fn redo_change() {
  var later = newest_world()
  if not @history.redo(edit later) { return }
  @swaps += 1
  save(later)
}

pub fn change_province(id: ProvinceId, make_change: fn(edit Province)) {
  change((edit it) => {
    var province = copy (it.province(id) else return)
    make_change(edit province)
    it.update_province(province)
  })
}

pub fn set_total(hexagons: Total) { change((edit it) => it.total = hexagons) }
pub fn set_least(least: Least) { change((edit it) => it.least = least) }

pub fn add_province() { change((edit it) => select(it.add_province("") else return)) }

pub fn paint(make_change: fn(edit Painting)) {
  change((edit it) => {
    var next = copy it.painting
    make_change(edit next)
    it.repaint(next)
  })
}

pub fn trade(cell: Size, taker: ProvinceId) fails Refusal {
  @saved.read_again()
  var trial = copy (@board else return)
  trial.trade(cell, taker)
  change((edit it) => it.trades.push(Trade { cell, taker }))
}
