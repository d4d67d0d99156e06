// Keeps the world in the browser's storage, which all its tabs share.
import page { Storage }
import router
import storage
import /site/src/rules/keeping { has_outdated_trades, up_to_date }
import /site/src/rules/samples { sample_world }
import /site/src/rules/world { World }
import ./dropped_trades
import ./history

// Undo would erase another tab's work, so that ends the history.
live saved = storage.slot("world", sample_world(), on.outside_change: history.clear())

pub live world = up_to_date(@saved.value)
pub live is_first_visit = @saved.found is none

// What the browser has, if that isn't a world that this page can read.
pub fn unreadable_text() -> Text? {
  if @saved.is_unreadable { Storage.get(:local, "world") } else { none }
}

// A tab that's frozen in the background doesn't hear what the others save. So it looks when it's
// shown, and again before each change, which would otherwise put its old world back.
pub fn read_again() { @saved.read_again() }

pub fn newest_world() -> World {
  read_again()
  @world
}

task catch_up {
  loop {
    dropped_trades.catch_up()
    await Window.wait_for(["pageshow", "visibilitychange"])
    if Window.is_visible() { read_again() }
  }
}

pub fn save(next: World) {
  dropped_trades.tell_if_outdated(@saved.value)
  dropped_trades.forget()
  @saved.set(next)
}

// Saving tells of them, and so that's said only once. It waits until someone's there to see it.
task save_without_outdated_trades {
  run while has_outdated_trades(@saved.value)

  while not Window.is_visible() { await Window.wait_for(["visibilitychange"]) }
  read_again()
  if has_outdated_trades(@saved.value) { save(@world) }
}

task guard_unsaved_world {
  run while @saved.has_failed

  await router.ask_before_leaving("Your world couldn't be saved in this browser. Leave anyway?")
}
