// Tells someone that their trades have been dropped. Every such message comes from `tell`, which is
// given the world that had them. The rest only decides when.
import storage
import widgets/toasts
import /site/src/drawing/words { explain_drop, explain_outdated }
import /site/src/rules/keeping { has_outdated_trades, up_to_date }
import /site/src/rules/world { World }
import ./history

const time_to_notice = 2s

fn tell(before: World) {
  count = before.trades.size
  message = if has_outdated_trades(before) { explain_outdated(count) } else { explain_drop(count) }
  toasts.show(message, kind: :warning, duration: 10s)
}

// An old world loses its outdated trades as it's read. Undo can't bring them back, so nothing is
// kept.
pub fn tell_if_outdated(found: World) {
  if has_outdated_trades(found) { tell(found) }
}

// An entry that's saved as someone leaves may drop their trades. So the world that had those is
// kept here, until they've had time to see the message or have gone on working.
live before_drop =
  storage.slot<World?>("before-drop", none, shows_notice: false, on.outside_change: tell_of_kept())

// This is for trades that a change has dropped.
pub fn keep_and_tell(take before: World) {
  @before_drop.set(before)
  tell_of_kept()
}

pub fn forget() {
  if @before_drop.value is not none { @before_drop.set(none) }
}

// Tells of any that were dropped while this tab was closed or hidden.
pub fn catch_up() {
  if not Window.is_visible() { return }
  @before_drop.read_again()
  if not tell_of_kept.running { tell_of_kept() }
}

action tell_of_kept() {
  restart if running

  before = @before_drop.value else return
  if not Window.is_visible() { return }

  // The step was made before a reload, or in another tab.
  if not history.can_undo { history.record(up_to_date(before)) }
  tell(before)
  await sleep(time_to_notice)
  if Window.is_visible() { @before_drop.set(none) }
}
