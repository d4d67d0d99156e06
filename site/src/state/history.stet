// Undo and Redo. Each step is a whole world.
import extra/undo
import /site/src/rules/world { World }
import ./saving

var steps = undo.History<World>.new(max_steps: 100)

pub live can_undo = @steps.can_undo()
pub live can_redo = @steps.can_redo()

// How often a whole world has been swapped in, by Undo, Redo or a new start.
pub var swaps = 0

// Saves a world, as one step that can be undone.
pub fn step_to(next: World) {
  before = saving.newest_world()
  if next == before { return }
  @steps.record(before)
  saving.save(next)
}

// The same, for a world that isn't made from the one before.
pub fn swap_in(next: World) {
  @swaps += 1
  step_to(next)
}

pub fn undo_change() {
  var earlier = saving.newest_world()
  if not @steps.undo(edit earlier) { return }
  @swaps += 1
  saving.save(earlier)
}

pub fn redo_change() {
  var later = saving.newest_world()
  if not @steps.redo(edit later) { return }
  @swaps += 1
  saving.save(later)
}

// Has Undo go back to this world, for a step that was saved without being recorded here.
pub fn record(before: World) { @steps.record(before) }

pub fn clear() { @steps.clear() }
