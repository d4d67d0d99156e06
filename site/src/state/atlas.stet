// The world that's being made.
import /site/src/rules/cooling { cool }
import /site/src/rules/ledger { targets_for }
import /site/src/rules/samples { ember_coast }

pub var world = ember_coast()

// Cooling is slow, so it reads these and not the world, and isn't done again for a new name or
// color.
live painting = @world.painting
pub live census = @world.census()
live total = @world.total

pub live can_cool = @census.sum() > 0
pub live targets = targets_for(@census, @total)
pub live cooling = cool(@painting, @census, @total)
