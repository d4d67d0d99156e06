// The world that's being made.
import /site/src/rules/samples { ember_coast }

pub var world = ember_coast()
