// The cooling is one timeline. All that's drawn follows from a position on it, so it can be played,
// paused or dragged backward.

pub table Stage | title: Str {
  painted       | "Painted"
  swollen       | "Swollen"
  cracked       | "Cracked"
  traded        | "Traded"
  raised        | "Raised"
}

// Stage n is complete at position n.
pub data Progress { position: F64 }

pub fn Stage.position(self) -> F64 { F64(Int(self)) }

// The stage that's under way, or that has just been completed.
pub fn Progress.stage(self) -> Stage {
  Stage.all[@position.ceil().to_int_clamped(0, Stage.all.size - 1)]
}

// Each of these runs from 0 to 1.
pub fn Progress.glow(self) -> F64 { ramp(@position, 0.0, 0.3) }
pub fn Progress.swelling(self) -> F64 { ease(ramp(@position, 0.2, 1.0)) }
pub fn Progress.cracking(self) -> F64 { ramp(@position, 1.0, 2.0) }
pub fn Progress.trading(self) -> F64 { ramp(@position, 2.0, 3.0) }
pub fn Progress.rising(self) -> F64 { ease(ramp(@position, 3.0, 4.0)) }

// The molten land fades once the hexagons have covered most of it.
pub fn Progress.melt_left(self) -> F64 { 1.0 - ramp(@position, 1.6, 2.0) }

// A hexagon glows for this much of the trading after it changes hands. The trades end that much
// early, so that all are cold at the end.
const afterglow = 0.14

// How many of the trades have been made.
pub fn Progress.trades_made(self, count: Size) -> Size {
  Size((F64(count) * ramp(@trading(), 0.0, 1.0 - afterglow)).floor().to_int_clamped(0, count))
}

// How hot a trade that has been made still is.
pub fn Progress.heat_of_trade(self, index: Int, count: Size) -> F64 {
  made_at = F64(index + 1) / F64(count) * (1.0 - afterglow)
  1.0 - ramp(@trading(), made_at, made_at + afterglow)
}

// It's 0 until `value` reaches `from`, and climbs to 1 at `to`.
pub fn ramp(value: F64, from: F64, to: F64) -> F64 {
  ((value - from) / (to - from)).clamp(0.0, 1.0)
}

fn ease(part: F64) -> F64 { part * part * (3.0 - 2.0 * part) }

expect [0.0, 0.01, 1.0, 2.5].map(position => Progress { position }.stage())
  == [:painted, :swollen, :swollen, :traded]

expect [2.0, 2.44, 3.0].map(position => Progress { position }.trades_made(10)) == [0, 5, 10]
