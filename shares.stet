// How much of a symbol shows, as a part of the edge that it has in the frame.

import ./spans { Tick, ticks_per_edge }

// It's never a NaN, so any two can be compared.
pub type Share = F64 where 0.0 <= it

// With under a millionth of its edge in the frame, a symbol is out of view, and no order harms it.
pub fn share_of(visible: Tick, framed: Tick) -> Share {
  if framed * 1_000_000 < ticks_per_edge { 1.0 } else { F64(visible) / F64(framed) }
}
