// How far apart two edges may be and still be taken to coincide, and how seams are kept closed.
// Without these, the error in 0.3 - 0.2 would decide whether a whole side is hidden. cover.stet has
// the geometry that applies them.

import ./lens { Lens }
import ./rectangles { Rectangle }
import ./spans { ticks_per_edge }
import ./symbols { Symbol }

// The billionth that README.md promises. A coordinate may carry the error of larger numbers that it
// was worked out from, so this much of the size is allowed wherever the edges lie.
const slack_per_size = 1e-9

// An edge's place comes from a few rounded numbers, so it may be out by this much of the largest.
const rounding_per_magnitude = 4.0 * F64.epsilon()

// Rounding is allowed for only up to this much of the smaller size, since a small symbol that's far
// from the origin may still have been placed exactly.
const most_rounding_per_size = 1e-6

// A rectangle's coordinates count only up to this many times the symbol's size, so that one that
// stands for half of the plane blurs nothing.
const most_magnitude_per_size = 1e3

// The length of a tick on a square, whose edge is four times its size. It's also the rounding of a
// cover that's a million times as large as the square.
const tick_per_size = 4.0 / F64(ticks_per_edge)

// All that the allowances depend on, of a symbol, a label or the frame. The magnitude is the
// largest of the numbers that place its edge.
pub data Scale { size: F64, magnitude: F64 }

pub fn Scale.of(symbol: Symbol) -> Scale {
  Scale { size: symbol.size, magnitude: max(max(symbol.x.abs(), symbol.y.abs()), symbol.size) }
}

// A label or the frame counts as being the size of the symbol that it's compared with. Its far
// sides count toward its magnitude, since they may have been rounded into its near ones.
pub fn Scale.of_rectangle(rectangle: Rectangle, symbol: Symbol) -> Scale {
  farthest = max(max(-rectangle.min_x, rectangle.max_x), max(-rectangle.min_y, rectangle.max_y))
  Scale { size: symbol.size, magnitude: min(farthest, most_magnitude_per_size * symbol.size) }
}

// Each is a length as the lens shows it, and is at least as long as the one before.
pub data Allowances {
  // How far rounding their own numbers may have moved the two edges.
  rounding: F64,
  // Edges that are this close coincide.
  slack: F64,
  // An edge is hidden by a box that comes this close to it from the inside. That has to be more
  // than the slack of any second cover that comes from the outside, or an edge under the seam
  // between them would be hidden by neither. So it goes by the symbol's size, however small the box
  // is, and adds a tick for the rounding of a second cover that's very large.
  seam_width: F64,
}

pub fn Allowances.between(symbol: Symbol, other: Scale, lens: Lens) -> Allowances {
  magnitude = max(Scale.of(symbol).magnitude, other.magnitude)
  most_rounding = most_rounding_per_size * min(symbol.size, other.size)
  rounding = lens.magnify(min(rounding_per_magnitude * magnitude, most_rounding))

  (size, other_size) = (2.0 * lens.radius, lens.magnify(other.size))
  widest_slack = rounding + slack_per_size * size
  Allowances {
    rounding,
    slack: rounding + slack_per_size * min(size, other_size),
    seam_width: 2.0 * widest_slack + tick_per_size * size,
  }
}

// These decide whether a box has an edge that runs along one of its sides.
pub data Margins {
  // A box that falls short of the edge from the inside, by no more than this, is stretched to it.
  stretch: F64,
  // A box that comes from the outside has a square's side only if it overlaps by more than this.
  least_overlap: F64,
}

// A cover hides what it nearly reaches from the inside, but not what it barely overlaps.
pub fn Allowances.cover_margins(self) -> Margins {
  Margins { stretch: @seam_width, least_overlap: @slack }
}

// It's the outside of the frame that acts as a cover. That overlaps where the frame falls short,
// and falls short where the frame overlaps, so a cover's two margins change places.
pub fn Allowances.frame_margins(self) -> Margins {
  Margins { stretch: @slack, least_overlap: @seam_width }
}
