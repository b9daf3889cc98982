// Works out which part of one symbol's edge is hidden by another that lies above it.
//
// Ticks run from the x axis toward the y axis. On a circle they start at angle 0, and on a square
// at the corner with the high x and the low y. So each quarter of the ticks is a quadrant or a
// side. Only the first quarter is solved, and the cover is turned to bring each of the others
// there.
//
// No length is squared, so that the largest and smallest floats work as well as any.

import math { tau }

import ./bounds { Bounds }
import ./spans { Span, Tick, empty_span, ticks_per_edge, whole_span }
import ./symbols { Symbol }

// Two symbols, with the lower one's center as the origin. A radius is half of a size.
data Pair { radius: F64, cover_x: F64, cover_y: F64, cover_radius: F64, slack: F64 }

// Some of the spans may be empty.
pub fn hidden_spans(lower: Symbol, upper: Symbol) -> [Span; 4] {
  // The search for neighbors relies on this, since it only compares boxes.
  claim Bounds.of(upper).meets(Bounds.of(lower)) or every span in result { span == empty_span }

  var spans = [empty_span; 4]
  if not Bounds.of(upper).meets(Bounds.of(lower)) { return spans }

  var pair = Pair {
    radius: lower.size / 2.0,
    cover_x: upper.x - lower.x,
    cover_y: upper.y - lower.y,
    cover_radius: upper.size / 2.0,
    slack: slack(lower, upper),
  }

  if pair.cannot_overlap() { return spans }
  for quarter in 0..4 {
    (start, end) = match (lower.shape, upper.shape) {
      (:circle, :circle) => return pair.circle_under_circle()
      (:circle, :square) => pair.quadrant_under_square()
      (:square, :circle) => pair.side_under_circle()
      (:square, :square) => pair.side_under_square()
    }

    spans[quarter] = Span {
      start: tick_at((F64(quarter) + start) / 4.0),
      end: tick_at((F64(quarter) + end) / 4.0),
    }

    (pair.cover_x, pair.cover_y) = (pair.cover_y, -pair.cover_x)
  }

  spans
}

// Edges that are this close are taken to coincide. Without that, the error in 0.3 - 0.2 would
// decide whether a whole side is hidden. It's kept far below either size, since a small symbol
// that's far from the origin may still have been placed exactly.
fn slack(a: Symbol, b: Symbol) -> F64 {
  largest = max(max(max(a.x.abs(), a.y.abs()), a.size), max(max(b.x.abs(), b.y.abs()), b.size))
  min(4.0 * F64.epsilon() * largest, 1e-6 * min(a.size, b.size))
}

fn Pair.cannot_overlap(self) -> Bool {
  if @radius == 0.0 or @cover_radius == 0.0 { return true }
  max(@cover_x.abs(), @cover_y.abs()) >= @radius + @cover_radius
}

fn Pair.circle_under_circle(self) -> [Span; 4] {
  var spans = [empty_span; 4]
  distance = @cover_x.hypot(@cover_y)
  overlap = (@radius + @cover_radius) - distance
  sticks_out = distance + (@radius - @cover_radius)
  cover_sticks_out = distance - (@radius - @cover_radius)
  if sticks_out <= @slack {
    spans[0] = whole_span
  } else if overlap > @slack and cover_sticks_out > @slack {
    // This is the half-angle formula for the triangle between the centers and a crossing. Unlike
    // the law of cosines, it stays accurate when that triangle is very thin.
    root_of_perimeter = distance.sqrt().hypot((@radius + @cover_radius).sqrt())
    rise = overlap.sqrt() / root_of_perimeter * cover_sticks_out.sqrt()
    spread = 2.0 * rise.atan2(sticks_out.sqrt()) / tau
    direction = @cover_y.atan2(@cover_x) / tau

    // The arc may begin before tick 0, and that part belongs at the end of the edge.
    for lap in 0..2 {
      middle = direction + F64(lap)
      spans[lap] = Span { start: tick_at(middle - spread), end: tick_at(middle + spread) }
    }
  }

  spans
}

// The next three return where the hidden part of the first quarter starts and ends, from 0 to 1.

// Along this quadrant x only falls and y only rises, so each side of the cover sets one limit.
fn Pair.quadrant_under_square(self) -> (F64, F64) {
  (low_x, high_x) = @square_extent(@cover_x)
  (low_y, high_y) = @square_extent(@cover_y)
  enters_by_x = 1.0 - @quadrant_at_height(high_x)
  leaves_by_x = 1.0 - @quadrant_at_height(low_x)
  enters_by_y = @quadrant_at_height(low_y)
  leaves_by_y = @quadrant_at_height(high_y)
  (max(enters_by_x, enters_by_y), min(leaves_by_x, leaves_by_y))
}

fn Pair.side_under_circle(self) -> (F64, F64) {
  distance = (@cover_x - @radius).abs()
  if distance >= @cover_radius - @slack { return (0.0, 0.0) }
  half_chord = (@cover_radius - distance).sqrt() * (@cover_radius + distance).sqrt()
  (@side_at_height(@cover_y - half_chord), @side_at_height(@cover_y + half_chord))
}

// A cover that's flush with the side hides it from the inside, but only touches it from the
// outside.
fn Pair.side_under_square(self) -> (F64, F64) {
  (low_x, high_x) = @square_extent(@cover_x)
  if low_x >= @radius - @slack or high_x < @radius { return (0.0, 0.0) }
  (low_y, high_y) = @square_extent(@cover_y)
  (@side_at_height(low_y), @side_at_height(high_y))
}

// Where a square cover starts and ends along one axis. If it nearly reaches the lower symbol's edge
// from the inside, it's stretched to it. That has to allow more than the slack of any second cover
// that comes from the outside, or an edge under the seam between them would be hidden by neither.
// A tick's length is the slack of one that's a million times as large as the lower symbol.
fn Pair.square_extent(self, center: F64) -> (F64, F64) {
  tick_length = @radius * (8.0 / F64(ticks_per_edge))
  near_edge = @radius - (2.0 * @slack + tick_length)
  var low = center - @cover_radius, high = center + @cover_radius
  if low <= -near_edge { low = min(low, -@radius) }
  if high >= near_edge { high = max(high, @radius) }
  (low, high)
}

// How much of the first quadrant has a y below this one.
fn Pair.quadrant_at_height(self, y: F64) -> F64 {
  if y <= @slack { return 0.0 }
  if y >= @radius - @slack { return 1.0 }
  (y / @radius).asin() / (tau / 4.0)
}

// How much of the first side has a y below this one.
fn Pair.side_at_height(self, y: F64) -> F64 {
  if y <= @slack - @radius { return 0.0 }
  if y >= @radius - @slack { return 1.0 }
  (y / @radius + 1.0) / 2.0
}

// The nearest tick to a fraction of the way around. An arc is cut off at either end of the edge.
fn tick_at(fraction: F64) -> Tick {
  ticks = (fraction.clamp(0.0, 1.0) * F64(ticks_per_edge)).round()
  ticks.to_int(0, ticks_per_edge) else panic("finite symbols cross at a real angle")
}
