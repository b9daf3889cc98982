// Works out which part of one symbol's edge is hidden by another that lies above it, or by a label,
// and which part is in the frame. allowances.stet says how close edges have to be to coincide.
//
// Ticks run from the x axis toward the y axis. On a circle they start at angle 0, and on a square
// at the corner with the high x and the low y. So each quarter of the ticks is a quadrant or a
// side. Only the first quarter is solved, and the cover is turned to bring each of the others
// there.
//
// No length is squared, so that the largest and smallest floats work as well as any. And a
// small length is added only after large ones have canceled, so that a speck isn't lost in a sum.

import math { tau }

import ./allowances { Allowances, Margins, Scale }
import ./bounds { bounds_of, bounds_of_label }
import ./lens { Circle, Lens }
import ./rectangles { Rectangle }
import ./spans { Span, Tick, empty_span, ticks_per_edge, whole_span }
import ./symbols { Shape, Symbol }

// The lower symbol's edge, as it's compared with one cover, label or frame. All of the lengths here
// are as one lens shows them.
data Edge { shape: Shape, radius: F64, allowed: Allowances }

const no_spans = [empty_span; 4]

// Some of the spans may be empty.
pub fn hidden_spans(lower: Symbol, upper: Symbol) -> [Span; 4] {
  // The search for neighbors relies on this, since it only compares boxes.
  claim bounds_of(upper).meets(bounds_of(lower)) or every span in result { span == empty_span }

  if not bounds_of(upper).meets(bounds_of(lower)) { return no_spans }

  (edge, lens) = edge_against(lower, Scale.of(upper))
  match (lower.shape, upper.shape) {
    (:circle, :circle) => edge.circle_under_circle(lens.circle(upper))
    (:square, :circle) => edge.square_under_circle(lens.circle(upper))
    (_, :square) => edge.in_box(lens.square(upper), edge.allowed.cover_margins())
  }
}

pub fn spans_under_label(symbol: Symbol, label: Rectangle) -> [Span; 4] {
  // The search for the symbols under a label relies on this.
  claim bounds_of(symbol).meets(bounds_of_label(label))
    or every span in result { span == empty_span }

  if not bounds_of(symbol).meets(bounds_of_label(label)) { return no_spans }
  (edge, lens) = edge_against(symbol, Scale.of_rectangle(label, symbol))
  edge.in_box(lens.rectangle(label), edge.allowed.cover_margins())
}

pub fn spans_in_frame(symbol: Symbol, frame: Rectangle) -> [Span; 4] {
  if symbol.size == 0.0 {
    if not frame.has(symbol.x, symbol.y) { return no_spans }
    return [whole_span, empty_span, empty_span, empty_span]
  }

  (edge, lens) = edge_against(symbol, Scale.of_rectangle(frame, symbol))
  edge.in_box(lens.rectangle(frame), edge.allowed.frame_margins())
}

// Also returns the lens that whatever the edge is compared with has to be seen through.
fn edge_against(symbol: Symbol, other: Scale) -> (Edge, Lens) {
  lens = Lens.on(symbol, other.size)
  allowed = Allowances.between(symbol, other, lens)
  (Edge { shape: symbol.shape, radius: lens.radius, allowed }, lens)
}

// How much longer two sides of a triangle are than the third.
fn excess(a: F64, b: F64, third: F64) -> F64 { (max(a, b) - third) + min(a, b) }

fn Edge.circle_under_circle(self, cover: Circle) -> [Span; 4] {
  var spans = no_spans
  distance = cover.x.hypot(cover.y)
  overlap = excess(@radius, cover.radius, distance)
  sticks_out = excess(distance, @radius, cover.radius)
  cover_sticks_out = excess(distance, cover.radius, @radius)
  if sticks_out <= @allowed.slack {
    spans[0] = whole_span
  } else if overlap > @allowed.slack and cover_sticks_out > @allowed.slack {
    // This is the half-angle formula for the triangle between the centers and a crossing. Unlike
    // the law of cosines, it stays accurate when that triangle is very thin.
    root_of_perimeter = distance.sqrt().hypot((@radius + cover.radius).sqrt())
    rise = overlap.sqrt() / root_of_perimeter * cover_sticks_out.sqrt()
    spread = 2.0 * rise.atan2(sticks_out.sqrt()) / tau
    direction = cover.y.atan2(cover.x) / tau

    // The arc may begin before tick 0, and that part belongs at the end of the edge.
    for lap in 0..2 {
      middle = direction + F64(lap)
      spans[lap] = Span { start: tick_at(middle - spread), end: tick_at(middle + spread) }
    }
  }

  spans
}

fn Edge.square_under_circle(self, cover: Circle) -> [Span; 4] {
  var spans = no_spans, turned = cover
  for quarter in 0..4 {
    spans[quarter] = span_in(quarter, @side_under_circle(turned))
    turned = Circle { ..turned, x: turned.y, y: -turned.x }
  }

  spans
}

// Without `inline`, a heap of labeled symbols takes about 7% more instructions.
inline fn Edge.in_box(self, box: Rectangle, margins: Margins) -> [Span; 4] {
  @in_stretched_box(@stretched(box, margins.stretch), margins.least_overlap)
}

fn Edge.in_stretched_box(self, box: Rectangle, least_overlap: F64) -> [Span; 4] {
  var spans = no_spans, turned = box
  for quarter in 0..4 {
    part = match @shape {
      :circle => @quadrant_in_box(turned)
      :square => @side_in_box(turned, least_overlap)
    }

    spans[quarter] = span_in(quarter, part)
    turned = Rectangle {
      min_x: turned.min_y,
      min_y: -turned.max_x,
      max_x: turned.max_y,
      max_y: -turned.min_x,
    }
  }

  spans
}

fn Edge.stretched(self, box: Rectangle, by: F64) -> Rectangle {
  near_edge = @radius - by
  Rectangle {
    min_x: if -@radius < box.min_x <= -near_edge { -@radius } else { box.min_x },
    min_y: if -@radius < box.min_y <= -near_edge { -@radius } else { box.min_y },
    max_x: if near_edge <= box.max_x < @radius { @radius } else { box.max_x },
    max_y: if near_edge <= box.max_y < @radius { @radius } else { box.max_y },
  }
}

// The next three return where the covered part of the first quarter starts and ends, from 0 to 1.

// Along this quadrant x only falls and y only rises, so each side of the box sets one limit.
fn Edge.quadrant_in_box(self, box: Rectangle) -> (F64, F64) {
  enters_by_x = 1.0 - @quadrant_at_height(box.max_x)
  leaves_by_x = 1.0 - @quadrant_at_height(box.min_x)
  enters_by_y = @quadrant_at_height(box.min_y)
  leaves_by_y = @quadrant_at_height(box.max_y)
  (max(enters_by_x, enters_by_y), min(leaves_by_x, leaves_by_y))
}

fn Edge.side_under_circle(self, cover: Circle) -> (F64, F64) {
  depth = min((cover.radius - cover.x) + @radius, (cover.radius + cover.x) - @radius)
  if depth <= @allowed.slack { return (0.0, 0.0) }
  distance = (cover.x - @radius).abs()
  half_chord = depth.sqrt() * (cover.radius + distance).sqrt()

  // A long chord is measured by how far it falls short of the diameter.
  (reach, shortfall) = if half_chord > distance {
    (cover.radius, distance * (distance / (cover.radius + half_chord)))
  } else {
    (half_chord, 0.0)
  }

  (@side_at_height((cover.y - reach) + shortfall), @side_at_height((cover.y + reach) - shortfall))
}

// A box that's flush with the side has it from the inside, but only touches it from the outside.
fn Edge.side_in_box(self, box: Rectangle, least_overlap: F64) -> (F64, F64) {
  if box.min_x >= @radius - least_overlap or box.max_x < @radius { return (0.0, 0.0) }

  // Nor does one that only touches the next side have a stub of this one.
  if max(box.min_y, -box.max_y) >= @radius - least_overlap { return (0.0, 0.0) }
  (@side_at_height(box.min_y), @side_at_height(box.max_y))
}

// How much of the first quadrant has a y below this one.
fn Edge.quadrant_at_height(self, y: F64) -> F64 {
  // Here the edges cross, and don't coincide. Two covers that meet have to agree on the place, and
  // their slacks may be over a tick apart.
  if y <= @allowed.rounding { return 0.0 }
  if y >= @radius - @allowed.slack { return 1.0 }
  (y / @radius).asin() / (tau / 4.0)
}

// How much of the first side has a y below this one.
fn Edge.side_at_height(self, y: F64) -> F64 {
  if y <= @allowed.slack - @radius { return 0.0 }
  if y >= @radius - @allowed.slack { return 1.0 }
  (y / @radius + 1.0) / 2.0
}

fn span_in(quarter: Int, part: (F64, F64)) -> Span {
  Span {
    start: tick_at((F64(quarter) + part.0) / 4.0),
    end: tick_at((F64(quarter) + part.1) / 4.0),
  }
}

// The nearest tick to a fraction of the way around. An arc is cut off at either end of the edge.
fn tick_at(fraction: F64) -> Tick {
  ticks = (fraction.clamp(0.0, 1.0) * F64(ticks_per_edge)).round()
  ticks.to_int(0, ticks_per_edge) else panic("finite symbols cross at a real angle")
}
