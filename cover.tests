import random

import ./spans { Showing }
import ./tests/helpers/charts { rectangle }
import ./tests/helpers/covers { axes, grid_covers, grid_places, hidden_share, rectangles_on }
import ./tests/helpers/model { is_in_rectangle, is_inside, point_on, sample_fractions }

fn agrees_with_points(lower: Symbol, upper: Symbol) -> Bool {
  has_just(lower, hidden_spans(lower, upper), point => is_inside(point, upper))
}

// Tries points all around the edge, and on both sides of each end of a span.
fn has_just(lower: Symbol, hidden: [Span], is_wanted: fn((F64, F64)) -> Bool) -> Bool {
  var fractions = sample_fractions(100)
  for span in hidden {
    for tick in [span.start, span.end] {
      // Where edges are tangent, the model's own hair of an offset would decide.
      if tick % (ticks_per_edge / 4) == 0 { continue }
      fractions.extend([F64(tick - 9) / F64(ticks_per_edge), F64(tick + 9) / F64(ticks_per_edge)])
    }
  }

  fractions.all(fraction => {
    tick = fraction * F64(ticks_per_edge)
    is_hidden = hidden.any(span => F64(span.start) <= tick < F64(span.end))
    is_hidden == is_wanted(point_on(lower, fraction))
  })
}

test "shares that can be worked out by hand" {
  disc = Symbol.circle(0.0, 0.0, 2.0)
  box = Symbol.square(0.0, 0.0, 2.0)
  expect hidden_share(disc, Symbol.circle(1.0, 0.0, 2.0)).is_near(1.0 / 3.0, 1e-9)
  expect hidden_share(disc, Symbol.square(1.0, 1.0, 2.0)) == 0.25
  expect hidden_share(box, Symbol.circle(1.0, 1.0, 2.0)) == 0.25
  expect hidden_share(box, Symbol.square(1.0, 0.0, 2.0)) == 0.5
  expect hidden_share(disc, box) == 1.0 and hidden_share(box, disc) == 0.0
}

test "every pair on a grid agrees with the model" {
  lower = Symbol { shape: each(Shape.all), x: 0.0, y: 0.0, size: each(2.0, 4.0, 10.0) }
  shape = each(Shape.all)
  for upper in grid_covers(shape) { expect agrees_with_points(lower, upper) }
}

test "pairs off the grid agree with the model" (seed: u32, lower: Shape, upper: Shape) {
  var rng = random.new(seed)
  for _ in 0..20 {
    expect agrees_with_points(
      Symbol { shape: lower, x: rng.float(), y: rng.float(), size: 0.1 + 2.0 * rng.float() },
      Symbol { shape: upper, x: rng.float(), y: rng.float(), size: 0.1 + 2.0 * rng.float() },
    )
  }
}

// The inner cover has all of the symbol but a rim, and the outer one starts inside the inner one.
// The rim goes from far thinner than any rounding to far thicker.
test "nothing shows of a symbol that two squares cover between them, wherever they meet" {
  (x, y) = each((0.0, 0.0), (-122.4, 37.8), (500000.1, 4649776.2))
  lower = Symbol { shape: each(Shape.all), x, y, size: 0.1 }
  (right, up) = each(axes)
  (inner_size, outer_size) = (each(0.2, 200.0, 1e5), each(0.2, 200.0, 1e5))
  overlap = F64.epsilon() * (x.abs() + y.abs() + inner_size + outer_size)
  for power in -400..-20 {
    rim = lower.size * 1.1.powi(power)
    inner_offset = lower.size / 2.0 - rim - inner_size / 2.0
    outer_offset = lower.size / 2.0 - rim - overlap + outer_size / 2.0
    var showing = Showing.whole()
    for (offset, size) in [(inner_offset, inner_size), (outer_offset, outer_size)] {
      cover = Symbol.square(x + right * offset, y + up * offset, size)
      for span in hidden_spans(lower, cover) { _ = showing.hide(span) }
    }

    expect showing.tick_count() == 0
  }
}

test "a side doesn't show through a seam that rounding has opened along it" {
  y = each(37.8, 4649776.2)
  square = Symbol.square(0.0, y, 0.1)
  for floats in 0..40 {
    // The south cover is one float further from the north one than it should be.
    north = Symbol.square(0.0, F64.from_bits((y + 0.15).bits() - u64(floats)), 0.2)
    south = Symbol.square(0.0, F64.from_bits((north.y - 0.2).bits() - 1), 0.2)
    expect hidden_share(square, south) + hidden_share(square, north) > 1.0 - 1e-7
  }
}

test "a side shows if a square falls short of it by three billionths of its size" {
  short = 3e-9 * 2.0
  (x, y) = each(axes)
  cover = Symbol.square(x * (1.0 + short), y * (1.0 + short), 4.0)
  expect hidden_share(Symbol.square(0.0, 0.0, 2.0), cover).is_near(0.75 - short / 4.0, 1e-9)
}

test "every label on a grid agrees with the model" {
  symbol = Symbol { shape: each(Shape.all), x: 0.0, y: 0.0, size: each(2.0, 10.0) }
  for label in rectangles_on(grid_places) {
    expect has_just(
      symbol,
      spans_under_label(symbol, label),
      point => is_in_rectangle(point, label),
    )
  }
}

test "every frame on a grid agrees with the model" {
  symbol = Symbol { shape: each(Shape.all), x: 0.0, y: 0.0, size: each(2.0, 10.0) }
  for frame in rectangles_on(grid_places).filter(frame => frame.has_area()) {
    expect has_just(symbol, spans_in_frame(symbol, frame), point => is_in_rectangle(point, frame))
  }
}

// The cover is in the frame and flush with its border, which goes from far closer to the symbol's
// side than any rounding to far further.
test "no side shows between the frame's border and a cover, wherever they meet" {
  x = each(0.0, -122.4, 500000.1)
  symbol = Symbol.square(x, 0.0, 0.1)
  (cover_size, frame_size) = (each(0.2, 200.0, 1e5), each(0.2, 1e9))
  (direction, way) = (each(1.0, -1.0), each(1.0, -1.0))
  for power in -400..-20 {
    border = x + 0.05 + way * symbol.size * 1.1.powi(power)
    ends = [border, border + direction * frame_size].sorted()
    frame = rectangle((ends[0], ends[1]), (-frame_size, frame_size))
    overlap = F64.epsilon() * (x.abs() + cover_size)
    cover = Symbol.square(border + direction * (cover_size / 2.0 - overlap), 0.0, cover_size)
    for framed in spans_in_frame(symbol, frame).filter(span => span.start < span.end) {
      var unhidden = Showing.whole()
      for span in hidden_spans(symbol, cover) { _ = unhidden.hide(span) }
      before = unhidden.tick_count()
      _ = unhidden.hide(framed)

      // The sides that cross the border may keep a tick, as each crossing is rounded by itself.
      expect before - unhidden.tick_count() <= 1
    }
  }
}

// The seam goes from far closer to the symbol's side or its middle than any rounding to far
// further. Each cover has a different allowance, since that goes by its size.
test "nothing shows through the seam between a small cover and a large one" {
  lower = Symbol { shape: each(Shape.all), x: 0.0, y: 0.0, size: 2.0 }
  (left_size, right_size) = (each(0.001, 0.5, 8.0), each(0.001, 0.5, 8.0))
  smallest = min(left_size, right_size)
  overlap = 8.0 * F64.epsilon()

  // A gap shows where it crosses an edge, so there's only one where it runs along a square's side.
  gap = if lower.shape is :square { each(0.0, 0.99e-9 * min(smallest, lower.size)) } else { 0.0 }
  for power in -400..-100 {
    rim = 1.1.powi(power)
    for (x, y, left_end) in [(1.0 - rim, 0.0, 1.0 - rim - gap), (rim, 1.0, rim)] {
      left = Symbol.square(left_end + overlap - left_size / 2.0, y, left_size)
      right = Symbol.square(x + right_size / 2.0, y, right_size)
      var showing = Showing.whole()
      for cover in [left, right] { _ = showing.hide_all(hidden_spans(lower, cover)) }
      around_seam = hidden_spans(lower, Symbol.square(x, y, 0.9 * min(smallest, 1.0)))
      expect not showing.hide_all(around_seam)
    }
  }
}
