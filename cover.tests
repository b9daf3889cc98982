// Tests the geometry against shares that are worked out by hand, and against the model of single
// points.
import random

import ./tests/helpers/covers { grid_covers, grid_places, hidden_share, rectangles_on }
import ./tests/helpers/model { is_in_rectangle, is_inside, point_on, sample_fractions }

fn agrees_with_points(lower: Symbol, upper: Symbol) -> Bool {
  has_just(lower, hidden_spans(lower, upper), point => is_inside(point, upper))
}

// Tries points all around the edge, and on both sides of each end of a span.
fn has_just(lower: Symbol, hidden: [Span], is_wanted: fn((F64, F64)) -> Bool) -> Bool {
  var fractions = sample_fractions(100)
  for span in hidden {
    for tick in [span.start, span.end] {
      // Where edges are tangent, the model's own hair of an offset would decide.
      if tick % (ticks_per_edge / 4) == 0 { continue }
      fractions.extend([F64(tick - 9) / F64(ticks_per_edge), F64(tick + 9) / F64(ticks_per_edge)])
    }
  }

  fractions.all(fraction => {
    tick = fraction * F64(ticks_per_edge)
    is_hidden = hidden.any(span => F64(span.start) <= tick < F64(span.end))
    is_hidden == is_wanted(point_on(lower, fraction))
  })
}

test "simple pairs hide the shares that can be worked out by hand" {
  disc = Symbol.circle(0.0, 0.0, 2.0)
  box = Symbol.square(0.0, 0.0, 2.0)
  expect hidden_share(disc, Symbol.circle(1.0, 0.0, 2.0)).is_near(1.0 / 3.0, 1e-9)
  expect hidden_share(disc, Symbol.square(1.0, 1.0, 2.0)) == 0.25
  expect hidden_share(box, Symbol.circle(1.0, 1.0, 2.0)) == 0.25
  expect hidden_share(box, Symbol.square(1.0, 0.0, 2.0)) == 0.5
  expect hidden_share(disc, box) == 1.0 and hidden_share(box, disc) == 0.0
}

test "on a grid, a symbol hides just the points that are inside it" {
  lower = Symbol { shape: each(Shape.all), x: 0.0, y: 0.0, size: each(2.0, 4.0, 10.0) }
  shape = each(Shape.all)
  for upper in grid_covers(shape) { expect agrees_with_points(lower, upper) }
}

test "at random places, a symbol hides just the points inside it" (
  seed: u32,
  lower: Shape,
  upper: Shape,
) {
  var rng = random.new(seed)
  for _ in 0..20 {
    expect agrees_with_points(
      Symbol { shape: lower, x: rng.float(), y: rng.float(), size: 0.1 + 2.0 * rng.float() },
      Symbol { shape: upper, x: rng.float(), y: rng.float(), size: 0.1 + 2.0 * rng.float() },
    )
  }
}

test "on a grid, a label hides just the points that are inside it" {
  symbol = Symbol { shape: each(Shape.all), x: 0.0, y: 0.0, size: each(2.0, 10.0) }
  for label in rectangles_on(grid_places) {
    expect has_just(
      symbol,
      spans_under_label(symbol, label),
      point => is_in_rectangle(point, label),
    )
  }
}

test "on a grid, a frame has just the points that are inside it" {
  symbol = Symbol { shape: each(Shape.all), x: 0.0, y: 0.0, size: each(2.0, 10.0) }
  for frame in rectangles_on(grid_places).filter(frame => frame.has_area()) {
    expect has_just(symbol, spans_in_frame(symbol, frame), point => is_in_rectangle(point, frame))
  }
}
