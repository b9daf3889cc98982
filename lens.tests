// Tests that a symbol is measured as truly at any size and place, which takes the lens and
// cover.stet together.
import math { tau }
import random

import ./cover { spans_in_frame, spans_under_label }
import ./spans { ticks_per_edge }
import ./symbols { Shape }
import ./tests/helpers/charts { GridSymbol, rectangle }
import ./tests/helpers/covers { axes, hidden_share, scaled, share_in, sides_of }

test "neither the unit nor the origin matters" (lower: GridSymbol, upper: GridSymbol) {
  (a, b) = (lower.symbol(), upper.symbol())
  share = hidden_share(a, b)
  for scale in [1e-300, 0.1, 1.7e307] {
    expect hidden_share(scaled(a, scale), scaled(b, scale)).is_near(share, 1e-8)
  }

  expect hidden_share(Symbol { ..a, x: a.x + 1e15 }, Symbol { ..b, x: b.x + 1e15 }) == share
}

test "a unit of the least float works as well as any" (lower: GridSymbol, upper: GridSymbol) {
  (a, b) = (lower.symbol(), upper.symbol())
  speck = scaled(a, least_float)
  expect hidden_share(speck, scaled(b, least_float)).is_near(hidden_share(a, b), 1e-8)

  // The sides of this are whole numbers.
  square = Symbol.square(b.x, b.y, 2.0 * b.size)
  (box, small_box) = (sides_of(square), sides_of(scaled(square, least_float)))
  expect share_in(spans_under_label(speck, small_box)) == share_in(spans_under_label(a, box))
  expect share_in(spans_in_frame(speck, small_box)) == share_in(spans_in_frame(a, box))
}

test "a speck on a huge circle's edge is half hidden" {
  speck = Symbol { shape: each(Shape.all), x: 1e9, y: 0.0, size: 1.0 }
  expect hidden_share(speck, Symbol.circle(0.0, 0.0, 2e9)).is_near(0.5, 1e-6)
}

test "a speck on a huge edge hides its own width of it" {
  huge = Symbol { shape: each(Shape.all), x: 0.0, y: 0.0, size: 1e8 }
  speck = Symbol { shape: each(Shape.all), x: 5e7, y: 0.0, size: 1.0 }
  perimeter = if huge.shape is :circle { tau * 5e7 } else { 4e8 }
  expect hidden_share(huge, speck).is_near(1.0 / perimeter, 1.0 / F64(ticks_per_edge))
}

test "a speck anywhere on an edge is half hidden, as closely as the README says" (seed: u32) {
  var rng = random.new(seed)
  size = 10.0.pow(12.0 * rng.float() - 6.0)
  cover = Symbol { shape: each(Shape.all), x: rng.float() - 0.5, y: rng.float() - 0.5, size }
  (angle, radius) = (tau * rng.float(), size / 2.0)
  (x, y) = match cover.shape {
    :circle => (cover.x + radius * angle.cos(), cover.y + radius * angle.sin())
    :square => (cover.x + radius, cover.y + 0.9 * radius * angle.sin())
  }

  largest = max(max(x.abs(), y.abs()), size)
  (part, error) = each((1e-9, 1e-6), (1e-12, 1e-3))
  speck = Symbol { shape: each(Shape.all), x, y, size: part * largest }

  // A small cover's edge curves away under the speck.
  curve = speck.size / size
  expect hidden_share(speck, cover).is_near(0.5, error + curve)
}

// From the least float up to about a trillionth.
fn speck_sizes() -> List<F64> {
  var sizes: List<F64> = [least_float]
  while sizes.last() is some(last) and last < 1e-12 { sizes.push(3.0 * last) }
  sizes
}

test "however small a speck is, a cover has all of it inside, half on its edge and none outside" {
  (shape, (right, up)) = (each(Shape.all), each(axes))
  cover = Symbol { shape: each(Shape.all), x: 0.0, y: 0.0, size: each(2.0, 6.0, 1e300) }
  for size in speck_sizes() {
    for (reach, share) in [(0.0, 1.0), (0.25, 1.0), (0.5, 0.5), (0.75, 0.0)] {
      speck = Symbol { shape, x: right * reach * cover.size, y: up * reach * cover.size, size }
      expect hidden_share(speck, cover).is_near(share, 1e-9)
      expect hidden_share(cover, speck) == 0.0
      expect share_in(spans_under_label(speck, sides_of(cover))) == share
      expect share_in(spans_in_frame(speck, sides_of(cover))) == share
    }
  }
}

test "however small a square is, it can be flush with a large one, inside or out" {
  (right, up) = each(axes)
  large = Symbol.square(-right, -up, 2.0)
  for radius in speck_sizes() {
    outside = Symbol.square(right * radius, up * radius, 2.0 * radius)
    expect hidden_share(outside, large) == 0.0 and hidden_share(large, outside) == 0.0
    expect hidden_share(Symbol { ..outside, x: -outside.x, y: -outside.y }, large) == 1.0
  }
}

test "a label that reaches the largest floats is measured as finely as any" {
  most = F64.max_value()
  label = rectangle((1.0 - 2.1e-9, most), (-most, most))

  // It has a side of the square, and a tick at each end of that.
  expect share_in(spans_under_label(Symbol.square(0.0, 0.0, 2.0), label))
    == 0.25 + 2.0 / F64(ticks_per_edge)
  expect share_in(spans_under_label(Symbol.circle(0.0, 0.0, 2.0), label))
    .is_near((1.0 - 2.1e-9).acos() / (tau / 2.0), 1e-9)

  far = Symbol { shape: each(Shape.all), x: 0.7 * most, y: -0.7 * most, size: 0.5 * most }
  expect share_in(spans_under_label(far, label)) == 1.0
}
