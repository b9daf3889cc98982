// Tests of when edges coincide, and of seams. They go through cover.stet, which applies the
// allowances.
import random

import ./cover { hidden_spans, spans_in_frame, spans_under_label }
import ./spans { TickSet }
import ./symbols { Shape }
import ./tests/helpers/charts { rectangle }
import ./tests/helpers/covers {
  axes, grid_covers, grid_places, hidden_share, rectangles_on, share_in, sides_of,
}

// The billionth that's allowed wherever the edges lie.

// Each is a step of 1 in x, in y, in both or in the radius.
const nudges = [
  (1.0, 0.0, 0.0),
  (-1.0, 0.0, 0.0),
  (0.0, 1.0, 0.0),
  (0.0, -1.0, 0.0),
  (0.6, -0.8, 0.0),
  (0.0, 0.0, 1.0),
  (0.0, 0.0, -1.0),
]

fn nudged(symbol: Symbol, nudge: (F64, F64, F64), by: F64) -> Symbol {
  (x, y) = (symbol.x + nudge.0 * by, symbol.y + nudge.1 * by)
  Symbol { ..symbol, x, y, size: symbol.size + 2.0 * nudge.2 * by }
}

// Rounding may push such a corner across the edge, and that's measured like any other crossing.
fn has_corner_on_circle(square: Symbol, circle: Symbol) -> Bool {
  if square.shape is not :square or circle.shape is not :circle { return false }
  [(1.0, 1.0), (1.0, -1.0), (-1.0, 1.0), (-1.0, -1.0)].any(((right, up)) => {
    x = 2.0 * (square.x - circle.x) + right * square.size
    y = 2.0 * (square.y - circle.y) + up * square.size
    x != 0.0 and y != 0.0 and x * x + y * y == circle.size * circle.size
  })
}

test "a cover that's out by a billionth of the smaller size hides what it would if it weren't" {
  lower = Symbol { shape: each(Shape.all), x: 0.0, y: 0.0, size: each(1.0, 2.0, 10.0) }
  (shape, nudge) = (each(Shape.all), each(nudges))
  for upper in grid_covers(shape) {
    exact = hidden_share(lower, upper)
    edges_meet =
      0.0 < exact < 1.0 or has_corner_on_circle(upper, lower) or has_corner_on_circle(lower, upper)
    expect hidden_share(lower, nudged(upper, nudge, 1e-9 * min(lower.size, upper.size)))
      .is_near(exact, if edges_meet { 1e-8 } else { 0.0 })
  }
}

test "moving a symbol by a billionth of its size doesn't change what a label or a frame has of it" {
  symbol = Symbol { shape: each(Shape.all), x: 0.0, y: 0.0, size: each(2.0, 10.0) }
  moved = nudged(symbol, each(nudges), 0.99e-9 * symbol.size)
  for box in rectangles_on(grid_places).filter(box => box.has_area()) {
    expect share_in(spans_under_label(moved, box))
      .is_near(share_in(spans_under_label(symbol, box)), 1e-8)
    expect share_in(spans_in_frame(moved, box)).is_near(share_in(spans_in_frame(symbol, box)), 1e-8)
  }
}

test "squares stand side by side to a billionth of the smaller size, and no further" (seed: u32) {
  var rng = random.new(seed)
  size = 10.0.pow(200.0 * rng.float() - 100.0)
  small = Symbol.square(size * (100.0 * rng.float() - 50.0), size * rng.float(), size)
  large_size = size * 1000.0.pow(rng.float())
  way = each(1.0, -1.0)
  (x, y) = (small.x + way * (size + large_size) / 2.0, small.y + size * (rng.float() - 0.5))
  flush = Symbol.square(x - way * size * each(1e-9, 1e-9 * rng.float()), y, large_size)
  expect hidden_share(small, flush) == 0.0 and hidden_share(flush, small) == 0.0

  overlapping = Symbol.square(x - way * size * 1.01e-9, y, large_size)
  expect hidden_share(small, overlapping) > 0.1 and hidden_share(overlapping, small) > 0.0
}

test "a circle that's moved by just over a billionth of its size hides half of the original" {
  share = hidden_share(Symbol.circle(0.0, 0.0, 2.0), Symbol.circle(2.1e-9, 0.0, 2.0))
  expect share.is_near(0.5, 1e-9)
}

// The rounding of the coordinates and sizes themselves.

test "a symbol hides its twin, even one that differs by rounding" {
  symbol = Symbol { shape: each(Shape.all), x: 0.3, y: 0.7, size: 0.1 }
  twin = Symbol { ..symbol, x: each(0.3, 0.1 + 0.2), size: each(0.1, 0.3 - 0.2) }
  expect hidden_share(symbol, twin) == 1.0 and hidden_share(twin, symbol) == 1.0
}

test "at the origin, a symbol hides a twin whose size differs by rounding" {
  symbol = Symbol { shape: each(Shape.all), x: 0.0, y: 0.0, size: 0.1 }
  expect hidden_share(symbol, Symbol { ..symbol, size: 0.3 - 0.2 }) == 1.0
}

test "symbols that only touch hide nothing, even at positions that were rounded" {
  (left_shape, right_shape) = (each(Shape.all), each(Shape.all))
  for column in 0..200 {
    left = Symbol { shape: left_shape, x: F64(column) / 10.0, y: 0.0, size: 0.1 }
    right = Symbol { shape: right_shape, x: F64(column + 1) / 10.0, y: 0.0, size: 0.1 }
    expect hidden_share(left, right) == 0.0 and hidden_share(right, left) == 0.0
  }
}

test "a small square at the origin is flush with a large one, whose numbers are rounded more" {
  small = Symbol.square(0.0, 0.0, 0.1)
  for tenths in 10_000..10_020 {
    beside = Symbol.square((F64(tenths) + 0.5) / 10.0, 0.0, F64(tenths) / 5.0)
    expect hidden_share(small, beside) == 0.0 and hidden_share(beside, small) == 0.0

    around = Symbol { ..beside, x: (F64(tenths) - 0.5) / 10.0 }
    expect hidden_share(small, around) == 1.0
  }
}

test "a small square is flush with a large label, whose sides were worked out from its center" {
  small = Symbol.square(0.0, 0.0, 0.1)
  for tenths in 1000..1020 {
    beside = Symbol.square((F64(tenths) + 0.5) / 10.0, 0.0, F64(tenths) / 5.0)
    expect share_in(spans_under_label(small, sides_of(beside))) == 0.0
  }
}

test "however coarse the floats are, only an overlap under a millionth of the size is ignored" {
  square = Symbol.square(1e15, 0.0, 1.0)
  touching = Symbol.square(1e15 + 2.0, 0.0, 3.0 + 2.0 * 0.9e-6)
  overlapping = Symbol.square(1e15 + 2.0, 0.0, 3.0 + 2.0 * 1.1e-6)
  expect hidden_share(square, touching) == 0.0 and hidden_share(touching, square) == 0.0
  expect hidden_share(square, overlapping) > 0.25 and hidden_share(overlapping, square) > 0.08
}

// Takes a symbol's numbers as tenths, from an origin that's in tenths too. So each is rounded once,
// as a decimal in a caller's data would be.
fn in_tenths(symbol: Symbol, origin: (F64, F64)) -> Symbol {
  (x, y) = (origin.0 + symbol.x, origin.1 + symbol.y)
  Symbol { ..symbol, x: x / 10.0, y: y / 10.0, size: symbol.size / 10.0 }
}

// Each is far out along just one axis, but for the first two, which are in a map's meters.
const far_origins = [
  (5_000_001.0, 46_497_762.0),
  (-46_497_763.0, -5_000_002.0),
  (46_497_762.0, 0.0),
  (-46_497_762.0, 0.0),
  (0.0, 46_497_762.0),
  (0.0, -46_497_762.0),
]

test "squares that stand side by side on a map hide nothing" {
  south = Symbol.square(500000.1, 4649776.2, 0.1)
  north = Symbol.square(500000.1, 4649776.3, 0.1)
  expect hidden_share(south, north) == 0.0 and hidden_share(north, south) == 0.0
}

test "on a map, a symbol hides a twin that's one float away" {
  symbol =
    in_tenths(Symbol { shape: each(Shape.all), x: 0.0, y: 0.0, size: 1.0 }, each(far_origins))
  next = [symbol.x, symbol.y].map(at => F64.from_bits(at.bits() + 1))
  twin = Symbol { ..symbol, x: next[0], y: next[1] }
  expect hidden_share(symbol, twin) == 1.0 and hidden_share(twin, symbol) == 1.0
}

test "on a map, squares that overlap by more than rounding hide a side" {
  origin = each(far_origins)
  left = in_tenths(Symbol.square(0.0, 0.0, 1.0), origin)
  right = in_tenths(Symbol.square(1.0 - 1e-7, 0.0, 1.0), origin)
  expect hidden_share(left, right).is_near(0.25, 1e-6)
}

test "on a map, a square with its corner at a circle's center hides exactly a quarter" {
  origin = each(far_origins)
  circle = in_tenths(Symbol.circle(0.0, 0.0, 1.0), origin)
  square = in_tenths(Symbol.square(each(-1.0, 1.0), each(-1.0, 1.0), 2.0), origin)
  expect hidden_share(circle, square) == 0.25
}

test "at decimal positions on a map, every pair on a grid hides what it does at the origin" {
  lower = Symbol { shape: each(Shape.all), x: 0.0, y: 0.0, size: each(1.0, 2.0, 10.0) }
  (shape, origin) = (each(Shape.all), each(far_origins))
  for upper in grid_covers(shape) {
    exact = hidden_share(lower, upper)
    on_map = hidden_share(in_tenths(lower, origin), in_tenths(upper, origin))
    edges_meet = 0.0 < exact < 1.0 or has_corner_on_circle(upper, lower)
    expect on_map.is_near(exact, if edges_meet { 1e-7 } else { 0.0 })
  }
}

test "a label hides what a square would, at decimal positions too" {
  lower = Symbol { shape: each(Shape.all), x: 0.0, y: 0.0, size: each(1.0, 2.0, 10.0) }
  origin = each((0.0, 0.0), far_origins[0], far_origins[1])
  for upper in grid_covers(:square) {
    exact = hidden_share(lower, upper)
    expect share_in(spans_under_label(lower, sides_of(upper))) == exact

    on_map = spans_under_label(in_tenths(lower, origin), sides_of(in_tenths(upper, origin)))
    edges_meet = 0.0 < exact < 1.0 or has_corner_on_circle(upper, lower)
    expect share_in(on_map).is_near(exact, if edges_meet { 1e-7 } else { 0.0 })
  }
}

test "at decimal positions, a frame has as much of a symbol as it does on a grid" {
  symbol = Symbol { shape: each(Shape.all), x: 0.0, y: 0.0, size: each(2.0, 10.0) }
  (x, y) = each((3.0, 7.0), far_origins[0], far_origins[1])
  for frame in rectangles_on(grid_places).filter(frame => frame.has_area()) {
    moved = rectangle(
      ((x + frame.min_x) / 10.0, (x + frame.max_x) / 10.0),
      ((y + frame.min_y) / 10.0, (y + frame.max_y) / 10.0),
    )

    exact = share_in(spans_in_frame(symbol, frame))
    expect share_in(spans_in_frame(in_tenths(symbol, (x, y)), moved)).is_near(exact, 1e-7)
  }
}

// The seams between two covers, and between a cover and the frame's border.

// The inner cover has all of the symbol but a rim, and the outer one starts inside the inner one.
// The rim goes from far thinner than any rounding to far thicker.
test "nothing shows of a symbol that two squares cover between them, wherever they meet" {
  (x, y) = each((0.0, 0.0), (-122.4, 37.8), (500000.1, 4649776.2))
  lower = Symbol { shape: each(Shape.all), x, y, size: 0.1 }
  (right, up) = each(axes)
  (inner_size, outer_size) = (each(0.2, 200.0, 1e5), each(0.2, 200.0, 1e5))
  overlap = F64.epsilon() * (x.abs() + y.abs() + inner_size + outer_size)
  for power in -400..-20 {
    rim = lower.size * 1.1.powi(power)
    inner_offset = lower.size / 2.0 - rim - inner_size / 2.0
    outer_offset = lower.size / 2.0 - rim - overlap + outer_size / 2.0
    var showing = TickSet.whole()
    for (offset, size) in [(inner_offset, inner_size), (outer_offset, outer_size)] {
      cover = Symbol.square(x + right * offset, y + up * offset, size)
      for span in hidden_spans(lower, cover) { _ = showing.remove(span) }
    }

    expect showing.tick_count() == 0
  }
}

// The seam goes from far closer to the symbol's side or its middle than any rounding to far
// further. Each cover has a different allowance, since that goes by its size.
test "nothing shows through the seam between a small cover and a large one" {
  lower = Symbol { shape: each(Shape.all), x: 0.0, y: 0.0, size: 2.0 }
  (left_size, right_size) = (each(0.001, 0.5, 8.0), each(0.001, 0.5, 8.0))
  smallest = min(left_size, right_size)
  overlap = 8.0 * F64.epsilon()

  // A gap shows where it crosses an edge, so there's only one where it runs along a square's side.
  gap = if lower.shape is :square { each(0.0, 0.99e-9 * min(smallest, lower.size)) } else { 0.0 }
  for power in -400..-100 {
    rim = 1.1.powi(power)
    for (x, y, left_end) in [(1.0 - rim, 0.0, 1.0 - rim - gap), (rim, 1.0, rim)] {
      left = Symbol.square(left_end + overlap - left_size / 2.0, y, left_size)
      right = Symbol.square(x + right_size / 2.0, y, right_size)
      var showing = TickSet.whole()
      for cover in [left, right] { _ = showing.remove_all(hidden_spans(lower, cover)) }
      around_seam = hidden_spans(lower, Symbol.square(x, y, 0.9 * min(smallest, 1.0)))
      expect not showing.remove_all(around_seam)
    }
  }
}

test "a side doesn't show through a seam that rounding has opened along it" {
  y = each(37.8, 4649776.2)
  square = Symbol.square(0.0, y, 0.1)
  for floats in 0..40 {
    // The south cover is one float further from the north one than it should be.
    north = Symbol.square(0.0, F64.from_bits((y + 0.15).bits() - u64(floats)), 0.2)
    south = Symbol.square(0.0, F64.from_bits((north.y - 0.2).bits() - 1), 0.2)
    expect hidden_share(square, south) + hidden_share(square, north) > 1.0 - 1e-7
  }
}

// The cover is in the frame and flush with its border, which goes from far closer to the symbol's
// side than any rounding to far further.
test "no side shows between the frame's border and a cover, wherever they meet" {
  x = each(0.0, -122.4, 500000.1)
  symbol = Symbol.square(x, 0.0, 0.1)
  (cover_size, frame_size) = (each(0.2, 200.0, 1e5), each(0.2, 1e9))
  (direction, way) = (each(1.0, -1.0), each(1.0, -1.0))
  for power in -400..-20 {
    border = x + 0.05 + way * symbol.size * 1.1.powi(power)
    ends = [border, border + direction * frame_size].sorted()
    frame = rectangle((ends[0], ends[1]), (-frame_size, frame_size))
    overlap = F64.epsilon() * (x.abs() + cover_size)
    cover = Symbol.square(border + direction * (cover_size / 2.0 - overlap), 0.0, cover_size)
    for framed in spans_in_frame(symbol, frame).filter(span => span.start < span.end) {
      var unhidden = TickSet.whole()
      for span in hidden_spans(symbol, cover) { _ = unhidden.remove(span) }
      before = unhidden.tick_count()
      _ = unhidden.remove(framed)

      // The sides that cross the border may keep a tick, as each crossing is rounded by itself.
      expect before - unhidden.tick_count() <= 1
    }
  }
}

test "a side shows if a square falls short of it by three billionths of its size" {
  short = 3e-9 * 2.0
  (x, y) = each(axes)
  cover = Symbol.square(x * (1.0 + short), y * (1.0 + short), 4.0)
  expect hidden_share(Symbol.square(0.0, 0.0, 2.0), cover).is_near(0.75 - short / 4.0, 1e-9)
}
