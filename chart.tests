// Tests of charts as they're drawn, through the package's own interface.
import math { pi }

import ./model {
  Drawing, Fate, GridDrawing, all_orders, point_along, point_on, rectangle, sample_fractions,
  scattered_drawing, total_length,
}
import ./symbolstack { Layer, Line, Piece, Point, Problem, Requirement, Shape, Stack, arrange }

const two_squares = [Symbol.square(0.0, 0.0, 4.0), Symbol.square(3.0, 0.0, 4.0)]
const first_below_second = [Requirement { below: 0, above: 1 }]

fn layer_for(stack: Stack, index: Int) -> Layer {
  stack.layers.first_where(layer => layer.index == index) else panic("every symbol is stacked")
}

// The shares by index, and not by level.
fn shares(stack: Stack) -> List<F64> {
  List.filled_by(stack.layers.size, index => layer_for(stack, index).visible_share)
}

fn line(from: (F64, F64), to: (F64, F64)) -> Piece {
  :line(Line { from: Point { x: from.0, y: from.1 }, to: Point { x: to.0, y: to.1 } })
}

fn stack_of(drawing: Drawing, required: [Requirement] = []) -> Stack {
  arrange(drawing.symbols, required, drawing.outline_width, drawing.labels)
}

fn lies_on(point: (F64, F64), piece: Piece) -> Bool {
  match piece {
    :arc(arc) => {
      angle = (point.1 - arc.center.y).atan2(point.0 - arc.center.x)
      (angle - arc.start_angle).floor_mod(2.0 * pi) < arc.end_angle - arc.start_angle
    }
    :line(line) => {
      from_start = (line.from.x - point.0).hypot(line.from.y - point.1)
      to_end = (line.to.x - point.0).hypot(line.to.y - point.1)
      from_start + to_end < piece.length() + 1e-9
    }
  }
}

fn expect_what_a_reader_sees(drawing: Drawing) {
  stack = stack_of(drawing)
  for level, layer in stack.layers {
    expect layer.symbol == drawing.symbols[layer.index]
    above = stack.order()[level + 1..]
    pieces = layer.visible.map(piece => (piece, Fate.visible))
      + layer.hidden.map(piece => (piece, Fate.hidden))

    // Each point of the edge is on just one piece, which is of the right kind.
    for fraction in sample_fractions(60) {
      point = point_on(layer.symbol, fraction)
      fates = pieces.filter(((piece, _)) => lies_on(point, piece)).map(((_, fate)) => fate)
      expect fates == [drawing.fate_of(point, above)]
    }

    for (piece, fate) in pieces {
      for fraction in [0.0123, 0.381966, 0.9876] {
        expect drawing.fate_of(point_along(piece, fraction, layer.symbol), above) == fate
      }
    }

    perimeter = layer.symbol.size * if layer.symbol.shape is :circle { pi } else { 4.0 }
    expect total_length(layer.visible + layer.hidden).is_near(perimeter, 1e-9)
    expect layer.visible_share.is_near(total_length(layer.visible) / perimeter, 1e-9)

    alone = stack_of(Drawing { ..drawing, symbols: [layer.symbol] })
    expect layer.share_on_top == alone.worst_share()
  }
}

test "the pieces and shares are what a reader sees, on a grid" (grid: GridDrawing) {
  expect_what_a_reader_sees(grid.drawing())
}

test "the pieces and shares are what a reader sees, in a random heap" (seed: u32) {
  expect_what_a_reader_sees(scattered_drawing(seed, 10, 5.0))
}

// Requirements that leave only one order measure that order.
fn worst_share_in(drawing: Drawing, order: [Int]) -> F64 {
  chain = List.filled_by(max(order.size - 1, 0), i => {
    Requirement { below: order[i], above: order[i + 1] }
  })

  stack_of(drawing, chain).worst_share()
}

test "no order is better as it's drawn, on a grid" (grid: GridDrawing) {
  drawing = grid.drawing()
  expect all_orders(drawing.symbols.size).map(order => worst_share_in(drawing, order)).max()
    == stack_of(drawing).worst_share()
}

test "no permitted order is better as it's drawn, in a random heap" (seed: u32) {
  drawing = scattered_drawing(seed, 5, 3.0)
  permitted = all_orders(5).filter(order => order.first_where(index => index <= 1) == 0)
  stack = stack_of(drawing, first_below_second)
  expect permitted.has(stack.order())
  expect permitted.map(order => worst_share_in(drawing, order)).max() == stack.worst_share()
}

test "an outline hides more, but the edge under it keeps its size" {
  expect shares(arrange(two_squares)) == [10.0 / 16.0, 1.0]

  stack = arrange(two_squares, outline_width: 1.0)
  expect stack.order() == [0, 1] and shares(stack) == [9.0 / 16.0, 1.0]
  expect stack.layers.map(layer => layer.symbol) == two_squares
  expect stack.layers[0].hidden
    == [line((2.0, -2.0), (2.0, 2.0)), line((2.0, 2.0), (0.5, 2.0)), line((0.5, -2.0), (2.0, -2.0))]
}

test "the outline of a smaller circle can bury a larger one" {
  circles = [Symbol.circle(0.0, 0.0, 10.0), Symbol.circle(0.0, 0.0, 9.0)]
  thin = arrange(circles, outline_width: 0.5)
  expect thin.order() == [0, 1] and shares(thin) == [1.0, 1.0]

  thick = arrange(circles, outline_width: 1.0)
  expect thick.order() == [0, 1] and shares(thick) == [0.0, 1.0]
  expect thick.badly_hidden().map(layer => layer.index) == [0]
  expect thick.layers[0].share_on_top == 1.0
}

test "an outline reaches a symbol that its own symbol doesn't" {
  apart = [Symbol.square(0.0, 0.0, 4.0), Symbol.square(5.0, 0.0, 4.0)]
  expect shares(arrange(apart, outline_width: 2.0)) == [1.0, 1.0]
  expect shares(arrange(apart, outline_width: 4.0)) == [10.0 / 16.0, 1.0]
}

test "a symbol of size 0 has no outline" {
  dot = Symbol { shape: each(Shape.all), x: 2.0, y: 0.0, size: 0.0 }
  expect shares(arrange([two_squares[0], dot], first_below_second, 3.0)) == [1.0, 1.0]
  expect shares(arrange([dot, two_squares[0]], first_below_second, 3.0)) == [1.0, 1.0]
}

test "a width that's negative or isn't finite is refused, even with no symbols" {
  outline_width = each(-1.0, -5e-324, F64.nan(), F64.infinity(), -F64.infinity())
  expect arrange(two_squares[..each(0, 2)], [], outline_width) fails :invalid_outline_width
  expect shares(arrange(two_squares, outline_width: -0.0)) == [10.0 / 16.0, 1.0]
  expect "{Problem.invalid_outline_width}"
    == "the outline width is negative, too large or not a number"
}

test "an outline may reach nearly to the largest float, but not past it" {
  most = F64.max_value()
  (x, size) = each((0.75 * most, 1.0), (-0.75 * most, 1.0), (0.0, 0.5 * most))
  symbols = [
    Symbol.circle(0.0, 0.0, 1.0),
    Symbol.square(x, 0.0, size),
    Symbol.circle(most, 0.0, 0.0),
  ]
  expect arrange(symbols, outline_width: 0.49 * most) succeeds
  expect arrange(symbols, outline_width: 0.51 * most) fails :invalid_outline_width
}

test "a label counts against a symbol, even on top" {
  labels = [rectangle((-3.0, -1.0), (-3.0, 3.0))]
  stack = arrange(two_squares, labels: labels)
  expect stack.order() == [1, 0] and shares(stack) == [10.0 / 16.0, 10.0 / 16.0]
  expect stack.layers.map(layer => layer.share_on_top) == [1.0, 10.0 / 16.0]

  forced = arrange(two_squares, first_below_second, labels: labels)
  expect forced.layers[0].visible_share == 0.25 and forced.badly_hidden().is_empty()
  expect forced.layers[0].share_on_top == 10.0 / 16.0
}

test "a label has no outline, and one with no area hides nothing" {
  label = each(
    rectangle((2.0, 9.0), (-9.0, 9.0)),
    rectangle((2.0, 2.0), (-9.0, 9.0)),
    rectangle((-9.0, 9.0), (-2.0, -2.0)),
    rectangle((2.0 - 1e-10, 2.0 - 1e-10), (-9.0, 9.0)),
  )

  stack = arrange(two_squares[..1], [], 1.0, [label])
  expect stack.worst_share() == 1.0 and stack.layers[0].hidden.is_empty()
}

test "a label doesn't hide a symbol of size 0" {
  dot = Symbol { shape: each(Shape.all), x: 0.0, y: 0.0, size: 0.0 }
  layer = arrange([dot], labels: [rectangle((-1.0, 1.0), (-1.0, 1.0))]).layers[0]
  expect layer.visible_share == 1.0 and layer.share_on_top == 1.0 and layer.hidden.is_empty()
}

test "the first label that can't be drawn is refused" {
  good = (0.0, 1.0)
  inf = F64.infinity()
  extent = each((1.0, 0.0), (-inf, 0.0), (0.0, inf), (F64.nan(), 0.0), (0.0, F64.nan()))
  bad = each(rectangle(extent, good), rectangle(good, extent))
  expect arrange([], labels: [rectangle(good, good), bad, bad]) fails :invalid_label(1)
  expect "{Problem.invalid_label(1)}"
    == "label 1 has a minimum over its maximum, or doesn't lie at finite coordinates"
}
