import math { pi }
import random

import ./tests/helpers/model { point_on }
import ./tests/helpers/stacks { bottom_layer }

test "each of many small circles along an edge hides its own arc" {
  (count, size) = each((40, 6.0), (300, 0.5))
  beads = List.filled_by(count, i => {
    angle = 2.0 * pi * F64(i) / F64(count)
    Symbol.circle(50.0 * angle.cos(), 50.0 * angle.sin(), size)
  })

  layer = bottom_layer([Symbol.circle(0.0, 0.0, 100.0)] + beads)
  hidden_by_each = 2.0 * (size / 200.0).asin() / pi
  expect layer.visible_share.is_near(1.0 - F64(count) * hidden_by_each, 1e-7)
  expect layer.visible.size == count and layer.hidden.size == count
}

test "a far symbol hides the last sliver that a near one leaves" {
  sliver = each(1e-4, 1e-8)
  square = Symbol.square(0.0, 0.0, 2.0)

  // The circle covers three of the square's corners, and falls just short of the fourth.
  near = Symbol.circle(-0.1, -0.1, 2.0 * 1.1.hypot(1.1) - sliver)
  far = Symbol.square(11.0, 11.0, 21.0)
  expect 0.0 < bottom_layer([square, near]).visible_share < sliver
  expect bottom_layer([square, near, far]).visible_share == 0.0
}

test "the badly hidden symbols are those under the threshold, worst first" {
  // The last square is required on top, and leaves about 27%, 14%, 50% and 0% of the others.
  symbols = [
    Symbol.square(9.0625, 0.0, 2.0),
    Symbol.circle(0.0, 9.1, 2.0),
    Symbol.square(0.0, -10.0, 2.0),
    Symbol.circle(0.0, 0.0, 2.0),
    Symbol.square(0.0, 0.0, 20.0),
  ]

  stack = arrange(symbols, List.filled_by(4, below => Requirement { below, above: 4 }))
  expect stack.badly_hidden().map(layer => layer.index) == [3, 1]
  expect stack.badly_hidden(0.5).map(layer => layer.index) == [3, 1, 0]
  expect stack.badly_hidden(1.0).map(layer => layer.index) == [3, 1, 0, 2]
  expect stack.badly_hidden(0.0).is_empty()
}

test "by default, a symbol is badly hidden just when less than a quarter of its edge shows" {
  // The covers leave one corner of the square showing, and the speck takes a millionth from that.
  square = Symbol.square(0.0, 0.0, 2.0)
  (west, south) = (Symbol.square(-2.0, 0.0, 4.0), Symbol.square(0.0, -2.0, 4.0))
  speck = Symbol.square(1.0, 0.5, 8e-6)
  on_top = [1, 2, 3].map(above => Requirement { below: 0, above })

  quarter = arrange([square, west, south], on_top[..2])
  expect quarter.worst_share() == 0.25 and quarter.badly_hidden().is_empty()

  less = arrange([square, west, south, speck], on_top)
  expect less.worst_share().is_near(0.25 - 1e-6, 1e-9)
  expect less.badly_hidden().map(layer => layer.index) == [0]
}

test "the example in the README" {
  symbols = [
    Symbol.circle(0.0, 0.0, 4.0),
    Symbol.square(2.0, 0.0, 3.0),
    Symbol.circle(2.2, 0.0, 2.6),
  ]
  stack = arrange(symbols, [Requirement { below: 2, above: 1 }])
  expect stack.order() == [0, 2, 1]
  expect stack.layers.map(layer => layer.visible_share.to_fixed(2)) == ["0.73", "0.00", "1.00"]
  expect stack.badly_hidden().map(layer => layer.index) == [2]
}

test "no symbols make an empty stack" {
  stack = arrange([])
  expect stack.layers.is_empty() and stack.worst_share() == 1.0
}

test "a symbol of size 0 neither hides nor is hidden" {
  dot = Symbol { shape: each(Shape.all), x: each(0.0, 1.0), y: 0.0, size: 0.0 }
  expect arrange([dot, dot, Symbol.circle(0.0, 0.0, 2.0)]).worst_share() == 1.0
}

test "many symbols of size 0 in one place are stacked within the time limit" {
  expect arrange(List.filled(100_000, Symbol.circle(0.0, 0.0, 0.0))).worst_share() == 1.0
}

test "a large symbol with thousands along its edge is stacked within the time limit" {
  beads = List.filled_by(5000, i => {
    angle = 2.0 * pi * F64(i) / 5000.0
    Symbol.circle(angle.cos(), angle.sin(), 0.0012)
  })

  expect arrange([Symbol.circle(0.0, 0.0, 2.0)] + beads).worst_share().is_near(0.5, 1e-3)
}

test "no crowd along an edge is slow, whatever its shapes, overlaps and requirements" {
  large = Symbol { shape: each(Shape.all), x: 0.0, y: 0.0, size: 2.0 }
  (size, chained) = each((0.0004, 0), (0.001, 0), (0.0004, 2000))
  var rng = random.new(1)
  small = List.filled_by(16_000, i => {
    (x, y) = point_on(large, rng.float())
    Symbol { shape: Shape.all[i % 2], x, y, size: size * (0.5 + rng.float()) }
  })

  symbols = small + [large]
  stack = arrange(symbols, List.filled_by(chained, i => Requirement { below: i, above: i + 1 }))

  // However many estimates were made on the way, its share is a measured one.
  level = stack.order().find(small.size) else panic("every symbol is in the order")
  rest = stack.layers[level..].map(layer => layer.symbol)
  expect stack.layers[level].visible_share == bottom_layer(rest).visible_share
}
