// Tests of `arrange` where rounding could decide the answer: edges that coincide, seams between
// covers, and very small symbols.
import symbolstack { Rectangle, Requirement, Shape, Symbol, arrange }

import ./helpers/charts { first_below_second }
import ./helpers/model { total_length }
import ./helpers/stacks { bottom_layer, shares_by_level }

test "on a map, a block of squares that stand side by side shows every edge" {
  block = List.filled_by(100, i => {
    Symbol.square(F64(5_000_001 + i % 10) / 10.0, F64(46_497_762 + i / 10) / 10.0, 0.1)
  })

  expect arrange(block).layers.all(layer => layer.visible_share == 1.0 and layer.hidden.is_empty())
}

test "squares on a grid that's worked out across the origin show every edge" {
  grid = List.filled_by(101 * 101, i => {
    Symbol.square(-5.0 + 0.1 * F64(i % 101), -5.0 + 0.1 * F64(i / 101), 0.1)
  })

  row = List.filled_by(3601, i => Symbol.square(-180.0 + 0.1 * F64(i), 0.0, 0.1))
  stack = arrange(each(grid, row))
  expect stack.layers.count(layer => layer.visible_share < 1.0 or layer.hidden.size > 0) == 0
}

// In the next two, 0.10000000000000053 is what -5.0 + 0.1 * 51.0 comes to.
test "a square whose x carries rounding is flush with its neighbor, a label and the frame" {
  square = Symbol.square(0.10000000000000053, 0.0, 0.1)
  pair = arrange([square, Symbol.square(0.2, 0.0, 0.1)])
  expect pair.order() == [0, 1] and pair.worst_share() == 1.0

  label = Rectangle { min_x: 0.15, min_y: -0.05, max_x: 0.25, max_y: 0.05 }
  expect arrange([square], labels: [label]).worst_share() == 1.0

  frame = Rectangle { min_x: 0.05, min_y: -0.05, max_x: 0.15, max_y: 0.05 }
  expect arrange([square], frame: frame).layers[0].part_in_frame == 1.0
}

test "a circle whose x carries rounding is hidden by its twin" {
  stack = arrange([Symbol.circle(0.10000000000000053, 0.0, 0.1), Symbol.circle(0.1, 0.0, 0.1)])
  expect stack.order() == [0, 1] and shares_by_level(stack) == [0.0, 1.0]
  expect stack.badly_hidden().map(layer => layer.index) == [0]
}

test "squares that overlap by a millionth hide a side" {
  layer = bottom_layer([Symbol.square(0.0, 0.0, 1.0), Symbol.square(0.999999, 0.0, 1.0)])
  expect layer.visible_share.is_near(0.7499995, 1e-9)
}

test "an outline hides nothing if it reaches in by half a billionth, but a side by a millionth" {
  square = Symbol.square(0.0, 0.0, 1.0)
  flush = arrange([square, Symbol.square(1.4999999995, 0.0, 1.0)], first_below_second, 1.0)
  expect flush.layers[0].visible_share == 1.0 and flush.layers[0].hidden.is_empty()

  overlapping = arrange([square, Symbol.square(1.499999, 0.0, 1.0)], first_below_second, 1.0)
  expect overlapping.layers[0].visible_share.is_near(0.7499995, 1e-9)
}

test "on a map, no more than rounding shows through the seam between two covers" {
  on_top = [Requirement { below: 0, above: 1 }, Requirement { below: 0, above: 2 }]
  shape = each(Shape.all)
  for row in 46_497_762..46_497_772 {
    symbols = [
      Symbol { shape, x: 500000.1, y: (F64(row) + 0.5) / 10.0, size: 0.08 },
      Symbol.square(500000.1, F64(row) / 10.0, 0.1),
      Symbol.square(500000.1, F64(row + 1) / 10.0, 0.1),
    ]

    // Floats are about 1e-9 apart here, and the seam crosses the edge twice.
    expect total_length(arrange(symbols, on_top).layers[0].visible) < 2e-9
  }
}

test "a square whose side lies under the seam between two covers is wholly hidden" {
  square = Symbol.square(0.0, 0.0, 0.1)
  right = Symbol.square(100.05, 0.0, 200.0)
  left = Symbol.square(right.x - right.size / 2.0 - 0.1, 0.0, 0.2)
  on_top = [Requirement { below: 0, above: 1 }, Requirement { below: 0, above: 2 }]
  stack = arrange([square, left, right], on_top)
  expect stack.worst_share() == 0.0
  expect stack.badly_hidden().map(layer => layer.index) == [0]
}

test "the smallest circle is hidden by its cover" {
  stack = arrange(
    [Symbol.circle(0.0, 0.0, 5e-324), Symbol.circle(0.0, 0.0, 1.0)],
    [Requirement { below: 0, above: 1 }],
  )

  expect stack.layers[0].visible_share == 0.0
  expect stack.badly_hidden().map(layer => layer.index) == [0]
}

test "a very small square on its cover's side is half hidden" {
  speck = Symbol.square(1.0, 0.0, each(1e-15, 1e-17))
  expect bottom_layer([speck, Symbol.square(0.0, 0.0, 2.0)]).visible_share == 0.5
}
