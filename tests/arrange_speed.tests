// Tests of `arrange` on large charts that a simple method would be too slow for. Each relies on a
// test's time limit.
import math { pi }
import random
import symbolstack { Requirement, Shape, Symbol, arrange }

import ./helpers/charts { rectangle }
import ./helpers/model { point_on }
import ./helpers/stacks { bottom_layer }

test "many symbols of size 0 in one place are stacked within the time limit" {
  expect arrange(List.filled(100_000, Symbol.circle(0.0, 0.0, 0.0))).worst_share() == 1.0
}

test "a large symbol with thousands along its edge is stacked within the time limit" {
  beads = List.filled_by(5000, i => {
    angle = 2.0 * pi * F64(i) / 5000.0
    Symbol.circle(angle.cos(), angle.sin(), 0.0012)
  })

  expect arrange([Symbol.circle(0.0, 0.0, 2.0)] + beads).worst_share().is_near(0.5, 1e-3)
}

test "no crowd along an edge is slow, whatever its shapes, overlaps and requirements" {
  large = Symbol { shape: each(Shape.all), x: 0.0, y: 0.0, size: 2.0 }
  (size, chained) = each((0.0004, 0), (0.001, 0), (0.0004, 2000))
  var rng = random.new(1)
  small = List.filled_by(16_000, i => {
    (x, y) = point_on(large, rng.float())
    Symbol { shape: Shape.all[i % 2], x, y, size: size * (0.5 + rng.float()) }
  })

  symbols = small + [large]
  stack = arrange(symbols, List.filled_by(chained, i => Requirement { below: i, above: i + 1 }))

  // However many estimates were made on the way, its share is a measured one.
  level = stack.order().find(small.size) else panic("every symbol is in the order")
  rest = stack.layers[level..].map(layer => layer.symbol)
  expect stack.layers[level].visible_share == bottom_layer(rest).visible_share
}

test "thousands of labels that each cover the whole chart are measured within the time limit" {
  row = List.filled_by(50_000, i => Symbol.circle(F64(i), 0.0, 0.5))
  labels = List.filled(50_000, rectangle((-1.0, 1e5), (-1.0, 1.0)))
  expect arrange(row, labels: labels).layers.all(layer => layer.share_on_top == 0.0)
}
