// Tests that the pieces and shares that `arrange` returns are what a reader sees.
import math { pi }
import symbolstack { Piece, Symbol, arrange }

import ./helpers/charts { FewSymbols, GridDrawing, scattered, scattered_drawing }
import ./helpers/model {
  Drawing, Fate, is_inside, point_along, point_on, sample_fractions, sampled_share, total_length,
}
import ./helpers/stacks { bottom_layer, degrees_of, stack_of }

fn lies_on(point: (F64, F64), piece: Piece) -> Bool {
  match piece {
    :arc(arc) => {
      angle = (point.1 - arc.center.y).atan2(point.0 - arc.center.x)
      (angle - arc.start_angle).floor_mod(2.0 * pi) < arc.end_angle - arc.start_angle
    }
    :line(line) => {
      from_start = (line.from.x - point.0).hypot(line.from.y - point.1)
      to_end = (line.to.x - point.0).hypot(line.to.y - point.1)
      from_start + to_end < piece.length() + 1e-9
    }
  }
}

fn expect_what_a_reader_sees(drawing: Drawing) {
  stack = stack_of(drawing)
  for level, layer in stack.layers {
    expect layer.symbol == drawing.symbols[layer.index]
    above = stack.order()[level + 1..]
    pieces = layer.visible.map(piece => (piece, Fate.visible))
      + layer.hidden.map(piece => (piece, Fate.hidden))
      + layer.cropped.map(piece => (piece, Fate.cropped))

    // Each point of the edge is on just one piece, which is of the right kind.
    for fraction in sample_fractions(60) {
      point = point_on(layer.symbol, fraction)
      fates = pieces.filter(((piece, _)) => lies_on(point, piece)).map(((_, fate)) => fate)
      expect fates == [drawing.fate_of(point, above)]
    }

    // Each piece runs along the edge, and is of the right kind all the way.
    shrunk = Symbol { ..layer.symbol, size: layer.symbol.size - 1e-9 }
    for (piece, fate) in pieces {
      for fraction in [0.0123, 0.381966, 0.9876] {
        point = point_along(piece, fraction, layer.symbol)
        expect is_inside(point, layer.symbol) and not is_inside(point, shrunk)
        expect drawing.fate_of(point, above) == fate
      }
    }

    perimeter = layer.symbol.size * if layer.symbol.shape is :circle { pi } else { 4.0 }
    in_frame = total_length(layer.visible + layer.hidden)
    expect (in_frame + total_length(layer.cropped)).is_near(perimeter, 1e-9)
    expect layer.part_in_frame.is_near(in_frame / perimeter, 1e-9)
    expect drawing.frame is not none or layer.cropped.is_empty()

    if in_frame < 1e-6 * perimeter {
      expect layer.visible_share == 1.0
    } else {
      expect layer.visible_share.is_near(total_length(layer.visible) / in_frame, 1e-9)
      expect total_length(layer.visible).is_near(layer.visible_share * in_frame, 1e-9)
    }

    alone = stack_of(Drawing { ..drawing, symbols: [layer.symbol] })
    expect layer.share_on_top == alone.worst_share()
  }
}

test "the pieces are what a reader sees, on a grid" (grid: FewSymbols) {
  expect_what_a_reader_sees(Drawing { symbols: grid.map(item => item.symbol()) })
}

test "the pieces are what a reader sees, in a random heap" (seed: u32) {
  expect_what_a_reader_sees(Drawing { symbols: scattered(seed, 10, 4.0) })
}

test "the pieces are what a reader sees of a drawn chart, on a grid" (grid: GridDrawing) {
  expect_what_a_reader_sees(grid.drawing())
}

test "the pieces are what a reader sees of a drawn chart, in a random heap" (seed: u32) {
  expect_what_a_reader_sees(scattered_drawing(seed, 10, 5.0))
}

test "each share is what a reader sees" (seed: u32) {
  stack = arrange(scattered(seed, 10, 4.0))
  for level, layer in stack.layers {
    above = stack.layers[level + 1..].map(other => other.symbol)
    expect layer.visible_share.is_near(sampled_share(layer.symbol, above, 1000), 0.01)
  }
}

test "each of many small circles along an edge hides its own arc" {
  (count, size) = each((40, 6.0), (300, 0.5))
  beads = List.filled_by(count, i => {
    angle = 2.0 * pi * F64(i) / F64(count)
    Symbol.circle(50.0 * angle.cos(), 50.0 * angle.sin(), size)
  })

  layer = bottom_layer([Symbol.circle(0.0, 0.0, 100.0)] + beads)
  hidden_by_each = 2.0 * (size / 200.0).asin() / pi
  expect layer.visible_share.is_near(1.0 - F64(count) * hidden_by_each, 1e-7)
  expect layer.visible.size == count and layer.hidden.size == count
}

test "a far symbol hides the last sliver that a near one leaves" {
  sliver = each(1e-4, 1e-8)
  square = Symbol.square(0.0, 0.0, 2.0)

  // The circle covers three of the square's corners, and falls just short of the fourth.
  near = Symbol.circle(-0.1, -0.1, 2.0 * 1.1.hypot(1.1) - sliver)
  far = Symbol.square(11.0, 11.0, 21.0)
  expect 0.0 < bottom_layer([square, near]).visible_share < sliver
  expect bottom_layer([square, near, far]).visible_share == 0.0
}

test "a square's corners cut a circle's edge into arcs, and are all that shows from under it" {
  symbols = [Symbol.square(0.0, 0.0, 8.0), Symbol.circle(0.0, 0.0, 10.0)]
  stack = arrange(symbols)
  circle = stack.layers[0]
  expect stack.order() == [1, 0] and stack.layers[1].visible_share == 1.0
  expect circle.visible_share.is_near(0.819331, 1e-6)
  expect degrees_of(circle.visible).size == 4 and degrees_of(circle.hidden).size == 4

  square = bottom_layer(symbols)
  expect square.visible_share.is_near(0.25, 1e-9)
  expect square.visible.map(piece => piece.length().round_to(6)) == List.filled(8, 1.0)
  expect square.hidden.map(piece => piece.length().round_to(6)) == List.filled(4, 6.0)
}
