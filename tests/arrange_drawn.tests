// Tests of `arrange` with outlines, labels and a frame.
import math { pi }
import symbolstack { Shape, Symbol, arrange }

import ./helpers/charts { first_below_second, rectangle, two_squares }
import ./helpers/model { total_length }
import ./helpers/stacks { degrees_of, line, shares_by_index }

test "an outline hides more, but the edge under it keeps its size" {
  expect shares_by_index(arrange(two_squares)) == [10.0 / 16.0, 1.0]

  stack = arrange(two_squares, outline_width: 1.0)
  expect stack.order() == [0, 1] and shares_by_index(stack) == [9.0 / 16.0, 1.0]
  expect stack.layers.map(layer => layer.symbol) == two_squares
  expect stack.layers[0].hidden
    == [line((2.0, -2.0), (2.0, 2.0)), line((2.0, 2.0), (0.5, 2.0)), line((0.5, -2.0), (2.0, -2.0))]
}

test "the outline of a smaller circle can bury a larger one" {
  circles = [Symbol.circle(0.0, 0.0, 10.0), Symbol.circle(0.0, 0.0, 9.0)]
  thin = arrange(circles, outline_width: 0.5)
  expect thin.order() == [0, 1] and shares_by_index(thin) == [1.0, 1.0]

  thick = arrange(circles, outline_width: 1.0)
  expect thick.order() == [0, 1] and shares_by_index(thick) == [0.0, 1.0]
  expect thick.badly_hidden().map(layer => layer.index) == [0]
  expect thick.layers[0].share_on_top == 1.0
}

test "a circle's outline widens the arc that it hides" {
  circles = [Symbol.circle(0.0, 0.0, 2.0), Symbol.circle(1.0, 0.0, 1.0)]
  lower = arrange(circles, first_below_second, 1.0).layers[0]
  expect lower.visible_share.is_near(2.0 / 3.0, 1e-9)
  expect degrees_of(lower.visible) == [(60.0, 300.0)]
  expect degrees_of(lower.hidden) == [(300.0, 420.0)]
}

test "an outline reaches a symbol that its own symbol doesn't" {
  apart = [Symbol.square(0.0, 0.0, 4.0), Symbol.square(5.0, 0.0, 4.0)]
  expect shares_by_index(arrange(apart, outline_width: 2.0)) == [1.0, 1.0]
  expect shares_by_index(arrange(apart, outline_width: 4.0)) == [10.0 / 16.0, 1.0]
}

test "a label counts against a symbol, even on top" {
  labels = [rectangle((-3.0, -1.0), (-3.0, 3.0))]
  stack = arrange(two_squares, labels: labels)
  expect stack.order() == [1, 0] and shares_by_index(stack) == [10.0 / 16.0, 10.0 / 16.0]
  expect stack.layers.map(layer => layer.share_on_top) == [1.0, 10.0 / 16.0]

  forced = arrange(two_squares, first_below_second, labels: labels)
  expect forced.layers[0].visible_share == 0.25 and forced.badly_hidden().is_empty()
  expect forced.layers[0].share_on_top == 10.0 / 16.0
}

test "a label has no outline, and one with no area hides nothing" {
  label = each(
    rectangle((2.0, 9.0), (-9.0, 9.0)),
    rectangle((2.0, 2.0), (-9.0, 9.0)),
    rectangle((-9.0, 9.0), (-2.0, -2.0)),
    rectangle((2.0 - 1e-10, 2.0 - 1e-10), (-9.0, 9.0)),
    rectangle((2.0 - 6e-9, 2.0 - 6e-9), (-9.0, 9.0)),
  )

  stack = arrange(two_squares[..1], [], 1.0, [label])
  expect stack.worst_share() == 1.0 and stack.layers[0].hidden.is_empty()
}

test "cropped edge doesn't count for or against a symbol" {
  stack = arrange(two_squares, frame: rectangle((1.5, 10.0), (-10.0, 10.0)))
  expect stack.order() == [1, 0] and shares_by_index(stack) == [1.0, 10.0 / 11.0]
  expect stack.layers.map(layer => layer.part_in_frame) == [11.0 / 16.0, 5.0 / 16.0]

  lower = stack.layers[0]
  expect total_length(lower.visible) == 10.0 and total_length(lower.hidden) == 1.0
  expect total_length(lower.cropped) == 5.0
}

test "a symbol that's out of view is still stacked, and hides what's beneath it" {
  circles = [
    Symbol.circle(0.0, 0.0, 2.0),
    Symbol.circle(0.0, 0.0, 100.0),
    Symbol.circle(50.0, 50.0, 4.0),
  ]
  frame = rectangle((-5.0, 5.0), (-5.0, 5.0))
  stack = arrange(circles, frame: frame)
  expect stack.order() == [1, 2, 0] and shares_by_index(stack) == [1.0, 1.0, 1.0]
  for layer in stack.layers[..2] {
    expect layer.part_in_frame == 0.0 and layer.share_on_top == 1.0
    expect layer.visible.is_empty() and layer.hidden.is_empty() and layer.cropped.size == 1
  }

  forced = arrange(circles, first_below_second, frame: frame)
  expect forced.order() == [2, 0, 1] and forced.worst_share() == 0.0
  expect forced.badly_hidden().map(layer => layer.index) == [0]
}

test "edge on the border is in the frame only if its symbol is, but an outline reaches in" {
  squares = [Symbol.square(2.0, 2.0, 4.0), Symbol.square(6.0, 2.0, 4.0)]
  frame = rectangle((0.0, 4.0), (0.0, 4.0))
  stack = arrange(squares, frame: frame)
  expect stack.order() == [0, 1] and shares_by_index(stack) == [1.0, 1.0]
  expect stack.layers.map(layer => layer.part_in_frame) == [1.0, 0.0]

  outlined = arrange(squares, outline_width: 1.0, frame: frame)
  expect outlined.order() == [1, 0] and shares_by_index(outlined) == [1.0, 1.0]
  expect shares_by_index(arrange(squares, first_below_second, 1.0, frame: frame))
    == [11.0 / 16.0, 1.0]
}

test "edge under two labels is only hidden once, with a frame or without" {
  square = [Symbol.square(0.0, 0.0, 4.0)]
  labels = [rectangle((0.0, 3.0), (-3.0, 3.0)), rectangle((-3.0, 3.0), (0.0, 3.0))]
  stack = arrange(square, labels: labels)
  expect stack.layers[0].visible_share == 0.25 and stack.layers[0].share_on_top == 0.25
  expect stack.badly_hidden().is_empty()

  framed = arrange(square, labels: labels, frame: rectangle((-3.0, 1.0), (-3.0, 3.0))).layers[0]
  expect framed.part_in_frame == 0.625
  expect framed.visible_share == 0.4 and framed.share_on_top == 0.4
}

test "a narrow frame keeps two arcs of a circle, and a label hides one of them" {
  circle = arrange(
    [Symbol.circle(0.0, 0.0, 4.0)],
    labels: [rectangle((0.0, 10.0), (-10.0, 10.0))],
    frame: rectangle((-10.0, 10.0), (-1.0, 1.0)),
  ).layers[0]

  expect circle.part_in_frame.is_near(1.0 / 3.0, 1e-9) and circle.visible_share.is_near(0.5, 1e-9)
  expect degrees_of(circle.visible) == [(150.0, 210.0)]
  expect degrees_of(circle.hidden) == [(330.0, 390.0)]
  expect degrees_of(circle.cropped) == [(30.0, 150.0), (210.0, 330.0)]
}

test "an outline, a label and a frame all take from one circle" {
  stack = arrange(
    [Symbol.circle(0.0, 0.0, 4.0), Symbol.square(0.0, -4.0, 5.0)],
    first_below_second,
    outline_width: 1.0,
    labels: [rectangle((-10.0, 10.0), (1.0, 10.0))],
    frame: rectangle((0.0, 10.0), (-10.0, 10.0)),
  )

  (circle, square) = (stack.layers[0], stack.layers[1])
  expect circle.part_in_frame == 0.5 and circle.visible_share.is_near(1.0 / 3.0, 1e-9)
  expect circle.share_on_top.is_near(2.0 / 3.0, 1e-9)
  expect degrees_of(circle.visible) == [(330.0, 390.0)]
  expect degrees_of(circle.hidden) == [(30.0, 90.0), (270.0, 330.0)]
  expect degrees_of(circle.cropped) == [(90.0, 270.0)]
  expect square.part_in_frame == 0.5 and square.visible_share == 1.0
}

test "a symbol is out of view just when under a millionth of its edge is in the frame" {
  (part, share) = each((0.999e-6, 1.0), (1.001e-6, 0.0))
  (shape, far) = (each(Shape.all), each(9.0, F64.max_value()))
  frame = match shape {
    :circle => rectangle((0.0, far), (-(pi * part).sin(), (pi * part).sin()))
    :square => rectangle((1.0 - 4.0 * part, far), (1.0 - 4.0 * part, far))
  }

  stack = arrange([Symbol { shape, x: 0.0, y: 0.0, size: 2.0 }], labels: [frame], frame: frame)
  layer = stack.layers[0]
  expect layer.visible_share == share and layer.share_on_top == share
  expect layer.part_in_frame.is_near(part, 1e-9)
  expect layer.visible.is_empty() and not layer.hidden.is_empty()
}
