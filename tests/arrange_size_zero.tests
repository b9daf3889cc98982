// Tests of `arrange` on symbols of size 0.
import symbolstack { Problem, Requirement, Shape, Symbol, arrange }

import ./helpers/charts { first_below_second, rectangle, two_squares }
import ./helpers/stacks { shares_by_index }

test "a symbol of size 0 neither hides nor is hidden" {
  dot = Symbol { shape: each(Shape.all), x: each(0.0, 1.0), y: 0.0, size: 0.0 }
  expect arrange([dot, dot, Symbol.circle(0.0, 0.0, 2.0)]).worst_share() == 1.0
}

test "a symbol of size 0 has no outline" {
  dot = Symbol { shape: each(Shape.all), x: 2.0, y: 0.0, size: 0.0 }
  expect shares_by_index(arrange([two_squares[0], dot], first_below_second, 3.0)) == [1.0, 1.0]
  expect shares_by_index(arrange([dot, two_squares[0]], first_below_second, 3.0)) == [1.0, 1.0]
}

test "a label doesn't hide a symbol of size 0" {
  dot = Symbol { shape: each(Shape.all), x: 0.0, y: 0.0, size: 0.0 }
  layer = arrange([dot], labels: [rectangle((-1.0, 1.0), (-1.0, 1.0))]).layers[0]
  expect layer.visible_share == 1.0 and layer.share_on_top == 1.0 and layer.hidden.is_empty()
}

test "a symbol of size 0 is in the frame if its center is in or on it" {
  (x, y, part) =
    each((0.5, 1.0, 1.0), (0.0, 0.0, 1.0), (1.0, 2.0, 1.0), (-5e-324, 1.0, 0.0), (0.5, 2.1, 0.0))
  dot = Symbol { shape: each(Shape.all), x, y, size: 0.0 }
  layer = arrange([dot], [], 1.0, frame: rectangle((0.0, 1.0), (0.0, 2.0))).layers[0]
  expect layer.part_in_frame == part and layer.visible_share == 1.0 and layer.share_on_top == 1.0
  expect (layer.visible + layer.hidden + layer.cropped).is_empty()
  expect arrange([dot]).layers[0].part_in_frame == 1.0
}

test "a chain of requirements runs through a symbol of size 0, and so does a cycle" {
  circles = [
    Symbol.circle(0.0, 0.0, 2.0),
    Symbol.circle(9.0, 9.0, 0.0),
    Symbol.circle(0.0, 0.0, 6.0),
  ]
  required = [(0, 1), (1, 2), (2, 0)].map(((below, above)) => Requirement { below, above })
  highlighted = each(List<Int>(), [0])
  stack = arrange(circles, required[..2], highlighted: highlighted)
  expect stack.order() == [0, 1, 2] and shares_by_index(stack) == [0.0, 1.0, 1.0]

  expect arrange(circles, required, highlighted: highlighted) fails :circular([0, 1, 2])
  expect "{Problem.circular([0, 1, 2])}"
    == "the required order is circular: 0 below 1 below 2 below 0"
}
