// Tests of what `arrange` refuses, and of which error it reports.
import symbolstack { Problem, Requirement, Shape, Symbol, arrange }

import ./helpers/charts { first_below_second, rectangle, scattered, two_squares }
import ./helpers/model { Drawing }
import ./helpers/stacks { shares_by_index, stack_of }

test "a symbol that can't be drawn is refused" {
  bad = each(
    Symbol.circle(0.0, 0.0, -1.0),
    Symbol.circle(0.0, 0.0, F64.nan()),
    Symbol.circle(0.0, 0.0, F64.infinity()),
    Symbol.square(F64.nan(), 0.0, 1.0),
    Symbol.square(0.0, -F64.infinity(), 1.0),
    Symbol.square(0.0, F64.max_value(), F64.max_value()),
  )

  expect arrange([Symbol.circle(0.0, 0.0, 1.0), bad]) fails :invalid_symbol(1)
}

test "a symbol may reach nearly to the largest float on any side, but not past it" {
  far = 0.75 * F64.max_value()
  (x, y) = each((far, 0.0), (-far, 0.0), (0.0, far), (0.0, -far))
  symbol = Symbol { shape: each(Shape.all), x, y, size: 0.49 * F64.max_value() }
  expect arrange([symbol]).worst_share() == 1.0
  expect arrange([Symbol { ..symbol, size: 0.51 * F64.max_value() }]) fails :invalid_symbol(0)
}

test "a requirement for a symbol that doesn't exist is refused" {
  missing = each(-1, 2, Int.max_value())
  bad = each(Requirement { below: missing, above: 0 }, Requirement { below: 0, above: missing })
  required = [Requirement { below: 0, above: 1 }, bad]
  expect arrange(scattered(1, 2, 2.0), required) fails :invalid_requirement(1)
}

test "a width that's negative or isn't finite is refused, even with no symbols" {
  outline_width = each(-1.0, -5e-324, F64.nan(), F64.infinity(), -F64.infinity())
  expect arrange(two_squares[..each(0, 2)], [], outline_width) fails :invalid_outline_width
  expect shares_by_index(arrange(two_squares, outline_width: -0.0)) == [10.0 / 16.0, 1.0]
  expect "{Problem.invalid_outline_width}"
    == "the outline width is negative, too large or not a number"
}

test "an outline may reach nearly to the largest float, but not past it" {
  most = F64.max_value()
  (x, size) = each((0.75 * most, 1.0), (-0.75 * most, 1.0), (0.0, 0.5 * most))
  symbols = [
    Symbol.circle(0.0, 0.0, 1.0),
    Symbol.square(x, 0.0, size),
    Symbol.circle(most, 0.0, 0.0),
  ]
  expect arrange(symbols, outline_width: 0.49 * most) succeeds
  expect arrange(symbols, outline_width: 0.51 * most) fails :invalid_outline_width
}

test "a frame has to be finite, and have some area" {
  inf = F64.infinity()
  extent = each((1.0, 1.0), (1.0, 0.0), (-inf, 0.0), (0.0, inf), (F64.nan(), 0.0), (0.0, F64.nan()))
  frame = each(rectangle(extent, (0.0, 1.0)), rectangle((0.0, 1.0), extent))
  expect arrange([], frame: frame) fails :invalid_frame
  expect "{Problem.invalid_frame}" == "the frame has no area, or doesn't lie at finite coordinates"
}

test "the first label that can't be drawn is refused" {
  good = (0.0, 1.0)
  inf = F64.infinity()
  extent = each((1.0, 0.0), (-inf, 0.0), (0.0, inf), (F64.nan(), 0.0), (0.0, F64.nan()))
  bad = each(rectangle(extent, good), rectangle(good, extent))
  expect arrange([], labels: [rectangle(good, good), bad, bad]) fails :invalid_label(1)
  expect "{Problem.invalid_label(1)}"
    == "label 1 has a minimum over its maximum, or doesn't lie at finite coordinates"
}

test "the first highlight that isn't a symbol is refused, after a label and before a cycle" {
  circles = [Symbol.circle(0.0, 0.0, 2.0), Symbol.circle(5.0, 0.0, 2.0)]
  labels = [rectangle((2.0, 1.0), (0.0, 1.0))]
  expect arrange(circles, labels: labels, highlighted: [0, 2, -1]) fails :invalid_label(0)
  expect arrange(circles, highlighted: [0, 2, -1]) fails :invalid_highlight(1)
  expect arrange(circles, highlighted: [0, -1]) fails :invalid_highlight(1)
  expect arrange(circles, highlighted: [0]).order() == [1, 0]

  cycle = [Requirement { below: 0, above: 0 }]
  expect arrange(circles, cycle, highlighted: [1, 1, Int.max_value()]) fails :invalid_highlight(2)
  expect arrange(circles, cycle, highlighted: [each(0, 1)]) fails :circular([0])
  expect arrange([], highlighted: [0]) fails :invalid_highlight(0)
  expect "{Problem.invalid_highlight(1)}" == "highlight 1 names a symbol that isn't in the list"
}

test "a cycle is reported without the symbols that only lead to it or from it" {
  required =
    [(0, 1), (1, 2), (2, 3), (3, 1), (3, 4)].map(((below, above)) => Requirement { below, above })
  expect arrange(scattered(1, 5, 99.0), required) fails :circular([1, 2, 3])
  expect "{Problem.circular([1, 2, 3])}"
    == "the required order is circular: 1 below 2 below 3 below 1"
}

test "a symbol can't be below itself" {
  expect arrange(scattered(1, 2, 2.0), [Requirement { below: 1, above: 1 }]) fails :circular([1])
}

test "the first bad symbol is reported, or else the first bad requirement, or else a cycle" {
  (good, bad) = (Symbol.circle(0.0, 0.0, 1.0), Symbol.circle(0.0, 0.0, -1.0))
  required =
    [(0, 1), (1, 0), (0, 9), (2, 3), (9, 0)].map(((below, above)) => Requirement { below, above })
  expect arrange([good, bad, good, bad], required) fails :invalid_symbol(1)
  expect arrange([good, good, good, good], required) fails :invalid_requirement(2)
  expect arrange([good, good, good, good], required[..2]) fails :circular([0, 1])
}

test "after a bad requirement comes the width, the frame, a label and then a cycle" {
  circle: List<Symbol> = [Symbol.circle(0.0, 0.0, 2.0)]
  cycle = [Requirement { below: 0, above: 0 }]
  frame = rectangle((3.0, 3.0), (0.0, 1.0))
  labels = [rectangle((0.0, 0.0), (-5.0, 5.0)), rectangle((2.0, 1.0), (-5.0, 5.0))]
  expect arrange(circle, first_below_second, -1.0, labels, frame) fails :invalid_requirement(0)
  expect arrange(circle, cycle, -1.0, labels, frame) fails :invalid_outline_width
  expect arrange(circle, cycle, 0.0, labels, frame) fails :invalid_frame
  expect arrange(circle, cycle, 0.0, labels) fails :invalid_label(1)
  expect arrange(circle, cycle, 0.0, labels[..1]) fails :circular([0])
  expect arrange(circle, [], 0.0, labels[..1]).worst_share() == 1.0
}

test "an error says which symbol or requirement is at fault" {
  expect "{Problem.invalid_symbol(3)}"
    == "symbol 3 has a negative size, or doesn't lie at finite coordinates"
  expect "{Problem.invalid_requirement(4)}" == "requirement 4 names a symbol that isn't in the list"
}

test "any floats are either refused or stacked" (symbols: List<Symbol>) {
  valid = symbols.filter(symbol => symbol.is_valid())
  if valid.size < symbols.size { expect arrange(symbols) fails :invalid_symbol(_) }
  expect arrange(valid).layers.count(layer => 0.0 <= layer.visible_share <= 1.0) == valid.size
}

test "any floats are either refused or drawn" (drawing: Drawing) {
  _ = stack_of(drawing) catch _ {}

  // Few of those are valid, so this keeps the parts that are.
  outline_width = drawing.outline_width.abs().min_ignoring_nan(1e300)
  symbols = drawing.symbols.filter(
    symbol => symbol.is_valid() and symbol.outlined(outline_width).is_valid()
  )
  labels = drawing.labels.filter(label => label.is_valid())
  frame = drawing.labels.first_where(label => label.is_valid() and label.has_area())
  for layer in arrange(symbols, [], outline_width, labels.last_items(2), frame).layers {
    expect 0.0 <= layer.visible_share <= layer.share_on_top <= 1.0
    expect 0.0 <= layer.part_in_frame <= 1.0
  }
}
