// Tests of `arrange` with highlights.
import random
import symbolstack { Requirement, Symbol, arrange }

import ./helpers/charts { GridDrawing, rectangle, scattered_drawing }
import ./helpers/orders { expect_best_of_all_orders }
import ./helpers/stacks { shares_by_level, stack_of }

const three_squares = [
  Symbol.square(0.0, 0.0, 4.0),
  Symbol.square(3.0, 0.0, 4.0),
  Symbol.square(6.0, 0.0, 4.0),
]

test "a highlight goes in front, even if it buries another symbol" {
  circles = [Symbol.circle(0.0, 0.0, 10.0), Symbol.circle(0.0, 0.0, 4.0)]
  plain = arrange(circles)
  expect plain.order() == [0, 1] and shares_by_level(plain) == [1.0, 1.0]

  stack = arrange(circles, highlighted: [0])
  expect stack.order() == [1, 0] and shares_by_level(stack) == [0.0, 1.0]
  expect stack.badly_hidden().map(layer => layer.index) == [1]

  buried = stack.layers[0]
  expect buried.visible.is_empty() and buried.cropped.is_empty() and buried.hidden.size == 1
  expect buried.share_on_top == 1.0
}

test "the symbols that aren't highlighted are ordered to suit a highlight" {
  stack = arrange(three_squares, highlighted: [0])
  expect stack.order() == [2, 1, 0] and shares_by_level(stack) == [10.0 / 16.0, 10.0 / 16.0, 1.0]
  expect arrange(three_squares, highlighted: [2, 0, 1]).order() == [0, 1, 2]
  expect arrange(three_squares).order() == [0, 1, 2]

  // The README compares that with moving the highlight to the end by hand.
  by_hand = [Requirement { below: 1, above: 2 }, Requirement { below: 2, above: 0 }]
  expect shares_by_level(arrange(three_squares, by_hand))[0] == 0.25
}

test "highlights are ordered for the worst-off, and go above symbols that they don't overlap" {
  circles = [
    Symbol.circle(0.0, 0.0, 4.0),
    Symbol.circle(0.0, 0.0, 10.0),
    Symbol.circle(20.0, 0.0, 2.0),
  ]
  expect arrange(circles).order() == [1, 0, 2]

  stack = arrange(circles, highlighted: [0, 1, 0])
  expect stack.order() == [2, 1, 0] and shares_by_level(stack) == [1.0, 1.0, 1.0]
}

test "a label lies above a highlight, and a highlight's outline hides what's beneath it" {
  (squares, labels) = (three_squares[..2], [rectangle((-3.0, -1.0), (-3.0, 3.0))])
  first = arrange(squares, labels: labels, highlighted: [0])
  expect first.order() == [1, 0] and shares_by_level(first) == [10.0 / 16.0, 10.0 / 16.0]

  second = arrange(squares, labels: labels, highlighted: [1])
  expect second.order() == [0, 1] and shares_by_level(second) == [0.25, 1.0]

  outlined = arrange(squares, outline_width: 1.0, labels: labels, highlighted: [1])
  expect outlined.order() == [0, 1] and shares_by_level(outlined) == [3.0 / 16.0, 1.0]
  expect outlined.badly_hidden().map(layer => layer.index) == [0]
}

test "a highlight goes in front even if it's out of view or has size 0" {
  circles = [
    Symbol.circle(0.0, 0.0, 0.0),
    Symbol.circle(50.0, 50.0, 4.0),
    Symbol.circle(0.0, 0.0, 2.0),
  ]
  frame = rectangle((-5.0, 5.0), (-5.0, 5.0))
  expect arrange(circles, frame: frame).order() == [1, 2, 0]

  stack = arrange(circles, frame: frame, highlighted: [0, 1])
  expect stack.order() == [2, 1, 0] and shares_by_level(stack) == [1.0, 1.0, 1.0]
}

test "highlighting everything is the same as highlighting nothing" (seed: u32) {
  drawing = scattered_drawing(seed, 20, 6.0)
  required = [Requirement { below: 7, above: 3 }, Requirement { below: 3, above: 12 }]
  expect stack_of(drawing, required, List.filled_by(20, i => i)) == stack_of(drawing, required, [])
}

test "the order of the highlights doesn't matter, and nor do repeats" (seed: u32, picks: List<u8>) {
  drawing = scattered_drawing(seed, 20, 6.0)
  highlighted = picks.map(pick => Int(pick % 20))
  expect stack_of(drawing, [], highlighted + highlighted)
    == stack_of(drawing, [], Set.of(highlighted).keys().sorted())
}

// The numbers below count whose bits are set.
fn chosen_by(bits: u8, count: Size) -> List<Int> {
  List.filled_by(count, i => i).filter(i => ((bits >> i) & 1) == 1)
}

test "no order with the same highlights is better, on a grid" (grid: GridDrawing, bits: u8) {
  expect_best_of_all_orders(grid.drawing(), highlighted: chosen_by(bits, grid.symbols.size))
}

test "no order with the same highlights is better, in a random heap" (seed: u32, bits: u8) {
  expect_best_of_all_orders(scattered_drawing(seed, 5, 3.0), highlighted: chosen_by(bits, 5))
}

test "no permitted order is better, and a highlight gives way only if it must" (
  seed: u32,
  bits: u8,
) {
  var rng = random.new(seed), required = List<Requirement>()
  for _ in 0..5 {
    below = rng.below(5)
    required.push(Requirement { below, above: (below + rng.between(1, 4)) % 5 })
    expect_best_of_all_orders(scattered_drawing(seed, 5, 3.0), required, chosen_by(bits, 5))
  }
}

test "a requirement outranks a highlight, and isn't taken for a cycle" {
  stack = arrange(three_squares, [Requirement { below: 0, above: 1 }], highlighted: [0])
  expect stack.order() == [2, 0, 1] and shares_by_level(stack) == [10.0 / 16.0, 10.0 / 16.0, 1.0]
}

test "only the symbols that a chain of requirements forces out of place give way" {
  // With no highlights or requirements, these would be stacked from the last to the first.
  apart = List.filled_by(8, i => Symbol.circle(10.0 * F64(i), 0.0, 1.0 + F64(i)))
  required =
    [(0, 2), (2, 3), (3, 4), (4, 5), (5, 6)].map(((below, above)) => Requirement { below, above })
  expect arrange(apart, required, highlighted: [2, 3, 6, 7]).order() == [1, 0, 2, 3, 4, 5, 7, 6]
}

// With 0 and 3 highlighted, these put all four symbols in the middle.
const two_clashes = [Requirement { below: 0, above: 2 }, Requirement { below: 3, above: 1 }]

test "in the middle, a highlight goes above a twin that isn't highlighted, if it can" {
  var circles = [(0.0, 4.0), (0.0, 4.0), (20.0, 2.0), (40.0, 2.0)].map(
    ((x, size)) => Symbol.circle(x, 0.0, size)
  )

  stack = arrange(circles, two_clashes, highlighted: [0, 3])
  expect stack.order() == [3, 1, 0, 2] and shares_by_level(stack) == [1.0, 0.0, 1.0, 1.0]
  expect stack.badly_hidden().map(layer => layer.index) == [1]

  // Now every permitted order hides one of the highlights.
  circles[3].x = 20.0
  stuck = arrange(circles, two_clashes, highlighted: [0, 3])
  expect stuck.order() == [0, 2, 3, 1] and shares_by_level(stuck) == [0.0, 0.0, 1.0, 1.0]
}

test "in a tie a highlight goes higher, even if it's larger" {
  apart = [(0.0, 4.0), (10.0, 2.0), (20.0, 2.0), (40.0, 6.0)].map(
    ((x, size)) => Symbol.circle(x, 0.0, size)
  )

  stack = arrange(apart, two_clashes, highlighted: [0, 3])
  expect stack.order() == [3, 1, 0, 2] and stack.worst_share() == 1.0
  for highlighted in [List<Int>(), [0, 1, 2, 3]] {
    plain = arrange(apart, two_clashes, highlighted: highlighted)
    expect plain.order() == [3, 0, 1, 2] and plain.worst_share() == 1.0
  }
}
