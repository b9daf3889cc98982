// Tests of the order that `arrange` chooses: that it's the best, and how ties are broken.
import random
import symbolstack { Requirement, Symbol, arrange }

import ./helpers/charts {
  FewSymbols, GridDrawing, first_below_second, rectangle, scattered, scattered_drawing,
}
import ./helpers/model { Drawing }
import ./helpers/orders { expect_best_of_all_orders }
import ./helpers/plain { worst_share_of }
import ./helpers/stacks { shares_by_index }

test "a small symbol goes on top of one that contains it" {
  stack = arrange([Symbol.circle(0.0, 0.0, 1.0), Symbol.square(0.0, 0.0, 3.0)])
  expect stack.order() == [1, 0] and stack.worst_share() == 1.0
}

test "the largest symbol doesn't go at the bottom if small ones would bury it" {
  var symbols: List<Symbol> = [Symbol.square(0.0, 0.0, 2.2)]
  for (x, y) in [(1.5, 0.0), (0.0, 1.5), (-1.5, 0.0), (0.0, -1.5)] {
    symbols.push(Symbol.circle(x, y, 2.0))
  }

  stack = arrange(symbols)
  expect worst_share_of(Drawing { symbols }.chart(), [0, 1, 2, 3, 4]) < 0.2
  expect stack.order()[0] != 0 and stack.worst_share() > 0.6
}

test "a requirement is obeyed even if it buries a symbol, or is given twice" {
  pair = Requirement { below: 0, above: 1 }
  stack = arrange([Symbol.circle(0.0, 0.0, 1.0), Symbol.square(0.0, 0.0, 3.0)], [pair, pair])
  expect stack.order() == [0, 1] and stack.worst_share() == 0.0
}

test "no order is better, on a grid" (grid: FewSymbols) {
  expect_best_of_all_orders(Drawing { symbols: grid.map(each => each.symbol()) })
}

test "no order is better, in a random heap" (seed: u32) {
  expect_best_of_all_orders(Drawing { symbols: scattered(seed, 5, 2.0) })
}

test "no permitted order is better, and only a cycle is refused" (seed: u32) {
  var rng = random.new(seed), required = List<Requirement>()
  for _ in 0..6 {
    below = rng.below(5)
    required.push(Requirement { below, above: (below + rng.between(1, 4)) % 5 })
    expect_best_of_all_orders(Drawing { symbols: scattered(seed, 5, 2.0) }, required)
  }
}

test "no order is better as it's drawn, on a grid" (grid: GridDrawing) {
  expect_best_of_all_orders(grid.drawing())
}

test "no permitted order is better as it's drawn, in a random heap" (seed: u32) {
  expect_best_of_all_orders(scattered_drawing(seed, 5, 3.0), first_below_second)
}

test "in a tie the larger symbol goes lower, and then the earlier one" {
  apart = [Symbol.circle(0.0, 0.0, 1.0), Symbol.circle(5.0, 0.0, 2.0), Symbol.square(9.0, 0.0, 1.0)]
  expect arrange(apart).order() == [1, 0, 2]
}

test "a tie is broken by the least difference in size, and -0 is the same size as 0" {
  sizes = [0.0, -0.0, 1.0, 1.0 + F64.epsilon()]
  apart = List.filled_by(sizes.size, i => Symbol.circle(5.0 * F64(i), 0.0, sizes[i]))
  expect arrange(apart).order() == [3, 2, 0, 1]
}

test "a tie goes by the share, and then by the size without the outline" {
  // The label leaves half of what each has in the frame, which is more of the smaller one's edge.
  symbols = [Symbol.square(0.0, 0.0, 2.0), Symbol.square(10.0, 0.0, 4.0)]
  labels = [rectangle((-20.0, 20.0), (0.0, 20.0))]
  stack = arrange(symbols, [], 1.0, labels, rectangle((-20.0, 10.0), (-20.0, 20.0)))
  expect stack.order() == [1, 0] and shares_by_index(stack) == [0.5, 0.5]

  // So wide an outline rounds both to one size.
  expect arrange(symbols, outline_width: 1e20).order() == [1, 0]
}
