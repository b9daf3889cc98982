// Tests of a Stack's methods, and of README.md's examples. Those of `arrange` are in tests/.
import ./tests/helpers/charts { rectangle, two_squares }

test "the badly hidden symbols are those under the threshold, worst first" {
  // The last square is required on top, and leaves about 27%, 14%, 50% and 0% of the others.
  symbols = [
    Symbol.square(9.0625, 0.0, 2.0),
    Symbol.circle(0.0, 9.1, 2.0),
    Symbol.square(0.0, -10.0, 2.0),
    Symbol.circle(0.0, 0.0, 2.0),
    Symbol.square(0.0, 0.0, 20.0),
  ]

  stack = arrange(symbols, List.filled_by(4, below => Requirement { below, above: 4 }))
  expect stack.badly_hidden().map(layer => layer.index) == [3, 1]
  expect stack.badly_hidden(0.5).map(layer => layer.index) == [3, 1, 0]
  expect stack.badly_hidden(1.0).map(layer => layer.index) == [3, 1, 0, 2]
  expect stack.badly_hidden(0.0).is_empty()
}

test "by default, a symbol is badly hidden just when less than a quarter of its edge shows" {
  // The covers leave one corner of the square showing, and the speck takes a millionth from that.
  square = Symbol.square(0.0, 0.0, 2.0)
  (west, south) = (Symbol.square(-2.0, 0.0, 4.0), Symbol.square(0.0, -2.0, 4.0))
  speck = Symbol.square(1.0, 0.5, 8e-6)
  on_top = [1, 2, 3].map(above => Requirement { below: 0, above })

  quarter = arrange([square, west, south], on_top[..2])
  expect quarter.worst_share() == 0.25 and quarter.badly_hidden().is_empty()

  less = arrange([square, west, south, speck], on_top)
  expect less.worst_share().is_near(0.25 - 1e-6, 1e-9)
  expect less.badly_hidden().map(layer => layer.index) == [0]
}

test "no symbols make an empty stack" {
  stack = arrange([])
  expect stack.layers.is_empty() and stack.worst_share() == 1.0
}

test "the README's first example" {
  symbols = [
    Symbol.circle(0.0, 0.0, 4.0),
    Symbol.square(2.0, 0.0, 3.0),
    Symbol.circle(2.2, 0.0, 2.6),
  ]
  stack = arrange(symbols, [Requirement { below: 2, above: 1 }])
  expect stack.order() == [0, 2, 1]
  expect stack.layers.map(layer => layer.visible_share.to_fixed(2)) == ["0.73", "0.00", "1.00"]
  expect stack.badly_hidden().map(layer => layer.index) == [2]
}

test "the README's example of a chart as it's drawn" {
  stack = arrange(
    two_squares,
    outline_width: 1.0,
    labels: [rectangle((4.0, 9.0), (0.0, 3.0))],
    frame: rectangle((0.0, 10.0), (-5.0, 5.0)),
  )

  expect stack.order() == [1, 0]
  expect stack.layers.map(layer => (layer.part_in_frame, layer.visible_share, layer.share_on_top))
    == [(1.0, 0.375, 0.8125), (0.5, 1.0, 1.0)]
}
