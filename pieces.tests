import ./spans { whole_span }
import ./symbols { Shape }
import ./tests/helpers/stacks { line }

const eighth = ticks_per_edge / 8

fn arc_in_turns(start: F64, end: F64) -> Piece {
  center = Point { x: 10.0, y: 20.0 }
  :arc(Arc { center, radius: 1.0, start_angle: start * tau, end_angle: end * tau })
}

test "a whole edge is one arc or four sides" {
  expect pieces_of(Symbol.circle(10.0, 20.0, 2.0), [whole_span]) == [arc_in_turns(0.0, 1.0)]
  expect pieces_of(Symbol.square(10.0, 20.0, 2.0), [whole_span]) == [
    line((11.0, 19.0), (11.0, 21.0)),
    line((11.0, 21.0), (9.0, 21.0)),
    line((9.0, 21.0), (9.0, 19.0)),
    line((9.0, 19.0), (11.0, 19.0)),
  ]
}

test "a span that turns a corner is two lines" {
  expect pieces_of(Symbol.square(10.0, 20.0, 2.0), [Span { start: eighth, end: 3 * eighth }])
    == [line((11.0, 20.0), (11.0, 21.0)), line((11.0, 21.0), (10.0, 21.0))]
}

test "an arc isn't broken at angle 0" {
  spans = [(0, 1), (2, 4), (6, 8)].map(((start, end)) => Span {
    start: start * eighth,
    end: end * eighth,
  })

  expect pieces_of(Symbol.circle(10.0, 20.0, 2.0), spans)
    == [arc_in_turns(0.25, 0.5), arc_in_turns(0.75, 1.125)]
}

test "a single tick makes a piece, and a gap of one at angle 0 breaks an arc" {
  symbol = Symbol { shape: each(Shape.all), x: 0.0, y: 0.0, size: 2.0 }
  (first, last) = each((1, ticks_per_edge), (0, ticks_per_edge - 1))
  spans = [Span { start: first, end: first + 1 }, Span { start: last - 1, end: last }]
  tick_length = (if symbol.shape is :circle { tau } else { 8.0 }) / F64(ticks_per_edge)
  pieces = pieces_of(symbol, spans)
  expect pieces.size == 2 and pieces.all(piece => piece.length().is_near(tick_length, 1e-14))
}

test "a symbol of size 0 has no edge" {
  expect pieces_of(each(Symbol.circle(1.0, 1.0, 0.0), Symbol.square(1.0, 1.0, 0.0)), [whole_span])
    .is_empty()
}
