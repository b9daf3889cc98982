import ./spans { whole_span }

const eighth = ticks_per_edge / 8

fn line(from: (F64, F64), to: (F64, F64)) -> Piece {
  :line(Line { from: Point { x: from.0, y: from.1 }, to: Point { x: to.0, y: to.1 } })
}

fn arc_in_turns(start: F64, end: F64) -> Piece {
  center = Point { x: 10.0, y: 20.0 }
  :arc(Arc { center, radius: 1.0, start_angle: start * tau, end_angle: end * tau })
}

test "a whole edge is one arc or four sides" {
  expect pieces_of(Symbol.circle(10.0, 20.0, 2.0), [whole_span]) == [arc_in_turns(0.0, 1.0)]
  expect pieces_of(Symbol.square(10.0, 20.0, 2.0), [whole_span]) == [
    line((11.0, 19.0), (11.0, 21.0)),
    line((11.0, 21.0), (9.0, 21.0)),
    line((9.0, 21.0), (9.0, 19.0)),
    line((9.0, 19.0), (11.0, 19.0)),
  ]
}

test "a span that turns a corner is two lines" {
  expect pieces_of(Symbol.square(10.0, 20.0, 2.0), [Span { start: eighth, end: 3 * eighth }])
    == [line((11.0, 20.0), (11.0, 21.0)), line((11.0, 21.0), (10.0, 21.0))]
}

test "an arc isn't broken at angle 0" {
  spans = [(0, 1), (2, 4), (6, 8)].map(((start, end)) => Span {
    start: start * eighth,
    end: end * eighth,
  })

  expect pieces_of(Symbol.circle(10.0, 20.0, 2.0), spans)
    == [arc_in_turns(0.25, 0.5), arc_in_turns(0.75, 1.125)]
}

test "a symbol of size 0 has no edge" {
  expect pieces_of(each(Symbol.circle(1.0, 1.0, 0.0), Symbol.square(1.0, 1.0, 0.0)), [whole_span])
    .is_empty()
}
