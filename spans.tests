// With so few places to start and end, spans often touch and overlap.
type Eighth = Int where 0 <= it <= 8

const eighth = ticks_per_edge / 8

fn eighths(start: Eighth, end: Eighth) -> Span { Span { start: start * eighth, end: end * eighth } }

fn runs_of(wanted: Bool, flags: [Bool]) -> List<Span> {
  var runs = List<Span>(), start = 0
  for run in flags.chunks_by(flag => flag) {
    if run[0] == wanted { runs.push(eighths(start, start + run.size)) }
    start += run.size
  }

  runs
}

test "removing the middle of a span leaves both ends" {
  var ticks = TickSet.whole()
  expect ticks.remove(eighths(2, 5))
  expect ticks.spans == [eighths(0, 2), eighths(5, 8)]
  expect ticks.gaps() == [eighths(2, 5)]
  expect not ticks.remove(eighths(2, 5))
}

test "a set of ticks agrees with a flag for each eighth of the edge" (
  removed: List<(Eighth, Eighth)>,
) {
  var ticks = TickSet.whole(), flags = List.filled(8, true)
  for (start, end) in removed {
    before = flags
    for at in start..end { flags[at] = false }
    expect ticks.remove(eighths(start, end)) == (flags != before)
    expect ticks.spans == runs_of(true, flags) and ticks.gaps() == runs_of(false, flags)
    expect ticks.tick_count() == flags.count(flag => flag) * eighth
  }
}

test "a union has the ticks of both sides" (
  first: List<(Eighth, Eighth)>,
  second: List<(Eighth, Eighth)>,
) {
  ticks = TickSet.of(first.map(((start, end)) => eighths(start, end)))
  added = second.map(((start, end)) => eighths(start, end))
  flags = List.filled_by(8, at => (first + second).any(((start, end)) => start <= at < end))
  expect ticks.union(added).spans == runs_of(true, flags)
}
