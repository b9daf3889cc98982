part of spans

proof fn lengths_count_ticks(spans: [Span], end: Int) {
  require are_separate(spans), end >= 0, every span in spans { span.end <= end }
  claim spans.sum(span => span.end - span.start)
    == range_list(0, end).count(tick => any_has(spans, tick))

  if spans.last() is some(last) {
    rest = spans[..spans.size - 1]
    lengths_count_ticks(rest, last.start)
    prove every tick in 0..last.start { any_has(spans, tick) == any_has(rest, tick) }
    prove range_list(last.start, last.end).count(tick => any_has(spans, tick))
      == last.end - last.start
    prove range_list(last.end, end).count(tick => any_has(spans, tick)) == 0
  }
}

proof fn joined_has(a: [Span], b: [Span], c: [Span], tick: Int) {
  claim any_has(a + b + c, tick) == (any_has(a, tick) or any_has(b, tick) or any_has(c, tick))
}
