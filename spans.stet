// Sets of ticks, which say what part of one symbol's edge is showing, hidden or in the frame.
//
// An edge of any shape or size is divided into the same number of ticks. Each crossing is rounded
// to a tick once, and all the rest is exact, so shares can be compared with no tolerance, and
// taking a symbol away can never seem to hide more of another.

part proofs/spans

pub const ticks_per_edge = 1 << 32

pub type Tick = Int where 0 <= it <= ticks_per_edge

// The ticks from start up to, but not including, end. It's empty unless start < end.
pub data Span { start: Tick, end: Tick }

pub const empty_span = Span { start: 0, end: 0 }
pub const whole_span = Span { start: 0, end: ticks_per_edge }

pub spec fn Span.has(self, tick: Int) -> Bool { @start <= tick < @end }

pub spec fn any_has(spans: [Span], tick: Int) -> Bool {
  any span in spans { span.has(tick) }
}

// The spans are in order, and none is empty or touches the next.
spec fn are_separate(spans: [Span]) -> Bool {
  (every span in spans { span.start < span.end }) and every j in 0..spans.size {
    every i in 0..j { spans[i].end < spans[j].start }
  }
}

pub type TickSet { pub readonly spans: List<Span> }
  claim are_separate(@spans)

pub spec fn TickSet.has(self, tick: Int) -> Bool { any_has(@spans, tick) }

pub fn TickSet.whole() -> TickSet {
  claim every tick in 0..ticks_per_edge { result.has(tick) }

  TickSet { spans: [whole_span] }
}

// The spans may be empty, overlap and come in any order.
pub fn TickSet.of(spans: [Span]) -> TickSet {
  claim every tick in 0..ticks_per_edge { result.has(tick) == any_has(spans, tick) }

  // As in `union`, the spans are added by removing them from the complement.
  var rest = TickSet.whole()
  _ = rest.remove_all(spans)
  rest.complement()
}

pub spec fn TickSet.ticks(self) -> Int { range_list(0, ticks_per_edge).count(tick => @has(tick)) }

pub fn TickSet.tick_count(self) -> Int {
  claim result == @ticks()

  proof lengths_count_ticks(@spans, ticks_per_edge)
  @spans.sum(span => span.end - span.start)
}

// Returns whether the set had any of the span.
pub fn TickSet.remove(edit self, removed: Span) -> Bool {
  claim every tick in 0..ticks_per_edge {
    @has(tick) == ((old self).has(tick) and not removed.has(tick))
  }

  claim result or self == old self

  if removed.start >= removed.end { return false }
  first = @spans.partition_point(span => span.end <= removed.start)
  past = @spans.partition_point(span => span.start < removed.end)
  if first == past { return false }

  head = Span { start: @spans[first].start, end: removed.start }
  tail = Span { start: removed.end, end: @spans[past - 1].end }
  spec (earlier, met, later) = (@spans[..first], @spans[first..past], @spans[past..])
  prove @spans == earlier + met + later
  prove every tick in 0..ticks_per_edge {
    (old self).has(tick) == (any_has(earlier, tick) or any_has(met, tick) or any_has(later, tick))
  } by {
    joined_has(earlier, met, later, tick)
  }

  prove every tick in 0..ticks_per_edge {
    if removed.has(tick) { not any_has(earlier, tick) and not any_has(later, tick) }
  }

  prove every tick in 0..ticks_per_edge {
    (head.has(tick) or tail.has(tick)) == (any_has(met, tick) and not removed.has(tick))
  }

  @spans.remove_range(first, past)
  if tail.start < tail.end { @spans.insert(first, tail) }
  if head.start < head.end { @spans.insert(first, head) }
  spec kept = (if head.start < head.end { [head] } else { [] })
    + (if tail.start < tail.end { [tail] } else { [] })
  prove @spans == earlier + kept + later
  prove every tick in 0..ticks_per_edge {
    any_has(kept, tick) == (head.has(tick) or tail.has(tick))
  }

  prove every tick in 0..ticks_per_edge {
    any_has(@spans, tick) == (any_has(earlier, tick) or any_has(kept, tick) or any_has(later, tick))
  } by {
    joined_has(earlier, kept, later, tick)
  }

  true
}

// Returns whether the set had any of the spans.
pub fn TickSet.remove_all(edit self, removed: [Span]) -> Bool {
  claim every tick in 0..ticks_per_edge {
    @has(tick) == ((old self).has(tick) and not any_has(removed, tick))
  }

  claim result or self == old self

  var has_changed = false
  for span in removed {
    if @remove(span) { has_changed = true }
  }

  has_changed
}

pub fn TickSet.union(self, added: [Span]) -> TickSet {
  claim every tick in 0..ticks_per_edge { result.has(tick) == (@has(tick) or any_has(added, tick)) }

  // Adding to a set is removing from its complement. So only `remove` has to cut and splice spans.
  var rest = @complement()
  _ = rest.remove_all(added)
  rest.complement()
}

pub fn TickSet.complement(self) -> TickSet {
  claim every tick in 0..ticks_per_edge { result.has(tick) == not @has(tick) }

  TickSet { spans: @gaps() }
}

// The spans that aren't in the set, in order.
pub fn TickSet.gaps(self) -> List<Span> {
  claim are_separate(result)
  claim every tick in 0..ticks_per_edge { any_has(result, tick) == not @has(tick) }

  var gaps = List<Span>(), start: Tick = 0
  for at, span in @spans {
    invariant are_separate(gaps) and every gap in gaps { gap.end < start }
    invariant start == if at == 0 { 0 } else { @spans[at - 1].end }
    invariant every tick in 0..ticks_per_edge {
      any_has(gaps, tick) == (tick < start and not @has(tick))
    }

    if start < span.start { gaps.push(Span { start, end: span.start }) }
    start = span.end
  }

  if start < ticks_per_edge { gaps.push(Span { start, end: ticks_per_edge }) }
  gaps
}
