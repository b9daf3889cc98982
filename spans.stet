// Keeps track of which parts of one symbol's edge are showing.
//
// An edge of any shape or size is divided into the same number of ticks. Each crossing is rounded
// to a tick once, and all the rest is exact, so shares can be compared with no tolerance, and
// taking a symbol away can never seem to hide more of another.

pub const ticks_per_edge = 1 << 32

pub type Tick = Int where 0 <= it <= ticks_per_edge

// The ticks from start up to, but not including, end. It's empty unless start < end.
pub data Span { start: Tick, end: Tick }

pub const empty_span = Span { start: 0, end: 0 }
pub const whole_span = Span { start: 0, end: ticks_per_edge }

// The spans are in order, and none is empty or touches the next.
pub type Showing { pub readonly spans: List<Span> }

pub fn Showing.whole() -> Showing { Showing { spans: [whole_span] } }

pub fn Showing.tick_count(self) -> Int { @spans.sum(span => span.end - span.start) }

// Returns whether any of the span was showing.
pub fn Showing.hide(edit self, hidden: Span) -> Bool {
  if hidden.start >= hidden.end { return false }
  first = @spans.partition_point(span => span.end <= hidden.start)
  past = @spans.partition_point(span => span.start < hidden.end)
  if first == past { return false }

  head = Span { start: @spans[first].start, end: hidden.start }
  tail = Span { start: hidden.end, end: @spans[past - 1].end }
  @spans.remove_range(first, past)
  if tail.start < tail.end { @spans.insert(first, tail) }
  if head.start < head.end { @spans.insert(first, head) }
  true
}

// The spans that aren't showing, in order.
pub fn Showing.gaps(self) -> List<Span> {
  var gaps = List<Span>(), start: Tick = 0
  for span in @spans {
    if start < span.start { gaps.push(Span { start, end: span.start }) }
    start = span.end
  }

  if start < ticks_per_edge { gaps.push(Span { start, end: ticks_per_edge }) }
  gaps
}
