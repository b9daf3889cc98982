// What the frame and the labels leave of each symbol's edge. No order changes that, so it's worked
// out once.

part proofs/views

import ./bounds { bounds_of, bounds_of_label }
import ./chart { Chart }
import ./cover { spans_in_frame, spans_under_label }
import ./nearby { Tree }
import ./rectangles { Rectangle }
import ./rules { framed_ticks, is_exposed, is_in_frame, label_hides, share_for }
import ./shares { Share, share_of }
import ./spans { Tick, TickSet, ticks_per_edge }

// Both lists have an item for each symbol, but `framed` is left empty if there's no frame, and
// `exposed` if there are no labels. So a plain chart pays nothing for them.
pub type Views { pub readonly chart: Chart, framed: List<TickSet>, exposed: List<TickSet> }
  claim @framed.size == if @chart.frame is none { 0 } else { @chart.symbols.size }
  claim @exposed.size == if @chart.labels.is_empty() { 0 } else { @chart.symbols.size }
  claim every symbol, ticks in @framed { is_just_the_framed(@chart, symbol, ticks) }
  claim every symbol, showing in @exposed { is_just_the_exposed(@chart, symbol, showing) }

pub spec fn is_just_the_framed(chart: Chart, symbol: Int, ticks: TickSet) -> Bool {
  every tick in 0..ticks_per_edge { ticks.has(tick) == is_in_frame(chart, symbol, tick) }
}

pub spec fn is_just_the_exposed(chart: Chart, symbol: Int, showing: TickSet) -> Bool {
  every tick in 0..ticks_per_edge { showing.has(tick) == is_exposed(chart, symbol, tick) }
}

pub fn Views.of(chart: Chart) -> Views {
  claim identical(result.chart, chart)

  count = chart.symbols.size
  framed = List.filled_by(
    if chart.frame is none { 0 } else { count },
    symbol => framed_part(chart, symbol),
  )
  Views { chart, framed, exposed: if chart.labels.is_empty() { [] } else { exposed_parts(chart) } }
}

fn exposed_parts(chart: Chart) -> List<TickSet> {
  claim result.size == chart.symbols.size
  claim every symbol, showing in result { is_just_the_exposed(chart, symbol, showing) }

  var exposed = List.filled_by(chart.symbols.size, symbol => framed_part(chart, symbol))
  var tree = Tree.of(chart.symbols)
  for done, label in chart.labels {
    invariant holds_the_showing(tree, chart, exposed)
    invariant every symbol, showing in exposed {
      is_left_by(chart, symbol, chart.labels[..done], showing)
    }

    spec before = exposed
    near = tree.all_meeting(bounds_of_label(label))
    prove every symbol, showing in before {
      near.has(symbol) or every tick in 0..ticks_per_edge {
        not (showing.has(tick) and label_hides(chart, symbol, label, tick))
      }
    }

    for at, symbol in near {
      invariant holds_the_showing(tree, chart, exposed)
      invariant every other, showing in exposed {
        every tick in 0..ticks_per_edge {
          showing.has(tick)
            == (before[other].has(tick)
              and not (near[..at].has(other) and label_hides(chart, other, label, tick)))
        }
      }

      _ = exposed[symbol].remove_all(spans_under_label(chart.symbols[symbol], label))

      // Otherwise a heap of large labels would each be tried on every symbol.
      if exposed[symbol].spans.is_empty() { tree.remove(symbol) }
    }
  }

  exposed
}

fn framed_part(chart: Chart, symbol: Size) -> TickSet {
  claim is_just_the_framed(chart, symbol, result)

  frame = chart.frame else return TickSet.whole()
  TickSet.of(spans_in_frame(chart.symbols[symbol], frame))
}

pub fn Views.in_frame(self, symbol: Size) -> TickSet {
  claim is_just_the_framed(@chart, symbol, result)

  if @chart.frame is none { TickSet.whole() } else { @framed[symbol] }
}

pub fn Views.ticks_in_frame(self, symbol: Size) -> Tick {
  claim result == framed_ticks(@chart, symbol)

  if @chart.frame is none { ticks_per_edge } else { @framed[symbol].tick_count() }
}

// What would show of a symbol on top of all the others.
pub fn Views.on_top(self, symbol: Size) -> TickSet {
  claim is_just_the_exposed(@chart, symbol, result)

  if @chart.labels.is_empty() { @in_frame(symbol) } else { @exposed[symbol] }
}

pub fn Views.share(self, symbol: Size, showing: TickSet) -> Share {
  claim identical(result, share_for(@chart, symbol, showing.ticks()))

  share_of(showing.tick_count(), @ticks_in_frame(symbol))
}
