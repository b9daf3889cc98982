// What the labels leave of each symbol's edge. No order changes that, so it's worked out once.

import ./bounds { Bounds }
import ./chart { Chart }
import ./cover { spans_under_label }
import ./nearby { Tree }
import ./rules { is_exposed, label_hides }
import ./spans { Showing, ticks_per_edge }

// The list is empty if there are no labels, so that a plain chart pays nothing for them.
pub type Views { pub readonly chart: Chart, exposed: List<Showing> }
  claim if @exposed.is_empty() {
    @chart.labels.is_empty() or @chart.symbols.is_empty()
  } else {
    @exposed.size == @chart.symbols.size
  }
  claim every symbol, showing in @exposed {
    every tick in 0..ticks_per_edge { showing.has(tick) == is_exposed(@chart, symbol, tick) }
  }

pub fn Views.of(chart: Chart) -> Views {
  claim identical(result.chart, chart)

  if chart.labels.is_empty() { return Views { chart, exposed: [] } }
  var exposed = List.filled(chart.symbols.size, Showing.whole())
  tree = Tree.of(chart.symbols)
  for label in chart.labels {
    var search = tree.search(Bounds.of_label(label))
    while tree.next(edit search) is some(symbol) {
      if exposed[symbol].spans.is_empty() { continue }
      for span in spans_under_label(chart.symbols[symbol], label) { _ = exposed[symbol].hide(span) }
    }
  }

  Views { chart, exposed }
}

// What would show of a symbol on top of all the others.
pub fn Views.on_top(self, symbol: Size) -> Showing {
  require symbol < @chart.symbols.size
  claim every tick in 0..ticks_per_edge { result.has(tick) == is_exposed(@chart, symbol, tick) }

  if @exposed.is_empty() { Showing.whole() } else { @exposed[symbol] }
}
