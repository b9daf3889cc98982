part of views

// Whether these are the very ticks that the frame and these labels leave.
spec fn is_left_by(chart: Chart, symbol: Int, labels: [Rectangle], showing: TickSet) -> Bool {
  every tick in 0..ticks_per_edge {
    showing.has(tick)
      == (is_in_frame(chart, symbol, tick)
        and every label in labels { not label_hides(chart, symbol, label, tick) })
  }
}

// Whether a search can find each symbol that still has something to hide.
spec fn holds_the_showing(tree: Tree, chart: Chart, exposed: [TickSet]) -> Bool {
  exposed.size == chart.symbols.size and every symbol, showing in exposed {
    showing.spans.is_empty() or tree.holds(symbol, bounds_of(chart.symbols[symbol]))
  }
}
