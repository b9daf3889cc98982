// The symbols that are yet to be placed, and what they'd hide of one that went below them all.

import ./cover { hidden_spans }
import ./spans { Showing }
import ./symbols { Symbol }

pub type Pile { pub readonly symbols: List<Symbol>, is_present: List<Bool> }

pub fn Pile.of(symbols: [Symbol]) -> Pile {
  Pile { symbols, is_present: List.filled(symbols.size, true) }
}

pub fn Pile.has(self, symbol: Size) -> Bool { @is_present[symbol] }

pub fn Pile.remove(edit self, symbol: Size) { @is_present[symbol] = false }

// Returns what would show of a symbol under all the others, and its blockers: some of those others,
// which are enough to hide the rest of it.
pub fn Pile.measure_at_bottom(self, symbol: Size) -> (Showing, List<Size>) {
  var showing = Showing.whole(), blockers = List<Size>()
  for other in 0..@symbols.size {
    if other == symbol or not @has(other) { continue }
    var hides_more = false
    for span in hidden_spans(@symbols[symbol], @symbols[other]) {
      if showing.hide(span) { hides_more = true }
    }

    if hides_more { blockers.push(other) }
    if showing.spans.is_empty() { break }
  }

  (showing, blockers)
}
