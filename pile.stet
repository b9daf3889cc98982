// The symbols that are yet to be placed, and what they'd hide of one that went below them all.

import ./cover { hidden_spans }
import ./nearby { Tree }
import ./spans { Showing }
import ./symbols { Symbol }

pub type Pile { pub readonly symbols: List<Symbol>, is_present: List<Bool>, tree: Tree }

pub fn Pile.of(symbols: [Symbol]) -> Pile {
  Pile { symbols, is_present: List.filled(symbols.size, true), tree: Tree.of(symbols) }
}

pub fn Pile.has(self, symbol: Size) -> Bool { @is_present[symbol] }

pub fn Pile.remove(edit self, symbol: Size) {
  @is_present[symbol] = false
  @tree.remove(symbol)
}

// Returns what would show of a symbol under all the others, and its blockers: some of those others,
// which are enough to hide the rest of it.
pub fn Pile.measure_at_bottom(self, symbol: Size) -> (Showing, List<Size>) {
  var showing = Showing.whole(), blockers = List<Size>()

  // Near symbols hide the most, so trying them first keeps the blockers few, and soon finishes with
  // a symbol that's buried.
  var search = @tree.search_near(symbol)
  while not showing.spans.is_empty() and @tree.next(edit search) is some(other) {
    var hides_more = false
    for span in hidden_spans(@symbols[symbol], @symbols[other]) {
      if showing.hide(span) { hides_more = true }
    }

    if hides_more { blockers.push(other) }
  }

  (showing, blockers)
}
