// Builds the stack from the bottom, each time choosing the symbol that would show the most there.
//
// That's the best that can be done for the worst-off symbol. At any step, every permitted order
// has to put one of the remaining symbols below all the others. It can't be one that's required to
// be above another of them, and none of the rest would show more there than the one that's chosen.
//
// A symbol is only looked at again when one that it's watching is placed. While it has to wait, it
// watches one of those that are required below it. After that, it watches a few that between them
// hide all that's hidden of it. So a crowd needs no record of each pair that overlaps.

import ./candidates { Candidates, Layer }
import ./pile { Pile }
import ./requirements { Requirement, required_below }
import ./symbols { Symbol }

// Both lists have an item for each symbol.
type Builder {
  unplaced: Pile,
  waits_for: List<List<Size>>,
  watchers: List<Set<Size>>,
  candidates: Candidates,
}

// Returns none if no order obeys the requirements.
pub fn layers_from_bottom(symbols: [Symbol], required: [Requirement]) -> List<Layer>? {
  var builder = Builder {
    unplaced: Pile.of(symbols),
    waits_for: required_below(symbols.size, required),
    watchers: List.filled(symbols.size, Set<Size>()),
    candidates: Candidates.new(symbols.size),
  }

  for symbol in 0..symbols.size { builder.consider(symbol) }

  var layers = List<Layer>()
  for _ in 0..symbols.size {
    layer = try builder.candidates.take_best()
    builder.place(layer.symbol)
    layers.push(layer)
  }

  layers
}

fn Builder.consider(edit self, symbol: Size) {
  while @waits_for[symbol].last() is some(below) {
    if @unplaced.has(below) {
      @watchers[below].add(symbol)
      return
    }

    _ = @waits_for[symbol].pop()
  }

  (showing, blockers) = @unplaced.measure_at_bottom(symbol)
  for blocker in blockers { @watchers[blocker].add(symbol) }
  @candidates.offer(symbol, @unplaced.symbols[symbol].size, showing)
}

fn Builder.place(edit self, symbol: Size) {
  @unplaced.remove(symbol)
  for watcher in replace(edit @watchers[symbol], Set<Size>()) {
    if @unplaced.has(watcher) { @consider(watcher) }
  }
}
