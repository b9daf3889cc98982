// Builds the stack from the bottom, each time choosing the symbol that would show the most there.
//
// That's the best that can be done for the worst-off symbol. At any step, every permitted order
// has to put one of the remaining symbols below all the others. It can't be one that's required to
// be above another of them, and none of the rest would show more there than the one that's chosen.

import ./cover { hidden_spans }
import ./requirements { Requirement, required_below }
import ./spans { Showing }
import ./symbols { Symbol }

// A symbol's index, and what shows of it under all the later layers.
pub data Layer { symbol: Size, showing: Showing }

// Returns none if no order obeys the requirements.
pub fn layers_from_bottom(symbols: [Symbol], required: [Requirement]) -> List<Layer>? {
  below = required_below(symbols.size, required)
  var layers = List<Layer>(), remaining = List.filled_by(symbols.size, i => i)
  while remaining.size > 0 {
    ready = remaining.filter(symbol => not below[symbol].any(other => remaining.has(other)))
    choices = ready.map(symbol => lowest_of(symbols, remaining, symbol))
    best = try choices.max_by(layer => (layer.showing.tick_count(), symbols[layer.symbol].size))
    remaining.retain(symbol => symbol != best.symbol)
    layers.push(best)
  }

  layers
}

fn lowest_of(symbols: [Symbol], remaining: [Int], symbol: Size) -> Layer {
  var showing = Showing.whole()
  for other in remaining {
    if other == symbol { continue }
    for span in hidden_spans(symbols[symbol], symbols[other]) { _ = showing.hide(span) }
  }

  Layer { symbol, showing }
}
