// Builds the stack from the bottom, each time choosing the symbol that would show the most there.
//
// That's the best that can be done for the worst-off symbol. At any step, every order has to put
// one of the remaining symbols below all the others, and none would show more there than the one
// that's chosen.

import ./cover { hidden_spans }
import ./spans { Showing }
import ./symbols { Symbol }

// A symbol's index, and what shows of it under all the later layers.
pub data Layer { symbol: Size, showing: Showing }

pub fn layers_from_bottom(symbols: [Symbol]) -> List<Layer> {
  var layers = List<Layer>(), remaining = List.filled_by(symbols.size, i => i)
  while remaining.size > 0 {
    choices = remaining.map(symbol => lowest_of(symbols, remaining, symbol))
    best = choices.find_max_by(layer => (layer.showing.tick_count(), symbols[layer.symbol].size))
      else panic("some symbol remains")

    layers.push(choices[best])
    remaining.remove(best)
  }

  layers
}

fn lowest_of(symbols: [Symbol], remaining: [Int], symbol: Size) -> Layer {
  var showing = Showing.whole()
  for other in remaining {
    if other == symbol { continue }
    for span in hidden_spans(symbols[symbol], symbols[other]) { _ = showing.hide(span) }
  }

  Layer { symbol, showing }
}
