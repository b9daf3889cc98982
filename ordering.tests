import random

import ./cover { hidden_spans }
import ./model { GridSymbol, scattered }

// The plain version measures every symbol again at each step.
fn plain_layers(symbols: [Symbol], required: [Requirement]) -> List<Layer>? {
  var layers = List<Layer>(), remaining = List.filled_by(symbols.size, i => i)
  while remaining.size > 0 {
    ready = remaining.filter(
      symbol => not required.any(pair => pair.above == symbol and remaining.has(pair.below))
    )
    choices = ready.map(symbol => lowest_of(symbols, remaining, symbol))
    best = try choices.max_by(layer => (layer.showing.tick_count(), symbols[layer.symbol].size))
    remaining.retain(symbol => symbol != best.symbol)
    layers.push(best)
  }

  layers
}

fn lowest_of(symbols: [Symbol], remaining: [Int], symbol: Size) -> Layer {
  var showing = Showing.whole()
  for other in remaining {
    if other == symbol { continue }
    for span in hidden_spans(symbols[symbol], symbols[other]) { _ = showing.hide(span) }
  }

  Layer { symbol, showing }
}

test "it agrees with the plain version, on a grid" (grid: List<GridSymbol>) {
  symbols = grid.first_items(30).map(each => each.symbol())
  expect layers_from_bottom(symbols, []) == plain_layers(symbols, [])
}

test "it agrees with the plain version, from crowded to sparse" (seed: u32, pairs: u8) {
  var rng = random.new(seed)
  symbols = scattered(seed, 30, 15.0 * rng.float())
  required =
    List.filled_by(pairs % 20, _ => Requirement { below: rng.below(30), above: rng.below(30) })
  expect layers_from_bottom(symbols, required) == plain_layers(symbols, required)
}
