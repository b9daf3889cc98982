import random

import ./cover { hidden_spans }
import ./model { GridSymbol, scattered, with_outline }

// The plain version measures every symbol again at each step.
fn plain_layers(chart: Chart, required: [Requirement]) -> List<Layer>? {
  symbols = chart.symbols
  var layers = List<Layer>(), remaining = List.filled_by(symbols.size, i => i)
  while remaining.size > 0 {
    ready = remaining.filter(
      symbol => not required.any(pair => pair.above == symbol and remaining.has(pair.below))
    )
    choices = ready.map(symbol => lowest_of(chart, remaining, symbol))
    best = try choices.max_by(layer => (layer.showing.tick_count(), symbols[layer.symbol].size))
    remaining.retain(symbol => symbol != best.symbol)
    layers.push(best)
  }

  layers
}

fn lowest_of(chart: Chart, remaining: [Int], symbol: Size) -> Layer {
  var showing = Showing.whole()
  for other in remaining {
    if other == symbol { continue }
    cover = with_outline(chart.symbols[other], chart.outline_width)
    for span in hidden_spans(chart.symbols[symbol], cover) { _ = showing.hide(span) }
  }

  Layer { symbol, showing }
}

test "it agrees with the plain version, on a grid" (grid: List<GridSymbol>) {
  symbols = grid.first_items(30).map(each => each.symbol())
  chart = Chart { symbols, outline_width: each(0.0, 1.0) }
  expect layers_from_bottom(chart, []) == plain_layers(chart, [])
}

test "it agrees with the plain version, from crowded to sparse" (seed: u32, pairs: u8) {
  var rng = random.new(seed)
  symbols = scattered(seed, 30, 15.0 * rng.float())
  required =
    List.filled_by(pairs % 20, _ => Requirement { below: rng.below(30), above: rng.below(30) })
  chart = Chart { symbols, outline_width: each(0.0, 0.4) }
  expect layers_from_bottom(chart, required) == plain_layers(chart, required)
}
