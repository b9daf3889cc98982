import math { tau }
import random

import ./symbols { Symbol }
import ./tests/helpers/charts { GridSymbol, scattered, scattered_drawing }
import ./tests/helpers/model { Drawing }
import ./tests/helpers/plain { measure_under }

// The plain version measures every symbol again at each step.
fn plain_layers(
  chart: Chart,
  required: [Requirement],
  highlighted: [Int] = [],
) -> List<Placement>? {
  symbols = chart.symbols
  var placements = List<Placement>(), remaining = List.filled_by(symbols.size, i => i)
  depths = remaining.map(symbol => plain_depth(required, highlighted, symbol))
  while remaining.size > 0 {
    ready = remaining.filter(
      symbol => not required.any(pair => pair.above == symbol and remaining.has(pair.below))
    )
    choices = ready.map(symbol => {
      (showing, share) = measure_under(chart, symbol, remaining.filter(other => other != symbol))
      Placement { symbol, showing, share }
    })

    best = try choices.max_by(placement => {
      symbol = placement.symbol
      (depths[symbol], placement.share, not highlighted.has(symbol), symbols[symbol].size)
    })

    remaining.retain(symbol => symbol != best.symbol)
    placements.push(best)
  }

  placements
}

// It's 0 for a highlighted symbol and 2 for another, but 1 if requirements force it out of place.
fn plain_depth(required: [Requirement], highlighted: [Int], symbol: Int) -> Int {
  var above = Set.of([symbol]), below = Set.of([symbol])
  for _ in required {
    for pair in required {
      if above.has(pair.below) { above.add(pair.above) }
      if below.has(pair.above) { below.add(pair.below) }
    }
  }

  if above.all(other => highlighted.has(other)) { return 0 }
  if below.any(other => highlighted.has(other)) { 1 } else { 2 }
}

test "the stack agrees with the plain version, on a grid" (grid: List<GridSymbol>) {
  symbols = grid.first_items(30).map(each => each.symbol())
  chart = Chart { symbols, outline_width: each(0.0, 1.0) }
  expect placements_from_bottom(Views.of(chart), []) == plain_layers(chart, [])
}

test "the stack agrees with the plain version, from crowded to sparse" (seed: u32, pairs: u8) {
  var rng = random.new(seed)
  symbols = scattered(seed, 30, 15.0 * rng.float())
  required =
    List.filled_by(pairs % 20, _ => Requirement { below: rng.below(30), above: rng.below(30) })
  chart = Chart { symbols }
  expect placements_from_bottom(Views.of(chart), required) == plain_layers(chart, required)
}

test "the stack agrees with the plain version, as a chart is drawn" (seed: u32, width: u8) {
  drawing = scattered_drawing(seed, 30, 1.0 + F64(width % 15))
  expect placements_from_bottom(Views.of(drawing.chart()), []) == plain_layers(drawing.chart(), [])
}

test "the stack agrees with the plain version, with highlights" (seed: u32, picks: u8, pairs: u8) {
  var rng = random.new(seed)
  drawing = scattered_drawing(seed, 30, 1.0 + 15.0 * rng.float())
  highlighted = List.filled_by(picks % 40, _ => rng.below(30))
  required =
    List.filled_by(pairs % 20, _ => Requirement { below: rng.below(30), above: rng.below(30) })
  expect placements_from_bottom(Views.of(drawing.chart()), required, highlighted)
    == plain_layers(drawing.chart(), required, highlighted)
}

// Twins and symbols that stand apart make ties, and the requirements fill the middle.
test "the stack agrees with the plain version, where highlights tie with other symbols" (
  seed: u32,
) {
  var rng = random.new(seed)
  symbols = List.filled_by(12, _ => Symbol.circle(F64(3 * rng.below(6)), 0.0, F64(rng.below(5))))
  highlighted = List.filled_by(8, _ => rng.below(12))
  required = List.filled_by(8, _ => {
    below = rng.below(11)
    Requirement { below, above: rng.between(below + 1, 11) }
  })

  chart = Chart { symbols }
  expect placements_from_bottom(Views.of(chart), required, highlighted)
    == plain_layers(chart, required, highlighted)
}

// Here a symbol has enough watchers for others to stand in for it.
test "the stack agrees with the plain version, on a ring of growing symbols" (
  seed: u32,
  is_drawn: Bool,
) {
  var rng = random.new(seed)
  (turn, squares) = (rng.float(), rng.float().powi(4))
  ring = List.filled_by(40, i => {
    t = F64(i) / 40.0
    (x, y) = (2.0 + (tau * (t + turn)).cos(), 2.0 + (tau * (t + turn)).sin())
    Symbol { shape: if rng.chance(squares) { :square } else { :circle }, x, y, size: 1.0 + 2.0 * t }
  })

  drawing = Drawing { ..scattered_drawing(seed, 0, 4.0), symbols: ring }
  chart = if is_drawn { drawing.chart() } else { Chart { symbols: ring } }
  expect placements_from_bottom(Views.of(chart), []) == plain_layers(chart, [])
}
