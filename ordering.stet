// Builds the stack from the bottom, each time choosing the symbol that would show the most there.
//
// That's the best that can be done for the worst-off symbol. At any step, every permitted order
// has to put one of the remaining symbols below all the others. It can't be one that's required to
// be above another of them, and none of the rest would show more there than the one that's chosen.
//
// A symbol is only looked at again when one that it's watching is placed. While it has to wait, it
// watches one of those that are required below it. After that, it watches a few that between them
// hide all that's hidden of it. So a crowd needs no record of each pair that overlaps.

import ./pile { Pile }
import ./requirements { Requirement, required_below }
import ./spans { Showing }
import ./symbols { Symbol }

// A symbol's index, and what shows of it under all the later layers.
pub data Layer { symbol: Size, showing: Showing }

// A symbol that could go next, and the ticks that would show. Sizes are ordered as their bits are.
data Choice { ticks: Int, size_bits: u64, symbol: Size }

// Each list has an item for each symbol.
type Builder {
  unplaced: Pile,
  waits_for: List<List<Size>>,
  watchers: List<Set<Size>>,
  // What would show if the symbol went next. It's none if the symbol is waiting or placed.
  showing: List<Showing?>,
  // This also has choices that are out of date, which are skipped when they come up.
  choices: Heap<Choice>,
}

// Returns none if no order obeys the requirements.
pub fn layers_from_bottom(symbols: [Symbol], required: [Requirement]) -> List<Layer>? {
  var builder = Builder {
    unplaced: Pile.of(symbols),
    waits_for: required_below(symbols.size, required),
    watchers: List.filled(symbols.size, Set<Size>()),
    showing: List.filled(symbols.size, none),
    choices: Heap(),
  }

  for symbol in 0..symbols.size { builder.consider(symbol) }

  var layers = List<Layer>()
  for _ in 0..symbols.size {
    layer = try builder.take_best()
    builder.place(layer.symbol)
    layers.push(layer)
  }

  layers
}

fn goes_lower(a: Choice, b: Choice) -> Bool {
  if a.ticks != b.ticks { return a.ticks > b.ticks }
  if a.size_bits != b.size_bits { return a.size_bits > b.size_bits }
  a.symbol < b.symbol
}

fn Builder.consider(edit self, symbol: Size) {
  while @waits_for[symbol].last() is some(below) {
    if @unplaced.has(below) {
      @watchers[below].add(symbol)
      return
    }

    _ = @waits_for[symbol].pop()
  }

  (showing, blockers) = @unplaced.measure_at_bottom(symbol)
  for blocker in blockers { @watchers[blocker].add(symbol) }

  ticks = showing.tick_count()
  if not @would_show(symbol, ticks) {
    size_bits = @unplaced.symbols[symbol].size.abs().bits()
    @choices.push(Choice { ticks, size_bits, symbol }, goes_lower)
  }

  @showing[symbol] = showing
}

fn Builder.would_show(self, symbol: Size, ticks: Int) -> Bool {
  @showing[symbol] is some(showing) and showing.tick_count() == ticks
}

// Returns none if all the unplaced symbols are waiting.
fn Builder.take_best(edit self) -> Layer? {
  while @choices.pop(goes_lower) is some(choice) {
    if @would_show(choice.symbol, choice.ticks)
        and @showing[choice.symbol].take() is some(showing) {
      return Layer { symbol: choice.symbol, showing }
    }
  }

  none
}

fn Builder.place(edit self, symbol: Size) {
  @unplaced.remove(symbol)
  for watcher in replace(edit @watchers[symbol], Set<Size>()) {
    if @unplaced.has(watcher) { @consider(watcher) }
  }
}
