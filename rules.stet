// What it means for an order to be permitted, and how much it shows. Only claims use these.
//
// An order lists the symbols' indexes, bottom first.

import ./chart { Chart }
import ./cover { hidden_spans, spans_in_frame, spans_under_label }
import ./rectangles { Rectangle }
import ./requirements { Requirement }
import ./spans { TickSet, any_has, ticks_per_edge }

pub spec fn has_each_once(order: [Int], symbol_count: Int) -> Bool {
  order.size == symbol_count
    and (every symbol in order { 0 <= symbol < symbol_count })
    and (every symbol in 0..symbol_count { order.has(symbol) })
    and every high in 0..order.size {
      every low in 0..high { order[low] != order[high] }
    }
}

pub spec fn obeys(order: [Int], required: [Requirement]) -> Bool {
  every pair in required {
    every level, symbol in order {
      if symbol == pair.above { order[..level].has(pair.below) }
    }
  }
}

pub spec fn is_permitted(order: [Int], symbol_count: Int, required: [Requirement]) -> Bool {
  has_each_once(order, symbol_count) and obeys(order, required)
}

// Whether a highlighted symbol is above all that aren't, or another is below all that are.
pub spec fn is_in_place(order: [Int], highlighted: [Int], symbol: Int) -> Bool {
  opaque

  every high in 0..order.size {
    every low in 0..high {
      if highlighted.has(order[low]) and not highlighted.has(order[high]) {
        order[low] != symbol and order[high] != symbol
      }
    }
  }
}

// Whether this order has in place each symbol that the other does.
pub spec fn highlights_as_well(order: [Int], other: [Int], highlighted: [Int]) -> Bool {
  every symbol in other {
    if is_in_place(other, highlighted, symbol) { is_in_place(order, highlighted, symbol) }
  }
}

// Whether each symbol is in place, if any permitted order has it in place.
pub spec fn highlights_best(order: [Int], required: [Requirement], highlighted: [Int]) -> Bool {
  opaque

  every rival: List<Int> {
    if is_permitted(rival, order.size, required) { highlights_as_well(order, rival, highlighted) }
  }
}

// Whether no highlighted symbol is required to be below one that isn't.
pub spec fn has_no_clash(required: [Requirement], highlighted: [Int]) -> Bool {
  opaque

  every pair in required {
    if highlighted.has(pair.below) { highlighted.has(pair.above) }
  }
}

pub spec fn hides(chart: Chart, lower: Int, upper: Int, tick: Int) -> Bool {
  opaque

  0 <= lower < chart.symbols.size
    and 0 <= upper < chart.symbols.size
    and hidden_spans(chart.symbols[lower], chart.cover(upper)) returns _
    and any_has(hidden_spans(chart.symbols[lower], chart.cover(upper)), tick)
}

pub spec fn label_hides(chart: Chart, symbol: Int, label: Rectangle, tick: Int) -> Bool {
  opaque

  0 <= symbol < chart.symbols.size
    and spans_under_label(chart.symbols[symbol], label) returns _
    and any_has(spans_under_label(chart.symbols[symbol], label), tick)
}

pub spec fn is_in_frame(chart: Chart, symbol: Int, tick: Int) -> Bool {
  opaque

  frame = chart.frame else return true
  0 <= symbol < chart.symbols.size
    and spans_in_frame(chart.symbols[symbol], frame) returns _
    and any_has(spans_in_frame(chart.symbols[symbol], frame), tick)
}

// Whether the tick would show if its symbol were on top.
pub spec fn is_exposed(chart: Chart, symbol: Int, tick: Int) -> Bool {
  opaque

  is_in_frame(chart, symbol, tick)
    and every label in chart.labels { not label_hides(chart, symbol, label, tick) }
}

pub spec fn is_visible(chart: Chart, symbol: Int, above: [Int], tick: Int) -> Bool {
  is_exposed(chart, symbol, tick) and every upper in above { not hides(chart, symbol, upper, tick) }
}

// Whether these are the very ticks of a symbol that are visible under these others.
pub spec fn shows_just(chart: Chart, symbol: Int, above: [Int], showing: TickSet) -> Bool {
  every tick in 0..ticks_per_edge { showing.has(tick) == is_visible(chart, symbol, above, tick) }
}

pub spec fn visible_ticks(chart: Chart, symbol: Int, above: [Int]) -> Int {
  range_list(0, ticks_per_edge).count(tick => is_visible(chart, symbol, above, tick))
}

pub spec fn framed_ticks(chart: Chart, symbol: Int) -> Int {
  range_list(0, ticks_per_edge).count(tick => is_in_frame(chart, symbol, tick))
}

// A symbol's share when this many of its ticks show.
pub spec fn share_for(chart: Chart, symbol: Int, ticks: Int) -> F64 {
  framed = framed_ticks(chart, symbol)
  is_out_of_view = 1_000_000 * framed < ticks_per_edge
  if is_out_of_view { 1.0 } else { F64(ticks) / F64(framed) }
}

pub spec fn share_under(chart: Chart, symbol: Int, above: [Int]) -> F64 {
  share_for(chart, symbol, visible_ticks(chart, symbol, above))
}

// The share of the symbol at this level, when the order is drawn.
pub spec fn share_shown(chart: Chart, order: [Int], level: Int) -> F64 {
  symbol = order.get(level) else return 1.0
  share_under(chart, symbol, order[level + 1..])
}

// Whether the order leaves some symbol with no more than this share showing.
pub spec fn shows_at_most(chart: Chart, order: [Int], share: F64) -> Bool {
  any level in 0..order.size { share_shown(chart, order, level) <= share }
}

// Whether every permitted order that does as well by the highlights as this one leaves some symbol
// with no more than this share showing.
pub spec fn no_order_beats(
  chart: Chart,
  required: [Requirement],
  highlighted: [Int],
  order: [Int],
  share: F64,
) -> Bool {
  opaque

  every rival: List<Int> {
    if is_permitted(rival, chart.symbols.size, required)
        and highlights_as_well(rival, order, highlighted) {
      shows_at_most(chart, rival, share)
    }
  }
}
