// Chooses the order in which to draw overlapping circles and squares, so that the most hidden one
// shows as much of its edge as it can.
//
// A symbol is named by its index in the caller's list.

pub module

import ./ordering { layers_from_bottom }
import ./spans { ticks_per_edge }
import ./symbols as shapes

pub type Shape = shapes.Shape
pub type Symbol = shapes.Symbol

// One symbol in its place in the stack.
pub data Layer {
  index: Size,
  symbol: Symbol,
  // The part of the edge's length that shows, from 0 to 1.
  visible_share: F64,
}

pub data Stack {
  // Bottom first, which is the order to draw them in.
  layers: List<Layer>,
}

// The symbols' indexes, bottom first.
pub fn Stack.order(self) -> List<Int> { @layers.map(layer => layer.index) }

// The visible share of the worst-off symbol, or 1 if there are no symbols.
pub fn Stack.worst_share(self) -> F64 { @layers.map(layer => layer.visible_share).min() else 1.0 }

pub type Problem = invalid_symbol(Int)

Problem is Shown {
  fn text(self) -> Text {
    match self {
      :invalid_symbol(index) =>
        "symbol {index} has a negative size, or doesn't lie at finite coordinates"
    }
  }
}

// Finds an order that gives the worst-off symbol the largest visible share.
pub fn arrange(symbols: [Symbol]) -> Stack fails Problem {
  if symbols.find_where(symbol => not symbol.is_valid()) is some(index) {
    fail :invalid_symbol(index)
  }

  layers = layers_from_bottom(symbols).map(layer => Layer {
    index: layer.symbol,
    symbol: symbols[layer.symbol],
    visible_share: F64(layer.showing.tick_count()) / F64(ticks_per_edge),
  })

  Stack { layers }
}
