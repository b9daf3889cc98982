// Chooses the order in which to draw overlapping circles and squares, so that the most hidden one
// shows as much of its edge as it can.
//
// A symbol is named by its index in the caller's list.

pub module

import ./ordering { layers_from_bottom }
import ./pieces { pieces_of }
import ./requirements { find_cycle }
import ./spans { ticks_per_edge }
import ./symbols as shapes

pub type Shape = shapes.Shape
pub type Symbol = shapes.Symbol
pub type Requirement = requirements.Requirement
pub type Piece = pieces.Piece
pub type Arc = pieces.Arc
pub type Line = pieces.Line
pub type Point = pieces.Point

// One symbol in its place in the stack.
pub data Layer {
  index: Size,
  symbol: Symbol,
  // The part of the edge's length that shows, from 0 to 1.
  visible_share: F64,
  // Together, these make up the whole edge.
  visible: List<Piece>,
  hidden: List<Piece>,
}

pub data Stack {
  // Bottom first, which is the order to draw them in.
  layers: List<Layer>,
}

// The symbols' indexes, bottom first.
pub fn Stack.order(self) -> List<Int> { @layers.map(layer => layer.index) }

// The visible share of the worst-off symbol, or 1 if there are no symbols.
pub fn Stack.worst_share(self) -> F64 { @layers.map(layer => layer.visible_share).min() else 1.0 }

// The layers whose visible share is less than the threshold, worst first.
pub fn Stack.badly_hidden(self, threshold: F64 = 0.25) -> List<Layer> {
  require 0.0 <= threshold <= 1.0

  @layers.filter(layer => layer.visible_share < threshold).sorted_by(layer => layer.visible_share)
}

pub type Problem =
  // The symbol with this index has a negative size, or reaches a coordinate that isn't finite.
  | invalid_symbol(Int)
  // The requirement with this index names a symbol that isn't in the list.
  | invalid_requirement(Int)
  // Each of these symbols is required to be below the next, and the last below the first.
  | circular(List<Int>)

Problem is Shown {
  fn text(self) -> Text {
    match self {
      :invalid_symbol(index) =>
        "symbol {index} has a negative size, or doesn't lie at finite coordinates"
      :invalid_requirement(index) => "requirement {index} names a symbol that isn't in the list"
      :circular(cycle) => {
        chain = (cycle + cycle.first_items(1)).map(index => "{index}").join(" below ")
        "the required order is circular: {chain}"
      }
    }
  }
}

// Of the orders that obey the requirements, finds one that gives the worst-off symbol the largest
// visible share.
pub fn arrange(symbols: [Symbol], required: [Requirement] = []) -> Stack fails Problem {
  if symbols.find_where(symbol => not symbol.is_valid()) is some(index) {
    fail :invalid_symbol(index)
  }

  if required.find_where(pair => not pair.fits(symbols.size)) is some(index) {
    fail :invalid_requirement(index)
  }

  stacked = layers_from_bottom(symbols, required) else fail :circular(
    find_cycle(symbols.size, required) else panic("only a cycle rules out every order")
  )

  layers = stacked.map(layer => Layer {
    index: layer.symbol,
    symbol: symbols[layer.symbol],
    visible_share: F64(layer.showing.tick_count()) / F64(ticks_per_edge),
    visible: pieces_of(symbols[layer.symbol], layer.showing.spans),
    hidden: pieces_of(symbols[layer.symbol], layer.showing.gaps()),
  })

  Stack { layers }
}
