// Chooses the order in which to draw overlapping circles and squares, so that the most hidden one
// shows as much of its edge as it can.
//
// A symbol is named by its index in the caller's list.

pub module

part proofs/symbolstack

import ./candidates { Placement }
import ./chart { Chart }
import ./ordering { placements_from_bottom }
import ./pieces { pieces_of }
import ./rectangles
import ./requirements { find_cycle }
import ./rules {
  framed_ticks, has_no_clash, highlights_best, is_in_frame, is_in_place, is_permitted,
  no_order_beats, share_shown, share_under, shows_just, visible_ticks,
}
import ./spans { TickSet, ticks_per_edge }
import ./symbols as shapes
import ./views { Views }

pub type Shape = shapes.Shape
pub type Symbol = shapes.Symbol
pub type Requirement = requirements.Requirement
pub type Rectangle = rectangles.Rectangle
pub type Piece = pieces.Piece
pub type Arc = pieces.Arc
pub type Line = pieces.Line
pub type Point = pieces.Point

// One symbol in its place in the stack.
pub data Layer {
  index: Size,
  symbol: Symbol,
  // Of the edge's length that's in the frame, the part that shows, from 0 to 1. It's 1 for a symbol
  // that's out of view, with under a millionth of its edge in the frame.
  visible_share: F64,
  // Together, these make up the whole edge.
  visible: List<Piece>,
  hidden: List<Piece>,
  cropped: List<Piece> = [],
  // The part of the whole edge that's in the frame, from 0 to 1.
  part_in_frame: F64 = 1.0,
  // The share that it would have on top of all the other symbols, where only labels hide it.
  share_on_top: F64 = 1.0,
}

pub data Stack {
  // Bottom first, which is the order to draw them in.
  layers: List<Layer>,
}

// The symbols' indexes, bottom first.
pub fn Stack.order(self) -> List<Int> { @layers.map(layer => layer.index) }

// The visible share of the worst-off symbol, or 1 if there are no symbols.
pub fn Stack.worst_share(self) -> F64 {
  claim every layer in @layers { not (layer.visible_share < result) }
  claim if @layers.is_empty() {
    result == 1.0
  } else {
    any layer in @layers { identical(layer.visible_share, result) }
  }

  @layers.map(layer => layer.visible_share).min() else 1.0
}

// The layers whose visible share is less than the threshold, worst first.
pub fn Stack.badly_hidden(self, threshold: F64 = 0.25) -> List<Layer> {
  require 0.0 <= threshold <= 1.0
  claim is_permutation(result, @layers.filter(layer => layer.visible_share < threshold))
  claim every at in 1..result.size { result[at - 1].visible_share <= result[at].visible_share }

  @layers.filter(layer => layer.visible_share < threshold).sorted_by(layer => layer.visible_share)
}

pub type Problem =
  // The symbol with this index has a negative size, or reaches a coordinate that isn't finite.
  | invalid_symbol(Int)
  // The requirement with this index names a symbol that isn't in the list.
  | invalid_requirement(Int)
  // The width is negative or isn't finite, or a symbol that's grown by it would be invalid.
  | invalid_outline_width
  // The frame has no area, or has a coordinate that isn't finite.
  | invalid_frame
  // The label with this index has a coordinate that isn't finite, or a minimum over its maximum.
  | invalid_label(Int)
  // The entry at this position among the highlights names a symbol that isn't in the list.
  | invalid_highlight(Int)
  // Each of these symbols is required to be below the next, and the last below the first.
  | circular(List<Int>)

Problem is Shown {
  fn text(self) -> Text {
    match self {
      :invalid_symbol(index) =>
        "symbol {index} has a negative size, or doesn't lie at finite coordinates"
      :invalid_requirement(index) => "requirement {index} names a symbol that isn't in the list"
      :invalid_outline_width => "the outline width is negative, too large or not a number"
      :invalid_frame => "the frame has no area, or doesn't lie at finite coordinates"
      :invalid_label(index) =>
        "label {index} has a minimum over its maximum, or doesn't lie at finite coordinates"
      :invalid_highlight(position) => "highlight {position} names a symbol that isn't in the list"
      :circular(cycle) => {
        chain = (cycle + cycle.first_items(1)).map(index => "{index}").join(" below ")
        "the required order is circular: {chain}"
      }
    }
  }
}

// Of the orders that obey the requirements, finds one that gives the worst-off symbol the largest
// visible share.
//
// Outlines are opaque and centered on the edge. Labels lie above every symbol. Edge that's outside
// the frame is cropped, and doesn't count for or against its symbol.
//
// The highlighted symbols are stacked above the others, except where a requirement rules that out.
pub fn arrange(
  symbols: [Symbol],
  required: [Requirement] = [],
  outline_width: F64 = 0.0,
  labels: [Rectangle] = [],
  frame: Rectangle? = none,
  highlighted: [Int] = [],
) -> Stack fails Problem {
  spec drawn = Chart { symbols, outline_width, labels, frame }
  spec is_valid = symbols.all(symbol => symbol.is_valid())
    and required.all(pair => pair.fits(symbols.size))
    and drawn.has_valid_width()
    and drawn.has_valid_frame()
    and labels.all(label => label.is_valid())
    and highlighted.all(index => 0 <= index < symbols.size)

  // Every symbol appears once, unchanged, and the requirements are obeyed.
  claim if succeeds {
    is_valid and is_permitted(result.order(), symbols.size, required)
  }

  claim if succeeds {
    every layer in result.layers { identical(layer.symbol, symbols[layer.index]) }
  }

  // The highlighted symbols are above the others. If a requirement rules that out, a symbol is only
  // out of place if it would be in every permitted order.
  claim if succeeds and has_no_clash(required, highlighted) {
    every symbol in 0..symbols.size { is_in_place(result.order(), highlighted, symbol) }
  }

  claim if succeeds { highlights_best(result.order(), required, highlighted) }

  // The first thing that's invalid is reported, in this order.
  claim if not symbols.all(symbol => symbol.is_valid()) {
    fails :invalid_symbol(index)
      and not symbols[index].is_valid()
      and symbols[..index].all(symbol => symbol.is_valid())
  } else if not required.all(pair => pair.fits(symbols.size)) {
    fails :invalid_requirement(index)
      and not required[index].fits(symbols.size)
      and required[..index].all(pair => pair.fits(symbols.size))
  } else if not drawn.has_valid_width() {
    fails :invalid_outline_width
  } else if not drawn.has_valid_frame() {
    fails :invalid_frame
  } else if not labels.all(label => label.is_valid()) {
    fails :invalid_label(index)
      and not labels[index].is_valid()
      and labels[..index].all(label => label.is_valid())
  } else if not is_valid {
    fails :invalid_highlight(position)
      and not (0 <= highlighted[position] < symbols.size)
      and highlighted[..position].all(index => 0 <= index < symbols.size)
  }

  // Valid input is only refused if no order is permitted.
  claim if fails and is_valid {
    fails :circular(_)
      and every order: List<Int> { not is_permitted(order, symbols.size, required) }
  }

  // The order really shows the shares that it reports.
  claim if succeeds {
    every level, layer in result.layers {
      identical(layer.visible_share, share_shown(drawn, result.order(), level))
    }
  }

  claim if succeeds {
    every layer in result.layers { has_view_of(drawn, layer) }
  }

  // A share is a number from 0 to 1, and no place in the stack is better than the top.
  claim if succeeds {
    every layer in result.layers { 0.0 <= layer.visible_share <= layer.share_on_top <= 1.0 }
  }

  // With these highlights, no permitted order does better for its worst-off symbol than this one
  // does for any.
  claim if succeeds {
    every layer in result.layers {
      no_order_beats(drawn, required, highlighted, result.order(), layer.visible_share)
    }
  }

  // The pieces are made from just the ticks that show, that are hidden and that are cropped.
  claim if succeeds {
    every level, layer in result.layers {
      any showing: TickSet {
        shows_just(drawn, layer.index, result.order()[level + 1..], showing)
          and has_pieces_of(drawn, layer, showing)
      }
    }
  }

  if symbols.find_where(symbol => not symbol.is_valid()) is some(index) {
    fail :invalid_symbol(index)
  }

  if required.find_where(pair => not pair.fits(symbols.size)) is some(index) {
    fail :invalid_requirement(index)
  }

  chart = Chart { symbols, outline_width, labels, frame }
  if not chart.has_valid_width() { fail :invalid_outline_width }
  if not chart.has_valid_frame() { fail :invalid_frame }
  if labels.find_where(label => not label.is_valid()) is some(index) { fail :invalid_label(index) }
  if highlighted.find_where(index => not (0 <= index < symbols.size)) is some(position) {
    fail :invalid_highlight(position)
  }

  views = Views.of(chart)
  placements = placements_from_bottom(views, required, highlighted) else fail :circular(
    find_cycle(symbols.size, required) else panic("only a cycle rules out every order")
  )

  stack = Stack { layers: placements.map(placed => layer_of(views, placed)) }

  // Each layer kept just the ticks that show in this order, so its count of them is the true one.
  spec order = stack.order()
  prove order == placements.map(placed => Int(placed.symbol))
  prove every level, placed in placements {
    shows_just(chart, order[level], order[level + 1..], placed.showing)
      and placed.showing.ticks() == visible_ticks(chart, order[level], order[level + 1..])
  }

  prove every level, layer in stack.layers {
    0.0 <= layer.visible_share <= layer.share_on_top <= 1.0
  } by {
    the_top_is_best(chart, order[level], order[level + 1..])
  }

  stack
}

fn layer_of(views: Views, placed: Placement) -> Layer {
  claim result.index == placed.symbol
    and identical(result.symbol, views.chart.symbols[placed.symbol])
  claim identical(result.visible_share, placed.share)
  claim has_view_of(views.chart, result)
  claim has_pieces_of(views.chart, result, placed.showing)

  index = placed.symbol
  (symbol, cropped) = (views.chart.symbols[index], views.in_frame(index).complement())

  // A tick that doesn't show is hidden, unless it's cropped.
  var hidden = placed.showing.complement()
  _ = hidden.remove_all(cropped.spans)
  Layer {
    index,
    symbol,
    visible_share: placed.share,
    visible: pieces_of(symbol, placed.showing.spans),
    hidden: pieces_of(symbol, hidden.spans),
    cropped: pieces_of(symbol, cropped.spans),
    part_in_frame: F64(views.ticks_in_frame(index)) / F64(ticks_per_edge),
    share_on_top: views.share(index, views.on_top(index)),
  }
}

spec fn has_view_of(chart: Chart, layer: Layer) -> Bool {
  identical(layer.part_in_frame, F64(framed_ticks(chart, layer.index)) / F64(ticks_per_edge))
    and identical(layer.share_on_top, share_under(chart, layer.index, []))
}

// Whether these ticks make the visible pieces, the rest of those in the frame make the hidden ones,
// and those outside it make the cropped ones.
spec fn has_pieces_of(chart: Chart, layer: Layer, visible: TickSet) -> Bool {
  are_made_from(layer.visible, layer.symbol, visible)
    and (any hidden: TickSet {
      are_made_from(layer.hidden, layer.symbol, hidden) and every tick in 0..ticks_per_edge {
        hidden.has(tick) == (is_in_frame(chart, layer.index, tick) and not visible.has(tick))
      }
    })
    and any cropped: TickSet {
      are_made_from(layer.cropped, layer.symbol, cropped) and every tick in 0..ticks_per_edge {
        cropped.has(tick) == not is_in_frame(chart, layer.index, tick)
      }
    }
}

spec fn are_made_from(list: [Piece], symbol: Symbol, ticks: TickSet) -> Bool {
  pieces_of(symbol, ticks.spans) returns _ and identical(list, pieces_of(symbol, ticks.spans))
}
