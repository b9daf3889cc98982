// Short ways to call `arrange`, and to say what it should return.
import symbolstack { Layer, Line, Piece, Point, Requirement, Stack, Symbol, arrange }

import ./model { Drawing }

pub fn stack_of(drawing: Drawing, required: [Requirement] = [], highlighted: [Int] = []) -> Stack {
  (width, labels, frame) = (drawing.outline_width, drawing.labels, drawing.frame)
  arrange(drawing.symbols, required, width, labels, frame, highlighted)
}

// A chain of requirements leaves only this order, so it measures this order.
pub fn stack_in_order(drawing: Drawing, order: [Int]) -> Stack {
  chain = List.filled_by(max(order.size - 1, 0), i => {
    Requirement { below: order[i], above: order[i + 1] }
  })

  stack_of(drawing, chain)
}

// Requires the first symbol to be below all the others, and returns its layer.
pub fn bottom_layer(symbols: [Symbol]) -> Layer {
  on_top = List.filled_by(symbols.size - 1, i => Requirement { below: 0, above: i + 1 })
  arrange(symbols, on_top).layers[0]
}

// In the order that the symbols were given.
pub fn shares_by_index(stack: Stack) -> List<F64> {
  List.filled_by(stack.layers.size, index => {
    layer = stack.layers.first_where(layer => layer.index == index)
    layer?.visible_share else panic("every symbol is stacked")
  })
}

// Bottom first.
pub fn shares_by_level(stack: Stack) -> List<F64> { stack.layers.map(layer => layer.visible_share) }

pub fn line(from: (F64, F64), to: (F64, F64)) -> Piece {
  :line(Line { from: Point { x: from.0, y: from.1 }, to: Point { x: to.0, y: to.1 } })
}

// Where each arc starts and ends.
pub fn degrees_of(arcs: [Piece]) -> List<(F64, F64)> {
  arcs.map(piece => {
    :arc(arc) = piece else panic("a circle's pieces are arcs")
    (arc.start_angle.to_degrees().round_to(6), arc.end_angle.to_degrees().round_to(6))
  })
}
