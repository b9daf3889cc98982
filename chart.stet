// All that decides what a reader sees, apart from the order.

import ./rectangles { Rectangle }
import ./symbols { Symbol }

pub data Chart {
  symbols: [Symbol],
  outline_width: F64 = 0.0,
  labels: [Rectangle] = [],
  frame: Rectangle? = none,
}

// The shape that a symbol hides, which takes in its outline.
pub fn Chart.cover(self, symbol: Size) -> Symbol {
  require symbol < @symbols.size

  @symbols[symbol].outlined(@outline_width)
}

pub fn Chart.has_valid_width(self) -> Bool {
  @outline_width >= 0.0
    and @outline_width.is_finite()
    and @symbols.all(symbol => symbol.outlined(@outline_width).is_valid())
}

pub fn Chart.has_valid_frame(self) -> Bool {
  if @frame is some(frame) { frame.is_valid() and frame.has_area() } else { true }
}
