// Boxes around symbols and labels, with their sides parallel to the axes.

import ./rectangles { Rectangle }
import ./symbols { Symbol }

pub data Bounds { low_x: F64, low_y: F64, high_x: F64, high_y: F64 }

pub const nowhere = Bounds {
  low_x: F64.infinity(),
  low_y: F64.infinity(),
  high_x: -F64.infinity(),
  high_y: -F64.infinity(),
}

// A symbol of size 0 neither hides nor is hidden, so a search has no need to find it.
pub fn Bounds.of(symbol: Symbol) -> Bounds {
  if symbol.size == 0.0 { return nowhere }
  radius = symbol.size / 2.0
  Bounds {
    low_x: symbol.x - radius,
    low_y: symbol.y - radius,
    high_x: symbol.x + radius,
    high_y: symbol.y + radius,
  }
}

// Nor does a label with no area hide anything.
pub fn Bounds.of_label(label: Rectangle) -> Bounds {
  if not label.has_area() { return nowhere }
  Bounds { low_x: label.min_x, low_y: label.min_y, high_x: label.max_x, high_y: label.max_y }
}

pub fn Bounds.union(self, other: Bounds) -> Bounds {
  claim every target: Bounds {
    if @meets(target) or other.meets(target) { result.meets(target) }
  }

  Bounds {
    low_x: min(@low_x, other.low_x),
    low_y: min(@low_y, other.low_y),
    high_x: max(@high_x, other.high_x),
    high_y: max(@high_y, other.high_y),
  }
}

// Boxes that only touch count too, since their sides were rounded.
pub fn Bounds.meets(self, other: Bounds) -> Bool {
  is_apart =
    @low_x > other.high_x or other.low_x > @high_x or @low_y > other.high_y or other.low_y > @high_y
  not is_apart
}

pub fn Bounds.difference(self, other: Bounds) -> F64 {
  (@low_x - other.low_x).abs()
    + (@high_x - other.high_x).abs()
    + (@low_y - other.low_y).abs()
    + (@high_y - other.high_y).abs()
}
