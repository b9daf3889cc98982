// The rectangle in which a symbol or a label can hide something, or be hidden. The search for
// neighbors compares only these.

import ./rectangles { Rectangle, nowhere }
import ./symbols { Symbol }

// A symbol of size 0 neither hides nor is hidden, so a search has no need to find it.
pub fn bounds_of(symbol: Symbol) -> Rectangle {
  if symbol.size == 0.0 { return nowhere }
  radius = symbol.size / 2.0
  Rectangle {
    min_x: symbol.x - radius,
    min_y: symbol.y - radius,
    max_x: symbol.x + radius,
    max_y: symbol.y + radius,
  }
}

// Nor does a label with no area hide anything.
pub fn bounds_of_label(label: Rectangle) -> Rectangle {
  if label.has_area() { label } else { nowhere }
}
