// Brings a symbol and whatever it's compared with into the same coordinates. They have the symbol's
// center as the origin, and are magnified if both are very small.

import ./rectangles { Rectangle }
import ./symbols { Symbol }

// The smallest floats have too few digits even to be halved, so sizes under this are magnified.
const speck_size = 1e-200

// It's a power of two, so that magnifying rounds nothing.
const speck_zoom = F64(1 << 62)

pub const least_float = 5e-324

pub data Circle { x: F64, y: F64, radius: F64 }

pub type Lens {
  x: F64,
  y: F64,
  zoom: F64,
  // Half of the symbol's size, as magnified.
  pub readonly radius: F64,
}

// Neither size is 0.
pub fn Lens.on(symbol: Symbol, other_size: F64) -> Lens {
  zoom = if symbol.size < speck_size and other_size < speck_size { speck_zoom } else { 1.0 }

  // Beside a large cover the least float can't be magnified, so its half is rounded up.
  Lens { x: symbol.x, y: symbol.y, zoom, radius: max(zoom * symbol.size / 2.0, least_float) }
}

pub fn Lens.magnify(self, length: F64) -> F64 { @zoom * length }

pub fn Lens.circle(self, circle: Symbol) -> Circle {
  Circle {
    x: @magnify(circle.x - @x),
    y: @magnify(circle.y - @y),
    radius: @magnify(circle.size) / 2.0,
  }
}

pub fn Lens.square(self, square: Symbol) -> Rectangle {
  Circle { x, y, radius } = @circle(square)

  // What was rounded off x and y may be more than a speck's whole size. So it's put back, once the
  // large lengths have canceled.
  lost_x = @magnify(lost_from_sum(square.x, -@x))
  lost_y = @magnify(lost_from_sum(square.y, -@y))
  Rectangle {
    min_x: (x - radius) + lost_x,
    min_y: (y - radius) + lost_y,
    max_x: (x + radius) + lost_x,
    max_y: (y + radius) + lost_y,
  }
}

// A side that's very far away may come out as infinite, which still compares as it should.
pub fn Lens.rectangle(self, rectangle: Rectangle) -> Rectangle {
  Rectangle {
    min_x: @magnify(rectangle.min_x - @x),
    min_y: @magnify(rectangle.min_y - @y),
    max_x: @magnify(rectangle.max_x - @x),
    max_y: @magnify(rectangle.max_y - @y),
  }
}

// Exactly what rounding takes off a + b.
fn lost_from_sum(a: F64, b: F64) -> F64 {
  if a.abs() >= b.abs() { b - ((a + b) - a) } else { a - ((a + b) - b) }
}
