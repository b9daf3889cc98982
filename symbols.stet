// The shapes that are stacked.

// A square's sides are parallel to the axes.
pub type Shape = circle | square

// x and y are the center. The size is the full width: a circle's diameter or a square's side.
pub data Symbol { shape: Shape, x: F64, y: F64, size: F64 }

pub fn Symbol.circle(x: F64, y: F64, diameter: F64) -> Symbol {
  Symbol { shape: :circle, x, y, size: diameter }
}

pub fn Symbol.square(x: F64, y: F64, side: F64) -> Symbol {
  Symbol { shape: :square, x, y, size: side }
}

// A size of 0 is allowed, since a chart's data may well have one.
pub fn Symbol.is_valid(self) -> Bool {
  @size >= 0.0 and (@x.abs() + @size / 2.0).is_finite() and (@y.abs() + @size / 2.0).is_finite()
}

// An outline is centered on the edge, so half of its width is added on each side. A symbol of size
// 0 has none.
pub fn Symbol.outlined(self, width: F64) -> Symbol {
  if @size == 0.0 { self } else { Symbol { ..self, size: @size + width } }
}
