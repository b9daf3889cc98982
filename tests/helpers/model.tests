// A plain model of what a reader sees, which tests single points and shares no geometry with the
// package.
import math { tau }

import /chart { Chart }
import /pieces { Piece, Point }
import /rectangles { Rectangle }
import /symbols { Symbol }

// The point that's a fraction of the way around the edge, and a hair inside it.
pub fn point_on(symbol: Symbol, fraction: F64) -> (F64, F64) {
  along = (4.0 * fraction).floor_mod(1.0) * 2.0 - 1.0
  (x, y) = if symbol.shape is :circle {
    ((tau * fraction).cos(), (tau * fraction).sin())
  } else if fraction < 0.25 {
    (1.0, along)
  } else if fraction < 0.5 {
    (-along, 1.0)
  } else if fraction < 0.75 {
    (-1.0, -along)
  } else {
    (along, -1.0)
  }

  radius = symbol.size / 2.0 * (1.0 - 1e-11)
  (symbol.x + radius * x, symbol.y + radius * y)
}

// A point that's part of the way along a piece, and a hair toward the symbol's center.
pub fn point_along(piece: Piece, fraction: F64, symbol: Symbol) -> (F64, F64) {
  point = match piece {
    :arc(arc) => arc.point_at(arc.start_angle + fraction * (arc.end_angle - arc.start_angle))
    :line(line) => Point {
      x: line.from.x + fraction * (line.to.x - line.from.x),
      y: line.from.y + fraction * (line.to.y - line.from.y),
    }
  }

  (point.x + 1e-11 * (symbol.x - point.x), point.y + 1e-11 * (symbol.y - point.y))
}

pub fn total_length(pieces: [Piece]) -> F64 {
  var total = 0.0
  for piece in pieces { total += piece.length() }
  total
}

pub fn is_inside(point: (F64, F64), symbol: Symbol) -> Bool {
  (x, y) = (point.0 - symbol.x, point.1 - symbol.y)
  match symbol.shape {
    :circle => 4.0 * (x * x + y * y) < symbol.size * symbol.size
    :square => 2.0 * x.abs() < symbol.size and 2.0 * y.abs() < symbol.size
  }
}

pub fn is_in_rectangle(point: (F64, F64), rectangle: Rectangle) -> Bool {
  rectangle.min_x < point.0 < rectangle.max_x and rectangle.min_y < point.1 < rectangle.max_y
}

// All that's painted for a symbol, out to the far side of its outline.
pub fn with_outline(symbol: Symbol, width: F64) -> Symbol {
  Symbol { ..symbol, size: if symbol.size > 0.0 { symbol.size + width } else { 0.0 } }
}

// Evenly spaced fractions of an edge, which miss the round numbers where grid symbols cross.
pub fn sample_fractions(count: Size) -> List<F64> {
  List.filled_by(count, i => (F64(i) + 0.381966) / F64(count))
}

// It's within one sample's spacing of the truth for each place where the edge is crossed.
pub fn sampled_share(symbol: Symbol, above: [Symbol], count: Size) -> F64 {
  visible = sample_fractions(count).count(fraction => {
    point = point_on(symbol, fraction)
    not above.any(other => is_inside(point, other))
  })

  F64(visible) / F64(count)
}

pub data Drawing {
  symbols: List<Symbol>,
  outline_width: F64 = 0.0,
  labels: List<Rectangle> = [],
  frame: Rectangle? = none,
}

pub fn Drawing.chart(self) -> Chart {
  Chart { symbols: @symbols, outline_width: @outline_width, labels: @labels, frame: @frame }
}

pub type Fate = visible | hidden | cropped

pub fn Drawing.fate_of(self, point: (F64, F64), above: [Int]) -> Fate {
  if @frame is some(frame) and not is_in_rectangle(point, frame) { return :cropped }
  is_covered = above.any(upper => is_inside(point, with_outline(@symbols[upper], @outline_width)))
    or @labels.any(label => is_in_rectangle(point, label))
  if is_covered { :hidden } else { :visible }
}
