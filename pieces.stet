// Turns spans of ticks into arcs and lines in the caller's coordinates.

import math { tau }

import ./spans { Span, Tick, ticks_per_edge }
import ./symbols { Symbol }

const ticks_per_side = ticks_per_edge / 4

pub data Point { x: F64, y: F64 }

// Angles are in radians, from the x axis toward the y axis. The start is at least 0 and less than
// tau. The end is greater than the start, so it's over tau if the arc passes angle 0.
pub data Arc { center: Point, radius: F64, start_angle: F64, end_angle: F64 }

// All or part of one side of a square.
pub data Line { from: Point, to: Point }

pub type Piece = arc(Arc) | line(Line)

pub fn Arc.point_at(self, angle: F64) -> Point {
  Point { x: @center.x + @radius * angle.cos(), y: @center.y + @radius * angle.sin() }
}

pub fn Piece.length(self) -> F64 {
  match self {
    :arc(arc) => arc.radius * (arc.end_angle - arc.start_angle)
    :line(line) => (line.to.x - line.from.x).hypot(line.to.y - line.from.y)
  }
}

// The spans have to be in order, and not empty.
pub fn pieces_of(symbol: Symbol, spans: [Span]) -> List<Piece> {
  if symbol.size == 0.0 { return [] }
  match symbol.shape {
    :circle => arcs_of(symbol, spans)
    :square => lines_of(symbol, spans)
  }
}

fn arcs_of(circle: Symbol, spans: [Span]) -> List<Piece> {
  // A reader sees no break at angle 0, so spans that meet there make one arc.
  if spans is [first, .., last] and first.start == 0 and last.end == ticks_per_edge {
    others = spans[1..spans.size - 1].map(span => arc_between(circle, span.start, span.end))
    return others + [arc_between(circle, last.start, ticks_per_edge + first.end)]
  }

  spans.map(span => arc_between(circle, span.start, span.end))
}

fn arc_between(circle: Symbol, start: Int, end: Int) -> Piece {
  :arc(Arc {
    center: Point { x: circle.x, y: circle.y },
    radius: circle.size / 2.0,
    start_angle: tau * F64(start) / F64(ticks_per_edge),
    end_angle: tau * F64(end) / F64(ticks_per_edge),
  })
}

fn lines_of(square: Symbol, spans: [Span]) -> List<Piece> {
  var lines = List<Piece>()
  for span in spans {
    for side in span.start / ticks_per_side..span.end.ceil_div(ticks_per_side) {
      from = point_on_square(square, max(span.start, side * ticks_per_side))
      to = point_on_square(square, min(span.end, (side + 1) * ticks_per_side))
      lines.push(:line(Line { from, to }))
    }
  }

  lines
}

fn point_on_square(square: Symbol, tick: Tick) -> Point {
  radius = square.size / 2.0
  along = radius * (2.0 * F64(tick % ticks_per_side) / F64(ticks_per_side) - 1.0)
  (x, y) = match tick / ticks_per_side % 4 {
    0 => (radius, along)
    1 => (-along, radius)
    2 => (-radius, -along)
    else => (along, -radius)
  }

  Point { x: square.x + x, y: square.y + y }
}
