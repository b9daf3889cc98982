// Helps to test one symbol against one cover, label or frame.
import /cover { hidden_spans }
import /rectangles { Rectangle }
import /spans { Span, ticks_per_edge }
import /symbols { Shape, Symbol }
import ./charts { rectangle }

pub fn share_in(spans: [Span]) -> F64 {
  F64(spans.sum(span => max(span.end - span.start, 0))) / F64(ticks_per_edge)
}

pub fn hidden_share(lower: Symbol, upper: Symbol) -> F64 { share_in(hidden_spans(lower, upper)) }

// A step of 1 in each of the four directions.
pub const axes = [(1.0, 0.0), (0.0, 1.0), (-1.0, 0.0), (0.0, -1.0)]

// Symbols of several sizes, at each whole point around the origin.
pub fn grid_covers(shape: Shape) -> List<Symbol> {
  var covers = List<Symbol>()
  for x in -6..=6 {
    for y in -6..=6 {
      for size in [1.0, 2.0, 4.0, 6.0, 10.0] {
        covers.push(Symbol { shape, x: F64(x), y: F64(y), size })
      }
    }
  }

  covers
}

pub const grid_places = [-6.0, -5.0, -3.0, 0.0, 1.0, 4.0, 5.0, 7.0]

// Every rectangle with its sides at these places, even with no area.
pub fn rectangles_on(places: [F64]) -> List<Rectangle> {
  extents = places.flat_map(low => places.filter(high => low <= high).map(high => (low, high)))
  extents.flat_map(x => extents.map(y => rectangle(x, y)))
}

pub fn sides_of(square: Symbol) -> Rectangle {
  radius = square.size / 2.0
  rectangle((square.x - radius, square.x + radius), (square.y - radius, square.y + radius))
}

pub fn scaled(symbol: Symbol, by: F64) -> Symbol {
  Symbol { ..symbol, x: symbol.x * by, y: symbol.y * by, size: symbol.size * by }
}
