// Makes charts for the tests, by hand, on a coarse grid or scattered at random.
import random

import /rectangles { Rectangle }
import /requirements { Requirement }
import /symbols { Shape, Symbol }
import ./model { Drawing }

pub const two_squares = [Symbol.square(0.0, 0.0, 4.0), Symbol.square(3.0, 0.0, 4.0)]
pub const first_below_second = [Requirement { below: 0, above: 1 }]

// Each pair is the least and the greatest.
pub fn rectangle(x: (F64, F64), y: (F64, F64)) -> Rectangle {
  Rectangle { min_x: x.0, min_y: y.0, max_x: x.1, max_y: y.1 }
}

// On so coarse a grid, symbols are often twins, tangent, concentric or flush.
pub type Coordinate = Int where -3 <= it <= 3
pub type Width = Int where 1 <= it <= 10
pub data GridSymbol { shape: Shape, x: Coordinate, y: Coordinate, size: Width }

pub fn GridSymbol.symbol(self) -> Symbol {
  Symbol { shape: @shape, x: F64(@x), y: F64(@y), size: F64(@size) }
}

// These are few enough to try every order of them.
pub type FewSymbols = List<GridSymbol> where it.size <= 6

type Extent = Int where 0 <= it <= 6
pub data GridRectangle { x: Coordinate, y: Coordinate, width: Extent, height: Extent }

fn GridRectangle.rectangle(self) -> Rectangle {
  rectangle((F64(@x - @width), F64(@x)), (F64(@y), F64(@y + @height)))
}

type FewLabels = List<GridRectangle> where it.size <= 3
type OutlineWidth = Int where 0 <= it <= 2

pub data GridDrawing {
  symbols: FewSymbols,
  outline_width: OutlineWidth,
  labels: FewLabels,
  frame: GridRectangle?,
}

pub fn GridDrawing.drawing(self) -> Drawing {
  Drawing {
    symbols: @symbols.map(item => item.symbol()),
    outline_width: F64(@outline_width),
    labels: @labels.map(item => item.rectangle()),
    // A frame has to have some area.
    frame: @frame.map(item => {
      inner = item.rectangle()
      Rectangle { ..inner, max_x: inner.max_x + 1.0, min_y: inner.min_y - 1.0 }
    }),
  }
}

// Symbols of mixed shapes and sizes, with their centers in a square of the given width.
pub fn scattered(seed: u32, count: Size, width: F64) -> List<Symbol> {
  var rng = random.new(seed)
  List.filled_by(count, _ => Symbol {
    shape: if rng.chance(0.5) { :circle } else { :square },
    x: width * rng.float(),
    y: width * rng.float(),
    size: 1.0 + 3.0 * rng.float() * rng.float(),
  })
}

pub fn scattered_drawing(seed: u32, count: Size, width: F64) -> Drawing {
  var rng = random.new(~seed)
  labels = List.filled_by(rng.below(4), _ => {
    (x, y) = (width * rng.float(), width * rng.float())
    rectangle((x - 2.0 * rng.float(), x + 0.1), (y - rng.float(), y + 0.1))
  })

  (low, high) = (0.5 * width * rng.float(), width * (1.0 - 0.4 * rng.float()))
  frame: Rectangle? = if rng.chance(0.25) { none } else { rectangle((low, width), (0.0, high)) }
  Drawing {
    symbols: scattered(seed, count, width),
    outline_width: 0.5 * rng.float(),
    labels,
    frame,
  }
}
