// The one shape for a box. Callers give labels and a frame as rectangles, and the package uses them
// for its own boxes too.

// Its sides are parallel to the axes.
pub data Rectangle { min_x: F64, min_y: F64, max_x: F64, max_y: F64 }

// It meets no finite rectangle, and adds nothing to a union.
pub const nowhere = Rectangle {
  min_x: F64.infinity(),
  min_y: F64.infinity(),
  max_x: -F64.infinity(),
  max_y: -F64.infinity(),
}

// It may have no area.
pub fn Rectangle.is_valid(self) -> Bool {
  [@min_x, @min_y, @max_x, @max_y].all(side => side.is_finite())
    and @min_x <= @max_x
    and @min_y <= @max_y
}

pub fn Rectangle.has_area(self) -> Bool { @min_x < @max_x and @min_y < @max_y }

// A point on the border counts.
pub fn Rectangle.has(self, x: F64, y: F64) -> Bool {
  @min_x <= x <= @max_x and @min_y <= y <= @max_y
}

// Rectangles that only touch count too, since their sides were rounded.
internal fn Rectangle.meets(self, other: Rectangle) -> Bool {
  is_apart =
    @min_x > other.max_x or other.min_x > @max_x or @min_y > other.max_y or other.min_y > @max_y
  not is_apart
}

internal fn Rectangle.union(self, other: Rectangle) -> Rectangle {
  claim every target: Rectangle {
    if @meets(target) or other.meets(target) { result.meets(target) }
  }

  Rectangle {
    min_x: min(@min_x, other.min_x),
    min_y: min(@min_y, other.min_y),
    max_x: max(@max_x, other.max_x),
    max_y: max(@max_y, other.max_y),
  }
}

// How far its four sides would have to move in all, to be the other's.
internal fn Rectangle.difference(self, other: Rectangle) -> F64 {
  (@min_x - other.min_x).abs()
    + (@max_x - other.max_x).abs()
    + (@min_y - other.min_y).abs()
    + (@max_y - other.max_y).abs()
}
