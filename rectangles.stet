// The shape of a label or a frame.

// Its sides are parallel to the axes.
pub data Rectangle { min_x: F64, min_y: F64, max_x: F64, max_y: F64 }

// It may have no area.
pub fn Rectangle.is_valid(self) -> Bool {
  [@min_x, @min_y, @max_x, @max_y].all(side => side.is_finite())
    and @min_x <= @max_x
    and @min_y <= @max_y
}

pub fn Rectangle.has_area(self) -> Bool { @min_x < @max_x and @min_y < @max_y }

// A point on the border counts.
pub fn Rectangle.has(self, x: F64, y: F64) -> Bool {
  @min_x <= x <= @max_x and @min_y <= y <= @max_y
}
