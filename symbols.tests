const odd_floats = [
  0.0,
  -0.0,
  5e-324,
  -5e-324,
  1.0,
  -1.0,
  F64.max_value(),
  -F64.max_value(),
  F64.infinity(),
  -F64.infinity(),
  F64.nan(),
]

test "a symbol is valid just when its size isn't negative and all four of its sides are finite" {
  for x in odd_floats {
    for y in odd_floats {
      for size in odd_floats {
        sides = [x - size / 2.0, x + size / 2.0, y - size / 2.0, y + size / 2.0]
        is_valid = not (size < 0.0) and sides.all(side => side.is_finite())
        expect Symbol.circle(x, y, size).is_valid() == is_valid
        expect Symbol.square(x, y, size).is_valid() == is_valid
      }
    }
  }
}
