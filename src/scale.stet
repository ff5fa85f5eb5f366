// Exact scaling. A factor is kept as a fraction, so each side is rounded only once, at the end.

import ./geometry { Dimensions, Side }

data Scale { numerator: Side, denominator: Side }

fn Scale.is_at_most(self, other: Scale) -> Bool {
  @numerator * other.denominator <= other.numerator * @denominator
}

// Returns the nearest whole number of pixels, with a half rounded up. A sliver still gets a pixel.
fn Scale.apply(self, length: Side) -> Int {
  max((2 * length * @numerator + @denominator) / (2 * @denominator), 1)
}

// Returns `shape`, scaled up or down to the largest size that fits in `bounds`.
pub fn fit(shape: Dimensions, bounds: Dimensions) -> Dimensions {
  claim result.width <= bounds.width and result.height <= bounds.height
  claim spans_in_shape(result, shape, bounds)

  // Rounding never takes away room that the exact shape has.
  claim every area: Dimensions {
    if has_room_for(area, shape, bounds) {
      area.width <= result.width and area.height <= result.height
    }
  }

  across = Scale { numerator: bounds.width, denominator: shape.width }
  down = Scale { numerator: bounds.height, denominator: shape.height }
  if across.is_at_most(down) {
    Dimensions { width: bounds.width, height: across.apply(shape.height) }
  } else {
    Dimensions { width: down.apply(shape.width), height: bounds.height }
  }
}

// Whether `size` spans `bounds` in the direction in which a growing `shape` would touch them first,
// and in the other has that shape to the nearest pixel.
pub spec fn spans_in_shape(size: Dimensions, shape: Dimensions, bounds: Dimensions) -> Bool {
  if shape.width * bounds.height >= bounds.width * shape.height {
    size.width == bounds.width and is_nearest(size.height, size.width * shape.height, shape.width)
  } else {
    size.height == bounds.height and is_nearest(size.width, size.height * shape.width, shape.height)
  }
}

// Whether `side` is the length of a pixel or more that's nearest to numerator / denominator, or the
// longer of two that are equally near.
spec fn is_nearest(side: Int, numerator: Int, denominator: Int) -> Bool {
  error = side * denominator - numerator
  -denominator < 2 * error and (2 * error <= denominator or side == 1)
}

// Whether some rectangle with exactly the proportions of `shape` fits in `bounds` and can hold
// `area`. Its sides needn't be whole pixels.
pub spec fn has_room_for(area: Dimensions, shape: Dimensions, bounds: Dimensions) -> Bool {
  area.width <= bounds.width
    and area.height <= bounds.height
    and area.width * shape.height <= bounds.height * shape.width
    and area.height * shape.width <= bounds.width * shape.height
}
