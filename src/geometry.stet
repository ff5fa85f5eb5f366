// Sizes and rectangles in whole pixels. The origin is at the top left, and y grows downward.

// The longest side that a PNG can have. It keeps the product of two sides within 64 bits.
pub const max_side = 2_147_483_647

pub type Side = Int where 1 <= it <= max_side
pub type Offset = Int where 0 <= it <= max_side

pub data Dimensions { width: Side, height: Side }
pub data Rect { x: Offset, y: Offset, width: Side, height: Side }

pub fn Dimensions.swapped(self) -> Dimensions {
  claim result.width == @height and result.height == @width

  Dimensions { width: @height, height: @width }
}

pub fn Dimensions.holds(self, rect: Rect) -> Bool {
  // A rectangle is held if both its first pixel and its last one are.
  claim result
    == (@has_pixel(rect.x, rect.y)
      and @has_pixel(rect.x + rect.width - 1, rect.y + rect.height - 1))

  rect.x + rect.width <= @width and rect.y + rect.height <= @height
}

pub fn Rect.dimensions(self) -> Dimensions {
  claim result.width == @width and result.height == @height

  Dimensions { width: @width, height: @height }
}

pub fn Rect.area(self) -> Int { @width * @height }

// Returns the pixels that are in both, or none if there aren't any.
pub fn Rect.intersection(self, other: Rect) -> Rect? {
  claim every x: Int, y: Int {
    (result is some(both) and both.has_pixel(x, y)) == (@has_pixel(x, y) and other.has_pixel(x, y))
  }

  left = max(@x, other.x)
  top = max(@y, other.y)
  right = min(@x + @width, other.x + other.width)
  bottom = min(@y + @height, other.y + other.height)
  if right <= left or bottom <= top { return none }
  Rect { x: left, y: top, width: right - left, height: bottom - top }
}

pub spec fn Dimensions.has_pixel(self, x: Int, y: Int) -> Bool {
  0 <= x < @width and 0 <= y < @height
}

pub spec fn Rect.has_pixel(self, x: Int, y: Int) -> Bool {
  @x <= x < @x + @width and @y <= y < @y + @height
}

pub spec fn Rect.contains(self, other: Rect) -> Bool {
  @has_pixel(other.x, other.y) and @has_pixel(other.x + other.width - 1, other.y + other.height - 1)
}
