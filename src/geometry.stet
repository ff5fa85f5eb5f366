// Sizes and rectangles in whole pixels. The origin is at the top left, and y grows downward.

// The longest side that a PNG can have. It keeps the product of two sides within 64 bits.
pub const max_side = 2_147_483_647

pub type Side = Int where 1 <= it <= max_side
pub type Offset = Int where 0 <= it < max_side

pub data Dimensions { width: Side, height: Side }
pub data Rect { x: Offset, y: Offset, width: Side, height: Side }
