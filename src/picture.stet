// A picture, and the way between its upright and its stored pixels. In this program, "stored" only
// ever means as they are in the picture's file.

import ./geometry { Dimensions, Rect }
import ./transform { Transform, flip, turn_left, turn_over, turn_right, unchanged }

// The number in a file's EXIF orientation tag.
pub type Orientation = Int where 1 <= it <= 8

// What a viewer does to the stored pixels to show them upright.
pub table to_upright(orientation: Orientation) -> Transform {
  1 => unchanged
  2 => flip
  3 => turn_over
  4 => flip.then(turn_over)
  5 => flip.then(turn_left)
  6 => turn_right
  7 => flip.then(turn_right)
  8 => turn_left
}

// `mark` is the area that should stay visible, as it was drawn on the upright picture.
pub data Picture { stored: Dimensions, orientation: Orientation, mark: Rect }
  where to_upright(orientation).dimensions(stored).holds(mark)

// Returns none if the mark reaches outside the upright picture.
pub fn Picture.marked(stored: Dimensions, orientation: Orientation, mark: Rect) -> Picture? {
  if not to_upright(orientation).dimensions(stored).holds(mark) { return none }
  Picture { stored, orientation, mark }
}

pub fn Picture.upright(self) -> Dimensions {
  claim result == if @orientation <= 4 { @stored } else { @stored.swapped() }

  to_upright(@orientation).dimensions(@stored)
}

// Whether an existing thumbnail's crop shows that it was cut from another picture, since it isn't
// inside this one. A replacement that the crop still fits can't be told from it.
pub fn Picture.was_replaced_since(self, old_crop: Rect) -> Bool { not @stored.holds(old_crop) }

// Returns the stored pixels that a rectangle of the upright picture shows.
pub fn Picture.to_stored(self, rect: Rect) -> Rect {
  require @upright().holds(rect)

  claim @stored.holds(result)
  claim every x: Int, y: Int { @shows(result, x, y) == rect.has_pixel(x, y) }

  to_upright(@orientation).inverse().apply(rect, @upright())
}

// Whether the stored pixels in `crop` include the one that's seen at (x, y) when the picture is
// upright.
pub spec fn Picture.shows(self, crop: Rect, x: Int, y: Int) -> Bool {
  (column, row) = @stored_pixel(x, y)
  crop.has_pixel(column, row)
}

// Where the file has the pixel that's seen at (x, y) when the picture is upright. This follows the
// EXIF standard, which says along which edges the file's first row and first column are seen, and
// it mustn't use the transforms that it checks.
pub spec fn Picture.stored_pixel(self, x: Int, y: Int) -> (Int, Int) {
  last_column = @stored.width - 1
  last_row = @stored.height - 1
  match @orientation {
    1 => (x, y)                           // top, left
    2 => (last_column - x, y)             // top, right
    3 => (last_column - x, last_row - y)  // bottom, right
    4 => (x, last_row - y)                // bottom, left
    5 => (y, x)                           // left, top
    6 => (y, last_row - x)                // right, top
    7 => (last_column - y, last_row - x)  // right, bottom
    8 => (last_column - y, x)             // left, bottom
  }
}
