// Short ways to write values in tests.
import ./geometry { Dimensions, Offset, Rect, Side }
import ./picture { Orientation, Picture }
import ./sheet { Invalid }

pub fn size(width: Side, height: Side) -> Dimensions { Dimensions { width, height } }

pub fn rect(x: Offset, y: Offset, width: Side, height: Side) -> Rect {
  Rect { x, y, width, height }
}

pub fn picture(stored: Dimensions, orientation: Orientation, mark: Rect) -> Picture {
  Picture { stored, orientation, mark }
}

// These spell the names out, so that a slip in the program's own lists is noticed.
pub const plain_header =
  "name,width,height,orientation,mark_x,mark_y,mark_width,mark_height,box_width,box_height"

pub const record_names = "made_crop,made_flip,made_turn,made_size"
pub const header_with_records = "{plain_header},{record_names}"
pub const header_with_blocks = "{plain_header},jpeg_block"
pub const full_header = "{header_with_records},jpeg_block"
pub const batch_header = "row,name,crop,flip,turn,size"

// A CSV file with this header and these rows.
pub fn file_of(header: Str, rows: [Text]) -> Text {
  var text = "{header}\n"
  for row in rows { text.add("{row}\n") }
  text
}

pub fn catalog_of(rows: [Text]) -> Text { file_of(plain_header, rows) }
pub fn done_of(lines: [Text]) -> Text { file_of(batch_header, lines) }

// The message with which `read` refuses a file, or "accepted".
pub fn refusal_by<T>(read: fn() -> T fails Invalid) -> Text {
  _ = read() catch e { return e.message }
  "accepted"
}

// Makes a valid picture from any generated values, by folding `seed` into the upright picture.
pub fn generated_picture(upright: Dimensions, orientation: Orientation, seed: Rect) -> Picture {
  x = seed.x % upright.width
  y = seed.y % upright.height
  width = 1 + (seed.width - 1) % (upright.width - x)
  height = 1 + (seed.height - 1) % (upright.height - y)
  stored = if orientation <= 4 { upright } else { upright.swapped() }
  picture(stored, orientation, rect(x, y, width, height))
}
