// Short ways to write values in tests.
import ./geometry { Dimensions, Offset, Rect, Side }
import ./picture { Orientation, Picture }

pub fn size(width: Side, height: Side) -> Dimensions { Dimensions { width, height } }

pub fn rect(x: Offset, y: Offset, width: Side, height: Side) -> Rect {
  Rect { x, y, width, height }
}

pub fn picture(stored: Dimensions, orientation: Orientation, mark: Rect) -> Picture {
  Picture { stored, orientation, mark }
}

// A catalog with these rows.
pub fn catalog_of(rows: [Text]) -> Text {
  var text =
    "name,width,height,orientation,mark_x,mark_y,mark_width,mark_height,box_width,box_height\n"
  for row in rows { text.add("{row}\n") }
  text
}

// A catalog with these rows, which end with the four cells of a record.
pub fn recorded_catalog_of(rows: [Text]) -> Text {
  var text = "{catalog_of([]).trim_end()},made_crop,made_flip,made_turn,made_size\n"
  for row in rows { text.add("{row}\n") }
  text
}

// Adds the column `jpeg_block` to a catalog whose rows already end with its cell.
pub fn with_block_column(catalog: Str) -> Text {
  (header, rows) = catalog.cut('\n')
  "{header},jpeg_block\n{rows else ""}"
}

// A DONE file with these lines.
pub fn done_of(lines: [Text]) -> Text {
  var text = "row,name,crop,flip,turn,size\n"
  for line in lines { text.add("{line}\n") }
  text
}

// Makes a valid picture from any generated values, by folding `seed` into the upright picture.
pub fn generated_picture(upright: Dimensions, orientation: Orientation, seed: Rect) -> Picture {
  x = seed.x % upright.width
  y = seed.y % upright.height
  width = 1 + (seed.width - 1) % (upright.width - x)
  height = 1 + (seed.height - 1) % (upright.height - y)
  stored = if orientation <= 4 { upright } else { upright.swapped() }
  picture(stored, orientation, rect(x, y, width, height))
}
