// Short ways to write values in tests.
import ./geometry { Dimensions, Offset, Rect, Side }
import ./picture { Orientation, Picture }

pub fn size(width: Side, height: Side) -> Dimensions { Dimensions { width, height } }

pub fn rect(x: Offset, y: Offset, width: Side, height: Side) -> Rect {
  Rect { x, y, width, height }
}

pub fn picture(stored: Dimensions, orientation: Orientation, mark: Rect) -> Picture {
  Picture { stored, orientation, mark }
}

// A catalog with these rows.
pub fn catalog_of(rows: [Str]) -> Text {
  var text =
    "name,width,height,orientation,mark_x,mark_y,mark_width,mark_height,box_width,box_height\n"
  for row in rows { text.add("{row}\n") }
  text
}
