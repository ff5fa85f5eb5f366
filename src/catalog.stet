// Reads the website's catalog, a CSV file with a row for each stored thumbnail.

import csv
import ./geometry { Dimensions, Offset, Rect, Side }
import ./picture { Orientation, Picture }

// `box` is the space on the page that the thumbnail was asked to fill.
pub data Entry { name: Text, picture: Picture, box: Dimensions }

pub data Invalid { message: Text }

type Name = Text where not it.is_empty(), "can't be empty"

data Row {
  name: Name,
  width: Side,
  height: Side,
  orientation: Orientation,
  mark_x: Offset,
  mark_y: Offset,
  mark_width: Side,
  mark_height: Side,
  box_width: Side,
  box_height: Side,
}

Row is csv.Csv

pub fn parse(bytes: [u8]) -> List<Entry> {
  text = bytes.utf8() else fail Invalid { message: "the catalog isn't UTF-8" }
  var reader = csv.named_reader(text, ',') catch e { fail Invalid { message: "{e}" } }

  // Without this, an empty file would pass for a catalog in which nothing is wrong.
  for column in csv.column_names<Row>() {
    if not reader.names.has(column) { fail Invalid { message: "there's no column {column}" } }
  }

  var entries = List<Entry>()
  while next_row(edit reader) is some(row) {
    entry = row.entry() else fail Invalid {
      message: "the marked area reaches outside the upright picture, on line {reader.line}",
    }

    entries.push(entry)
  }

  entries
}

fn next_row(edit reader: csv.Reader) -> Row? {
  has_row = reader.next() catch e { fail Invalid { message: "{e}" } }
  if not has_row { return none }
  reader.decode<Row>() catch e { fail Invalid { message: "{e}" } }
}

fn Row.entry(self) -> Entry? {
  stored = Dimensions { width: @width, height: @height }
  mark = Rect { x: @mark_x, y: @mark_y, width: @mark_width, height: @mark_height }
  Entry {
    name: @name,
    picture: try Picture.marked(stored, @orientation, mark),
    box: Dimensions { width: @box_width, height: @box_height },
  }
}
