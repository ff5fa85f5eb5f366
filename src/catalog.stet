// Reads the website's catalog, a CSV file with a row for each stored thumbnail.

import csv
import ./geometry { Dimensions, Offset, Rect, Side }
import ./picture { Orientation, Picture }

// `box` is the space on the page that the thumbnail was asked to fill.
pub data Entry { name: Text, picture: Picture, box: Dimensions }

pub data Invalid { message: Text }

type Name = Text where not it.is_empty(), "can't be empty"

data Row {
  name: Name,
  width: Side,
  height: Side,
  orientation: Orientation,
  mark_x: Offset,
  mark_y: Offset,
  mark_width: Side,
  mark_height: Side,
  box_width: Side,
  box_height: Side,
}

Row is csv.Csv

pub fn parse(bytes: [u8]) -> List<Entry> {
  // There's an entry for every row below the header, so none is skipped.
  claim if succeeds {
    result.size == row_count(csv.after_records(csv.without_bom(bytes, true), ',', false, 1))
  }

  // Each entry has what the CSV library decoded from its row.
  claim if succeeds { are_decoded(result) }

  text = bytes.utf8() else fail Invalid { message: "the catalog isn't UTF-8" }
  var reader = csv.named_reader(text, ',') catch e { fail Invalid { message: "{e}" } }

  // Without this, an empty file would pass for a catalog in which nothing is wrong.
  for column in csv.column_names<Row>() {
    if not reader.names.has(column) { fail Invalid { message: "there's no column {column}" } }
  }

  var entries = List<Entry>()
  spec rows = row_count(reader.remaining())
  while next_row(edit reader) is some(row) {
    invariant reader.separator_byte() == ',' and not reader.is_exact()
    invariant entries.size + row_count(reader.remaining()) == rows
    invariant are_decoded(entries)

    entry = row.entry() else fail Invalid {
      message: "the marked area reaches outside the upright picture, on line {reader.line}",
    }

    entries.push(entry)
  }

  entries
}

fn next_row(edit reader: csv.Reader) -> Row? {
  has_row = reader.next() catch e { fail Invalid { message: "{e}" } }
  if not has_row { return none }
  reader.decode<Row>() catch e { fail Invalid { message: "{e}" } }
}

fn Row.entry(self) -> Entry? {
  claim if result is some(entry) { has_cells_of(entry, self) }

  // A row is refused just if its mark reaches outside the upright picture.
  spec upright = if @orientation <= 4 { (@width, @height) } else { (@height, @width) }
  claim (result is none)
    == (@mark_x + @mark_width > upright.0 or @mark_y + @mark_height > upright.1)

  stored = Dimensions { width: @width, height: @height }
  mark = Rect { x: @mark_x, y: @mark_y, width: @mark_width, height: @mark_height }
  Entry {
    name: @name,
    picture: try Picture.marked(stored, @orientation, mark),
    box: Dimensions { width: @box_width, height: @box_height },
  }
}

spec fn row_count(text: [u8]) -> Int { csv.table_of(text, ',').size }

// Whether the entries are the rows that have been decoded so far, in order.
spec fn are_decoded(entries: [Entry]) -> Bool {
  decoded = csv.Reader.decode<Row>.calls
  entries.size == decoded.size
    and every i, entry in entries { decoded[i].result is some(row) and has_cells_of(entry, row) }
}

spec fn has_cells_of(entry: Entry, row: Row) -> Bool {
  stored = entry.picture.stored
  mark = entry.picture.mark
  entry.name == row.name
    and (stored.width, stored.height) == (row.width, row.height)
    and entry.picture.orientation == row.orientation
    and (mark.x, mark.y) == (row.mark_x, row.mark_y)
    and (mark.width, mark.height) == (row.mark_width, row.mark_height)
    and (entry.box.width, entry.box.height) == (row.box_width, row.box_height)
}
