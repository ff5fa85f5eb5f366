// Reads the website's catalog, a CSV file with a row for each stored thumbnail.

import csv
import system { no_limit }
import ./geometry { Dimensions, Rect, max_side }
import ./picture { Picture }

// `box` is the space on the page that the thumbnail was asked to fill.
pub data Entry { name: Text, picture: Picture, box: Dimensions }

pub data Invalid { message: Text }

// What's wrong with a row, before its line is added.
data BadRow { reason: Text }

const columns: [Text; 10] = [
  "name", "width", "height", "orientation", "mark_x", "mark_y", "mark_width", "mark_height",
  "box_width", "box_height",
]

const padding = ascii_set(" \t")

pub fn parse(bytes: [u8]) -> List<Entry> {
  // There's an entry for every row below the header, in order, with that row's own values.
  spec rows = csv.table_of(csv.without_bom(bytes, true), ',')
  claim if succeeds { result.size == rows.size - 1 and are_read_from(result, rows) }

  // A catalog with no mistake in it is never refused.
  spec is_good = bytes.utf8() is not none
    and csv.is_table(csv.without_bom(bytes, true), ',', no_limit)
    and rows.size > 0
    and has_each_column_once(rows[0])
    and every i in 1..rows.size { is_good_row(rows[0], rows[i]) }
  claim if is_good { succeeds }

  // It's refused if there's any doubt about which cell a column means.
  claim if succeeds {
    has_each_column_once(rows[0]) and every i in 1..rows.size { rows[i].size == rows[0].size }
  }

  text = bytes.utf8() else fail Invalid { message: "the catalog isn't UTF-8" }

  // A `named_reader` would refuse any name that's repeated, even of a column that's ignored.
  var reader = csv.reader(text, ',')
  _ = next_row(edit reader)
  header = copy reader.row
  check_header(header, reader.line)
  prove bytes_of(header) == rows[0]

  var entries = List<Entry>()
  while next_row(edit reader) {
    invariant reader.separator_byte() == ',' and not reader.is_exact()
    invariant reader.names.is_empty() and reader.max_cells == no_limit and not reader.has_failed()

    // The rows so far are the entries, and the reader has all the rest.
    invariant entries.size < rows.size and are_read_from(entries, rows)
    invariant every i in 1..=entries.size { rows[i].size == rows[0].size }
    invariant csv.table_of(reader.remaining(), ',') == rows[entries.size + 1..]
    invariant if is_good { csv.is_table(reader.remaining(), ',', no_limit) }

    prove bytes_of(reader.row) == rows[entries.size + 1]
    entry = read_entry(header, reader.row) catch e {
      fail Invalid { message: "{e.reason}, on line {reader.line}" }
    }

    entries.push(entry)
  }

  entries
}

fn next_row(edit reader: csv.Reader) -> Bool {
  reader.next() catch e { fail Invalid { message: "{e}" } }
}

fn check_header(header: [Text], line: Int) {
  claim succeeds == has_each_column_once(bytes_of(header))

  for column in columns {
    if not header.has(column) { fail Invalid { message: "there's no column {column}" } }
    if header.count(name => name == column) > 1 {
      fail Invalid { message: "two columns have the same name, on line {line}" }
    }
  }
}

fn read_entry(header: [Text], row: [Text]) -> Entry {
  claim if succeeds { is_read_from(result, bytes_of(header), bytes_of(row)) }
  claim if is_good_row(bytes_of(header), bytes_of(row)) { succeeds }

  if row.size != header.size {
    fail BadRow { reason: "a row has a different number of cells than the header" }
  }

  name = cell(header, row, "name")
  if name.is_empty() { fail BadRow { reason: "name: can't be empty" } }

  stored = Dimensions {
    width: number(header, row, "width", 1, max_side),
    height: number(header, row, "height", 1, max_side),
  }

  orientation = number(header, row, "orientation", 1, 8)
  mark = Rect {
    x: number(header, row, "mark_x", 0, max_side - 1),
    y: number(header, row, "mark_y", 0, max_side - 1),
    width: number(header, row, "mark_width", 1, max_side),
    height: number(header, row, "mark_height", 1, max_side),
  }

  box = Dimensions {
    width: number(header, row, "box_width", 1, max_side),
    height: number(header, row, "box_height", 1, max_side),
  }

  picture = Picture.marked(stored, orientation, mark)
    else fail BadRow { reason: "the marked area reaches outside the upright picture" }

  Entry { name, picture, box }
}

fn cell(header: [Text], row: [Text], column: Str) -> Str {
  require row.size == header.size

  claim result.bytes == cell_under(bytes_of(header), bytes_of(row), column)

  row[header.find(column) else panic("check_header looks for every column that's read")]
}

fn number(header: [Text], row: [Text], column: Str, least: Int, most: Int) -> Int {
  require row.size == header.size

  claim if succeeds {
    least <= result <= most and reads_as(bytes_of(header), bytes_of(row), column, result)
  }

  claim if parsed_int(cell_under(bytes_of(header), bytes_of(row), column)) is some(plain) {
    succeeds == (least <= plain <= most)
  }

  text = cell(header, row, column)
  if text.is_empty() {
    fail BadRow { reason: "{column}: is empty, but must be a whole number" }
  }

  value = whole_number(text) else fail BadRow { reason: "{column}: must be a whole number" }
  if not (least <= value <= most) {
    fail BadRow { reason: "{column}: must be {least} to {most}" }
  }

  value
}

// Reads 400, and also 400.0, which some programs write. But 400.000 may mean 400 thousand.
fn whole_number(text: Str) -> Int? {
  claim if text.to_int() is some(plain) { result == plain }

  (whole, fraction) = text.trim_chars(padding).cut('.')
  if fraction is some(zeros) {
    if zeros.size is 0 | 3 or zeros.bytes.any(digit => digit != '0') { return none }
    if whole is "" | "+" | "-" { return 0 }
  }

  whole.to_int()
}

spec fn bytes_of(cells: [Text]) -> [List<u8>] { cells.map(text => text.bytes) }

spec fn has_each_column_once(header: [List<u8>]) -> Bool {
  every column in columns { header.count(name => name == column.bytes) == 1 }
}

// Whether the row has a name, and plain numbers that are in range, with the mark inside the upright
// picture. It mustn't use the limits or the geometry that it checks.
spec fn is_good_row(header: [List<u8>], row: [List<u8>]) -> Bool {
  width = plain_number(header, row, "width")
  height = plain_number(header, row, "height")
  orientation = plain_number(header, row, "orientation")
  (x, y) = (plain_number(header, row, "mark_x"), plain_number(header, row, "mark_y"))
  right = x + plain_number(header, row, "mark_width")
  bottom = y + plain_number(header, row, "mark_height")
  (across, down) = if orientation <= 4 { (width, height) } else { (height, width) }
  row.size == header.size
    and cell_under(header, row, "name") != ""
    and is_side(width)
    and is_side(height)
    and 1 <= orientation <= 8
    and 0 <= x < right <= across
    and 0 <= y < bottom <= down
    and is_side(plain_number(header, row, "box_width"))
    and is_side(plain_number(header, row, "box_height"))
}

spec fn is_side(length: Int) -> Bool { 1 <= length <= 2_147_483_647 }

// The column's number, or -1, which no column allows, if it isn't in plain digits.
spec fn plain_number(header: [List<u8>], row: [List<u8>], column: [u8]) -> Int {
  parsed_int(cell_under(header, row, column)) else -1
}

// Whether the entries were read from the first rows below the header, in order.
spec fn are_read_from(entries: [Entry], rows: [List<List<u8>>]) -> Bool {
  entries.size < rows.size
    and every i, entry in entries { is_read_from(entry, rows[0], rows[i + 1]) }
}

spec fn is_read_from(entry: Entry, header: [List<u8>], row: [List<u8>]) -> Bool {
  stored = entry.picture.stored
  mark = entry.picture.mark
  entry.name.bytes == cell_under(header, row, "name")
    and reads_as(header, row, "width", stored.width)
    and reads_as(header, row, "height", stored.height)
    and reads_as(header, row, "orientation", entry.picture.orientation)
    and reads_as(header, row, "mark_x", mark.x)
    and reads_as(header, row, "mark_y", mark.y)
    and reads_as(header, row, "mark_width", mark.width)
    and reads_as(header, row, "mark_height", mark.height)
    and reads_as(header, row, "box_width", entry.box.width)
    and reads_as(header, row, "box_height", entry.box.height)
}

// Whether `value` is the column's number, if that's in plain digits. Other spellings are only
// tested.
spec fn reads_as(header: [List<u8>], row: [List<u8>], column: [u8], value: Int) -> Bool {
  if parsed_int(cell_under(header, row, column)) is some(plain) { value == plain } else { true }
}

spec fn cell_under(header: [List<u8>], row: [List<u8>], column: [u8]) -> [u8] {
  at = header.find(column) else return []
  row.get(at) else []
}
