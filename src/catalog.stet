// Reads the website's catalog, a CSV file with a row for each stored thumbnail.

import csv
import system { no_limit }
import ./crop { Block, max_block }
import ./geometry { Dimensions, Rect, max_side }
import ./picture { Picture }
import ./recipe { Recipe }
import ./sheet { BadRow, Invalid, bytes_of, cell, cell_under, number, plain_number, reads_as }

// `box` is the space on the page that the thumbnail was asked to fill. `record` is how the stored
// thumbnail was made, or none if the old module made it. It's kept behind a pointer so that
// rows without one take hardly any more memory.
pub data Entry {
  name: Text,
  picture: Picture,
  box: Dimensions,
  block: Block? = none,
  record: Frozen<Recipe>? = none,
}

const columns: [Text; 10] = [
  "name", "width", "height", "orientation", "mark_x", "mark_y", "mark_width", "mark_height",
  "box_width", "box_height",
]

// A catalog has all of these or none.
pub const record_columns: recipe.Columns = ["made_crop", "made_flip", "made_turn", "made_size"]

const optional_columns: List<Text> = ["jpeg_block"] + record_columns

pub fn parse(bytes: [u8]) -> List<Entry> {
  // There's an entry for every row below the header, in order, with that row's own values.
  spec rows = csv.table_of(csv.without_bom(bytes, true), ',')
  claim if succeeds { result.size == rows.size - 1 and are_read_from(result, rows) }

  // A catalog with no mistake in it is never refused.
  spec is_good = bytes.utf8() is not none
    and csv.is_table(csv.without_bom(bytes, true), ',', no_limit)
    and rows.size > 0
    and is_good_header(rows[0])
    and every i in 1..rows.size { is_good_row(rows[0], rows[i]) }
  claim if is_good { succeeds }

  // It's refused if there's any doubt about which cell a column means.
  claim if succeeds { has_good_shape(rows) }

  var reader = sheet.open(bytes, "the catalog")
  header = copy reader.row
  sheet.check_header(header, columns, reader.line)
  check_spelling(header, reader.line)
  has_records = check_record_columns(header, reader.line)
  has_blocks = check_block_column(header, reader.line)
  prove bytes_of(header) == rows[0]

  var entries = List<Entry>()
  while sheet.next_row(edit reader) {
    invariant sheet.is_reading(reader)

    // The rows so far are the entries, and the reader has all the rest.
    invariant entries.size < rows.size and are_read_from(entries, rows)
    invariant every i in 1..=entries.size { rows[i].size == rows[0].size }
    invariant csv.table_of(reader.remaining(), ',') == rows[entries.size + 1..]
    invariant if is_good { csv.is_table(reader.remaining(), ',', no_limit) }

    prove bytes_of(reader.row) == rows[entries.size + 1]
    entry = read_entry(header, reader.row, has_records, has_blocks) catch e {
      fail e.on_line(reader.line)
    }

    entries.push(entry)
  }

  entries
}

// An optional column that's nearly named right would otherwise be ignored without a word.
fn check_spelling(header: [Text], line: Int) {
  claim succeeds == has_no_misspelling(bytes_of(header))

  for name in header {
    if corrected(name) is some(column) {
      fail Invalid { message: "the column \"{name}\" has to be spelled {column}, on line {line}" }
    }
  }
}

// Returns the optional column that `name` is a misspelling of, if there is one.
fn corrected(name: [u8]) -> Text? {
  claim (result is not none) == is_nearly_optional(name)

  trimmed = name.trim_chars(sheet.padding)
  optional_columns.first_where(column => name != column and trimmed.equals_no_case_ascii(column))
}

// Returns whether the header has the columns for records.
fn check_record_columns(header: [Text], line: Int) -> Bool {
  claim succeeds
    == (has_no_record_column(bytes_of(header))
      or sheet.has_each_once(bytes_of(header), record_columns))
  claim if succeeds { result != has_no_record_column(bytes_of(header)) }

  if not record_columns.any(column => header.has(column)) { return false }
  sheet.check_header(header, record_columns, line)
  true
}

// Returns whether the header has the column for blocks.
fn check_block_column(header: [Text], line: Int) -> Bool {
  claim succeeds == has_block_once_at_most(bytes_of(header))
  claim if succeeds { result == bytes_of(header).has("jpeg_block".bytes) }

  if header.count(name => name == "jpeg_block") > 1 {
    fail Invalid { message: "two columns are named jpeg_block, on line {line}" }
  }

  header.has("jpeg_block")
}

fn read_entry(header: [Text], row: [Text], has_records: Bool, has_blocks: Bool) -> Entry {
  proved require has_records or has_no_record_column(bytes_of(header))
  proved require has_blocks or not bytes_of(header).has("jpeg_block".bytes)

  claim if succeeds { is_read_from(result, bytes_of(header), bytes_of(row)) }
  claim if is_good_row(bytes_of(header), bytes_of(row)) { succeeds }

  sheet.check_length(header, row)
  name = cell(header, row, "name")
  if name.is_empty() { fail BadRow { reason: "name: can't be empty" } }

  stored = Dimensions {
    width: number(header, row, "width", 1, max_side),
    height: number(header, row, "height", 1, max_side),
  }

  orientation = number(header, row, "orientation", 1, 8)
  mark = Rect {
    x: number(header, row, "mark_x", 0, max_side - 1),
    y: number(header, row, "mark_y", 0, max_side - 1),
    width: number(header, row, "mark_width", 1, max_side),
    height: number(header, row, "mark_height", 1, max_side),
  }

  box = Dimensions {
    width: number(header, row, "box_width", 1, max_side),
    height: number(header, row, "box_height", 1, max_side),
  }

  picture = Picture.marked(stored, orientation, mark)
    else fail BadRow { reason: "the marked area reaches outside the upright picture" }

  block = if has_blocks { read_block(header, row) } else { none }
  record = if has_records { read_record(header, row) } else { none }
  Entry { name, picture, box, block, record }
}

fn read_block(header: [Text], row: [Text]) -> Block? {
  require row.size == header.size

  claim if succeeds { is_block_in(result, bytes_of(header), bytes_of(row)) }
  claim if has_good_block(bytes_of(header), bytes_of(row)) { succeeds }

  if cell(header, row, "jpeg_block").is_empty() { return none }
  u8(number(header, row, "jpeg_block", 1, max_block))
}

fn read_record(header: [Text], row: [Text]) -> Frozen<Recipe>? {
  require row.size == header.size

  claim if succeeds { is_record_in(result, bytes_of(header), bytes_of(row)) }
  claim if has_good_record(bytes_of(header), bytes_of(row)) { succeeds }

  if record_columns.all(column => cell(header, row, column).is_empty()) { return none }
  for column in record_columns {
    if cell(header, row, column).is_empty() {
      fail BadRow { reason: "{column}: is empty, but the rest of the record isn't" }
    }
  }

  Frozen.of(recipe.read(header, row, record_columns))
}

pub spec fn has_good_shape(rows: [List<List<u8>>]) -> Bool {
  rows.size > 0
    and is_good_header(rows[0])
    and every i in 1..rows.size { rows[i].size == rows[0].size }
}

spec fn is_good_header(header: [List<u8>]) -> Bool {
  sheet.has_each_once(header, columns)
    and (has_no_record_column(header) or sheet.has_each_once(header, record_columns))
    and has_block_once_at_most(header)
    and has_no_misspelling(header)
}

spec fn has_no_misspelling(header: [List<u8>]) -> Bool {
  every name in header { not is_nearly_optional(name) }
}

// Whether the name differs from an optional column's, but only in its case or the spaces and tabs
// around it. This mustn't use the names that it checks.
spec fn is_nearly_optional(name: [u8]) -> Bool {
  any column in ["jpeg_block", "made_crop", "made_flip", "made_turn", "made_size"] {
    name != column.bytes and name.trim_chars(ascii_set(" \t")).equals_no_case_ascii(column.bytes)
  }
}

spec fn has_block_once_at_most(header: [List<u8>]) -> Bool {
  header.count(name => name == "jpeg_block".bytes) <= 1
}

// This mustn't use the limit that it checks.
spec fn has_good_block(header: [List<u8>], row: [List<u8>]) -> Bool {
  cell_under(header, row, "jpeg_block") == "" or 1 <= plain_number(header, row, "jpeg_block") <= 64
}

spec fn is_block_in(block: Block?, header: [List<u8>], row: [List<u8>]) -> Bool {
  is_empty = cell_under(header, row, "jpeg_block") == ""
  side = block else return is_empty
  not is_empty and reads_as(header, row, "jpeg_block", side)
}

spec fn has_no_record_column(header: [List<u8>]) -> Bool {
  every column in record_columns { not header.has(column.bytes) }
}

spec fn has_no_record(header: [List<u8>], row: [List<u8>]) -> Bool {
  every column in record_columns { cell_under(header, row, column) == "" }
}

spec fn has_good_record(header: [List<u8>], row: [List<u8>]) -> Bool {
  has_no_record(header, row) or recipe.is_good(header, row, record_columns)
}

spec fn is_record_in(record: Frozen<Recipe>?, header: [List<u8>], row: [List<u8>]) -> Bool {
  if record is some(made) {
    recipe.is_read_from(made, header, row, record_columns)
  } else {
    has_no_record(header, row)
  }
}

// Whether the row has a name, and plain numbers that are in range, with the mark inside the upright
// picture. It mustn't use the limits or the geometry that it checks.
spec fn is_good_row(header: [List<u8>], row: [List<u8>]) -> Bool {
  width = plain_number(header, row, "width")
  height = plain_number(header, row, "height")
  orientation = plain_number(header, row, "orientation")
  (x, y) = (plain_number(header, row, "mark_x"), plain_number(header, row, "mark_y"))
  right = x + plain_number(header, row, "mark_width")
  bottom = y + plain_number(header, row, "mark_height")
  (across, down) = if orientation <= 4 { (width, height) } else { (height, width) }
  row.size == header.size
    and cell_under(header, row, "name") != ""
    and is_side(width)
    and is_side(height)
    and 1 <= orientation <= 8
    and 0 <= x < right <= across
    and 0 <= y < bottom <= down
    and is_side(plain_number(header, row, "box_width"))
    and is_side(plain_number(header, row, "box_height"))
    and has_good_block(header, row)
    and has_good_record(header, row)
}

spec fn is_side(length: Int) -> Bool { 1 <= length <= 2_147_483_647 }

// Whether the entries were read from the first rows below the header, in order.
spec fn are_read_from(entries: [Entry], rows: [List<List<u8>>]) -> Bool {
  entries.size < rows.size
    and every i, entry in entries { is_read_from(entry, rows[0], rows[i + 1]) }
}

spec fn is_read_from(entry: Entry, header: [List<u8>], row: [List<u8>]) -> Bool {
  stored = entry.picture.stored
  mark = entry.picture.mark
  entry.name.bytes == cell_under(header, row, "name")
    and reads_as(header, row, "width", stored.width)
    and reads_as(header, row, "height", stored.height)
    and reads_as(header, row, "orientation", entry.picture.orientation)
    and reads_as(header, row, "mark_x", mark.x)
    and reads_as(header, row, "mark_y", mark.y)
    and reads_as(header, row, "mark_width", mark.width)
    and reads_as(header, row, "mark_height", mark.height)
    and reads_as(header, row, "box_width", entry.box.width)
    and reads_as(header, row, "box_height", entry.box.height)
    and is_block_in(entry.block, header, row)
    and is_record_in(entry.record, header, row)
}
