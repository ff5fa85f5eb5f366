// Reads the website's catalog, a CSV file with a row for each existing thumbnail.

import csv
import system { no_limit }
import ./catalog_header { Header, record_columns }
import ./crop { Block, max_block }
import ./geometry { Dimensions, Rect, max_side }
import ./picture { Picture }
import ./recipe { Recipe }
import ./sheet { BadRow, bytes_of, cell, cell_under, number, plain_number, reads_as }

// `box` is the space on the page that the thumbnail was asked to fill. `record` is how the existing
// thumbnail was made, or none if the old module made it. It's kept behind a pointer so that
// rows without one take hardly any more memory.
pub data Entry {
  name: Text,
  picture: Picture,
  box: Dimensions,
  block: Block? = none,
  record: Frozen<Recipe>? = none,
}

pub fn parse(bytes: [u8]) -> List<Entry> {
  // There's an entry for every row below the header, in order, with that row's own values.
  spec rows = csv.table_of(csv.without_bom(bytes, true), ',')
  claim if succeeds { result.size == rows.size - 1 and are_read_from(result, rows) }

  // A catalog with no mistake in it is never refused.
  spec is_good = bytes.utf8() is not none
    and csv.is_table(csv.without_bom(bytes, true), ',', no_limit)
    and rows.size > 0
    and catalog_header.is_good(rows[0])
    and every i in 1..rows.size { is_good_row(rows[0], rows[i]) }
  claim if is_good { succeeds }

  // It's refused if there's any doubt about which cell a column means.
  claim if succeeds { has_good_shape(rows) }

  var reader = sheet.open(bytes, "the catalog")
  header = catalog_header.read(reader.row, reader.line)
  prove bytes_of(header.names) == rows[0]

  var entries = List<Entry>()
  while sheet.next_row(edit reader) {
    invariant sheet.is_reading(reader)

    // The rows so far are the entries, and the reader has all the rest.
    invariant entries.size < rows.size and are_read_from(entries, rows)
    invariant every i in 1..=entries.size { rows[i].size == rows[0].size }
    invariant csv.table_of(reader.remaining(), ',') == rows[entries.size + 1..]
    invariant if is_good { csv.is_table(reader.remaining(), ',', no_limit) }

    prove bytes_of(reader.row) == rows[entries.size + 1]
    entry = read_entry(header, reader.row) catch e { fail e.on_line(reader.line) }
    entries.push(entry)
  }

  entries
}

fn read_entry(header: Header, row: [Text]) -> Entry {
  claim if succeeds { is_read_from(result, bytes_of(header.names), bytes_of(row)) }
  claim if is_good_row(bytes_of(header.names), bytes_of(row)) { succeeds }

  names = header.names
  sheet.check_length(names, row)
  name = cell(names, row, "name")
  if name.is_empty() { fail BadRow { reason: "name: can't be empty" } }

  stored = Dimensions {
    width: number(names, row, "width", 1, max_side),
    height: number(names, row, "height", 1, max_side),
  }

  orientation = number(names, row, "orientation", 1, 8)
  mark = Rect {
    x: number(names, row, "mark_x", 0, max_side - 1),
    y: number(names, row, "mark_y", 0, max_side - 1),
    width: number(names, row, "mark_width", 1, max_side),
    height: number(names, row, "mark_height", 1, max_side),
  }

  box = Dimensions {
    width: number(names, row, "box_width", 1, max_side),
    height: number(names, row, "box_height", 1, max_side),
  }

  picture = Picture.marked(stored, orientation, mark)
    else fail BadRow { reason: "the marked area reaches outside the upright picture" }

  block = read_block(header, row)
  record = read_record(header, row)
  Entry { name, picture, box, block, record }
}

fn read_block(header: Header, row: [Text]) -> Block? {
  require row.size == header.names.size

  claim if succeeds { is_block_in(result, bytes_of(header.names), bytes_of(row)) }
  claim if has_good_block(bytes_of(header.names), bytes_of(row)) { succeeds }

  if not header.has_blocks { return none }
  if cell(header.names, row, "jpeg_block").is_empty() { return none }
  u8(number(header.names, row, "jpeg_block", 1, max_block))
}

fn read_record(header: Header, row: [Text]) -> Frozen<Recipe>? {
  require row.size == header.names.size

  claim if succeeds { is_record_in(result, bytes_of(header.names), bytes_of(row)) }
  claim if has_good_record(bytes_of(header.names), bytes_of(row)) { succeeds }

  if not header.has_records { return none }
  if record_columns.all(column => cell(header.names, row, column).is_empty()) { return none }
  for column in record_columns {
    if cell(header.names, row, column).is_empty() {
      fail BadRow { reason: "{column}: is empty, but the rest of the record isn't" }
    }
  }

  Frozen.of(recipe.read(header.names, row, record_columns))
}

pub spec fn has_good_shape(rows: [List<List<u8>>]) -> Bool {
  rows.size > 0
    and catalog_header.is_good(rows[0])
    and every i in 1..rows.size { rows[i].size == rows[0].size }
}

// This mustn't use the limit that it checks.
spec fn has_good_block(header: [List<u8>], row: [List<u8>]) -> Bool {
  cell_under(header, row, "jpeg_block") == "" or 1 <= plain_number(header, row, "jpeg_block") <= 64
}

spec fn is_block_in(block: Block?, header: [List<u8>], row: [List<u8>]) -> Bool {
  is_empty = cell_under(header, row, "jpeg_block") == ""
  side = block else return is_empty
  not is_empty and reads_as(header, row, "jpeg_block", side)
}

spec fn has_no_record(header: [List<u8>], row: [List<u8>]) -> Bool {
  every column in record_columns { cell_under(header, row, column) == "" }
}

spec fn has_good_record(header: [List<u8>], row: [List<u8>]) -> Bool {
  has_no_record(header, row) or recipe.is_good(header, row, record_columns)
}

spec fn is_record_in(record: Frozen<Recipe>?, header: [List<u8>], row: [List<u8>]) -> Bool {
  if record is some(made) {
    recipe.is_read_from(made, header, row, record_columns)
  } else {
    has_no_record(header, row)
  }
}

// Whether the row has a name, and plain numbers that are in range, with the mark inside the upright
// picture. It mustn't use the limits or the geometry that it checks.
spec fn is_good_row(header: [List<u8>], row: [List<u8>]) -> Bool {
  width = plain_number(header, row, "width")
  height = plain_number(header, row, "height")
  orientation = plain_number(header, row, "orientation")
  (x, y) = (plain_number(header, row, "mark_x"), plain_number(header, row, "mark_y"))
  right = x + plain_number(header, row, "mark_width")
  bottom = y + plain_number(header, row, "mark_height")
  (across, down) = if orientation <= 4 { (width, height) } else { (height, width) }
  row.size == header.size
    and cell_under(header, row, "name") != ""
    and is_side(width)
    and is_side(height)
    and 1 <= orientation <= 8
    and 0 <= x < right <= across
    and 0 <= y < bottom <= down
    and is_side(plain_number(header, row, "box_width"))
    and is_side(plain_number(header, row, "box_height"))
    and has_good_block(header, row)
    and has_good_record(header, row)
}

spec fn is_side(length: Int) -> Bool { 1 <= length <= 2_147_483_647 }

// Whether the entries were read from the first rows below the header, in order.
spec fn are_read_from(entries: [Entry], rows: [List<List<u8>>]) -> Bool {
  entries.size < rows.size
    and every i, entry in entries { is_read_from(entry, rows[0], rows[i + 1]) }
}

spec fn is_read_from(entry: Entry, header: [List<u8>], row: [List<u8>]) -> Bool {
  stored = entry.picture.stored
  mark = entry.picture.mark
  entry.name.bytes == cell_under(header, row, "name")
    and reads_as(header, row, "width", stored.width)
    and reads_as(header, row, "height", stored.height)
    and reads_as(header, row, "orientation", entry.picture.orientation)
    and reads_as(header, row, "mark_x", mark.x)
    and reads_as(header, row, "mark_y", mark.y)
    and reads_as(header, row, "mark_width", mark.width)
    and reads_as(header, row, "mark_height", mark.height)
    and reads_as(header, row, "box_width", entry.box.width)
    and reads_as(header, row, "box_height", entry.box.height)
    and is_block_in(entry.block, header, row)
    and is_record_in(entry.record, header, row)
}
