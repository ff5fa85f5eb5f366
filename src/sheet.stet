// The rules for reading any CSV file whose columns are found by name.

import csv
import system { no_limit }

pub data Invalid { message: Text }

// What's wrong with a row, before its line is added.
pub data BadRow { reason: Text }

pub fn BadRow.on_line(self, line: Int) -> Invalid {
  Invalid { message: "{@reason}, on line {line}" }
}

// Returns a reader whose `row` is the file's header. `subject` is what a message calls the file.
pub fn open(bytes: [u8], subject: Str) -> csv.Reader {
  text = bytes.utf8()
    else fail Invalid { message: "{subject} isn't UTF-8, on line {first_line_not_utf8(bytes)}" }

  // A `named_reader` would refuse any name that's repeated, even of a column that's ignored.
  var reader = csv.reader(text, ',')
  _ = next_row(edit reader)
  reader
}

fn first_line_not_utf8(bytes: [u8]) -> Int {
  index = bytes.split('\n').list().find_where(line => line.utf8() is none)
    else panic("a line break is never part of a longer character")
  index + 1
}

pub const padding = ascii_set(" \t")

pub fn next_row(edit reader: csv.Reader) -> Bool {
  reader.next() catch e {
    // A stray quote may only show many lines further on, at the next quote.
    if e.line == reader.line { fail Invalid { message: "{e}" } }
    fail Invalid { message: "the row that starts on line {reader.line} isn't valid CSV: {e}" }
  }
}

// Refuses a header unless it has each of these columns just once.
pub fn check_columns(header: [Text], columns: [Text], line: Int) {
  claim succeeds == has_each_once(bytes_of(header), columns)

  for column in columns {
    if not header.has(column) { fail Invalid { message: "there's no column {column}" } }
    if header.count(name => name == column) > 1 {
      fail Invalid { message: "two columns are named {column}, on line {line}" }
    }
  }
}

pub fn check_length(header: [Text], row: [Text]) {
  claim succeeds == (row.size == header.size)

  if row.size != header.size {
    fail BadRow { reason: "a row has a different number of cells than the header" }
  }
}

pub fn cell(header: [Text], row: [Text], column: Str) -> Str {
  require row.size == header.size

  claim result.bytes == cell_under(bytes_of(header), bytes_of(row), column)

  row[header.find(column) else panic("check_columns looks for every column that's read")]
}

pub fn number(header: [Text], row: [Text], column: Str, least: Int, most: Int) -> Int {
  require row.size == header.size

  claim if succeeds {
    least <= result <= most and reads_as(bytes_of(header), bytes_of(row), column, result)
  }

  claim if parsed_int(cell_under(bytes_of(header), bytes_of(row), column)) is some(plain) {
    succeeds == (least <= plain <= most)
  }

  text = cell(header, row, column)
  if text.is_empty() {
    fail BadRow { reason: "{column}: is empty, but must be a whole number" }
  }

  value = whole_number(text) else fail BadRow { reason: "{column}: must be a whole number" }
  if not (least <= value <= most) {
    fail BadRow { reason: "{column}: must be {least} to {most}" }
  }

  value
}

// Reads 400, and also 400.0, which some programs write. But 400.000 may mean 400 thousand.
pub fn whole_number(text: Str) -> Int? {
  claim if text.to_int() is some(plain) { result == plain }

  (whole, fraction) = text.trim_chars(padding).cut('.')
  if fraction is some(zeros) {
    if zeros.size is 0 | 3 or zeros.bytes.any(digit => digit != '0') { return none }
    if whole is "" | "+" | "-" { return 0 }
  }

  whole.to_int()
}

// Whether the reader is still as `csv.reader` set it up, and hasn't failed.
pub spec fn is_reading(reader: csv.Reader) -> Bool {
  reader.separator_byte() == ','
    and not reader.is_exact()
    and reader.names.is_empty()
    and reader.max_cells == no_limit
    and not reader.has_failed()
}

pub spec fn has_each_once(header: [List<u8>], columns: [Text]) -> Bool {
  every column in columns { header.count(name => name == column.bytes) == 1 }
}

pub spec fn bytes_of(cells: [Text]) -> [List<u8>] { cells.map(text => text.bytes) }

// The column's number, or -1, which no column allows, if it isn't in plain digits.
pub spec fn plain_number(header: [List<u8>], row: [List<u8>], column: [u8]) -> Int {
  parsed_int(cell_under(header, row, column)) else -1
}

// Whether `value` is the column's number, if that's in plain digits. Other spellings are only
// tested.
pub spec fn reads_as(header: [List<u8>], row: [List<u8>], column: [u8], value: Int) -> Bool {
  if parsed_int(cell_under(header, row, column)) is some(plain) { value == plain } else { true }
}

pub spec fn cell_under(header: [List<u8>], row: [List<u8>], column: [u8]) -> [u8] {
  at = header.find(column) else return []
  row.get(at) else []
}
