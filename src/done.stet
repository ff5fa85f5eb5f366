// Reads DONE, a CSV file of the lines from `batch` that were really made.

import csv
import system { no_limit }
import ./catalog { Entry }
import ./recipe { Recipe }
import ./sheet { BadRow, Invalid, bytes_of, cell, cell_under, number, plain_number, reads_as }

const recipe_columns: recipe.Columns = ["crop", "flip", "turn", "size"]

// `batch` prints these as its header, in this order, so that its output can be read back as DONE.
pub const columns: List<Text> = ["row", "name"] + recipe_columns

// Returns the new records by their `row`, which is 1 for the first of the catalog's entries.
pub fn parse(bytes: [u8], entries: [Entry]) -> Map<Int, Recipe> {
  // Each line below the header gives the record of a different row, whose name it has.
  spec lines = csv.table_of(csv.without_bom(bytes, true), ',')
  claim if succeeds {
    result.size == lines.size - 1 and are_read_from(result, lines, entries)
  }

  claim if succeeds { sheet.has_each_once(lines[0], columns) }

  // A file with no mistake in it is never refused.
  spec is_good = bytes.utf8() is not none
    and csv.is_table(csv.without_bom(bytes, true), ',', no_limit)
    and lines.size > 0
    and sheet.has_each_once(lines[0], columns)
    and every i in 1..lines.size {
      is_good_line(lines[0], lines[i], entries) and every earlier in 1..i {
        plain_number(lines[0], lines[earlier], "row") != plain_number(lines[0], lines[i], "row")
      }
    }

  claim if is_good { succeeds }

  // main puts "DONE: " before each of these messages, so "it" is enough to name the file.
  var reader = sheet.open(bytes, "it")
  header = copy reader.row
  sheet.check_columns(header, columns, reader.line)
  prove bytes_of(header) == lines[0]

  var records = Map<Int, Recipe>()
  while sheet.next_row(edit reader) {
    invariant sheet.is_reading(reader)

    // The lines so far are the records, and the reader has all the rest.
    invariant are_read_from(records, lines, entries)
    invariant csv.table_of(reader.remaining(), ',') == lines[records.size + 1..]
    invariant if is_good { csv.is_table(reader.remaining(), ',', no_limit) }

    prove bytes_of(reader.row) == lines[records.size + 1]
    (row, made) = read_line(header, reader.row, entries) catch e { fail e.on_line(reader.line) }
    if records.has(row) {
      fail BadRow { reason: "row: {row} comes twice" }.on_line(reader.line)
    }

    records[row] = made
  }

  records
}

fn read_line(header: [Text], line: [Text], entries: [Entry]) -> (Int, Recipe) {
  claim if succeeds {
    is_read_from(result.0, result.1, bytes_of(header), bytes_of(line), entries)
  }

  claim if is_good_line(bytes_of(header), bytes_of(line), entries) { succeeds }

  sheet.check_length(header, line)
  if entries.is_empty() { fail BadRow { reason: "row: the catalog has no thumbnails" } }
  row = number(header, line, "row", 1, entries.size)
  if cell(header, line, "name") != entries[row - 1].name {
    fail BadRow { reason: "name: isn't the name of row {row} in the catalog" }
  }

  (row, recipe.read(header, line, recipe_columns))
}

spec fn is_good_line(header: [List<u8>], line: [List<u8>], entries: [Entry]) -> Bool {
  line.size == header.size
    and is_named_row(plain_number(header, line, "row"), cell_under(header, line, "name"), entries)
    and recipe.is_good(header, line, recipe_columns)
}

spec fn is_named_row(row: Int, name: [u8], entries: [Entry]) -> Bool {
  1 <= row <= entries.size and name == entries[row - 1].name.bytes
}

// Whether the records were read from the first lines below the header, in order.
spec fn are_read_from(
  records: Map<Int, Recipe>,
  lines: [List<List<u8>>],
  entries: [Entry],
) -> Bool {
  records.size < lines.size and every i, record in records.entry_list() {
    is_read_from(record.key, record.value, lines[0], lines[i + 1], entries)
  }
}

spec fn is_read_from(
  row: Int,
  made: Recipe,
  header: [List<u8>],
  line: [List<u8>],
  entries: [Entry],
) -> Bool {
  line.size == header.size
    and reads_as(header, line, "row", row)
    and is_named_row(row, cell_under(header, line, "name"), entries)
    and recipe.is_read_from(made, header, line, recipe_columns)
}
