// Writes the catalog out again, with new records in it.

import csv
import system { no_limit }
import ./catalog
import ./catalog_header { record_columns }
import ./recipe { Recipe }
import ./sheet { bytes_of }

// `bytes` is a catalog that `catalog.parse` accepted. It's read a second time, a row at a time,
// since an entry doesn't keep the text of its cells. `records` has the new ones, by `row`.
pub fn rewrite(bytes: [u8], records: Map<Int, Recipe>) -> Text {
  spec rows = csv.table_of(csv.without_bom(bytes, true), ',')
  proved require catalog.has_good_shape(rows)

  // Read back as CSV, it has the same rows. The four columns are added only if they were missing,
  // and no cell differs but the records of the rows that were given.
  spec printed = csv.table_of(result.bytes, ',')
  claim csv.is_table(result.bytes, ',', no_limit) and printed.size == rows.size
  claim printed[0] == new_header(rows[0])
  claim every i in 1..rows.size {
    is_rewritten(printed[i], rows[i], new_header(rows[0]), records.get(i))
  }

  var reader = csv.reader(bytes.utf8() else panic("an accepted catalog is UTF-8"), ',')
  _ = next_accepted_row(edit reader)
  header = with_record_columns(reader.row)
  prove bytes_of(reader.row) == rows[0]

  var out = csv.Writer.for_programs(',', line_ending: :lf), row = 0
  spec var written: List<List<Text>> = [header]
  spec empty = out
  out.write_row(header)
  proof csv.written_table_grows(out.pending_text(), [], written, 0, empty)
  while next_accepted_row(edit reader) {
    invariant sheet.is_reading(reader)
    invariant not out.escapes_formulas() and out.separator_byte() == ','

    // The rows so far are written, and the reader has all the rest.
    invariant 0 <= row < rows.size and written.size == row + 1 and written[0] == header
    invariant csv.is_written_table(out.pending_text(), written, ',', false)
    invariant every i in 1..=row {
      is_rewritten(bytes_of(written[i]), rows[i], bytes_of(header), records.get(i))
    }

    invariant csv.table_of(reader.remaining(), ',') == rows[row + 1..]

    row += 1
    prove bytes_of(reader.row) == rows[row]
    cells = with_record(header, reader.row, records.get(row))
    spec before = out
    out.write_row(cells)
    spec written = written + [cells]
    proof csv.written_table_grows(out.pending_text(), before.pending_text(), written, row, before)
  }

  proof csv.written_table_reads_back(out.pending_text(), written, ',', false)
  out.take_text()
}

// Unlike `sheet.next_row`, this can't refuse a row, since `catalog.parse` has read them all.
fn next_accepted_row(edit reader: csv.Reader) -> Bool {
  reader.next() catch _ { panic("an accepted catalog is valid CSV") }
}

fn with_record_columns(header: [Text]) -> List<Text> {
  claim bytes_of(result) == new_header(bytes_of(header))

  var names = copy header
  if not header.has(record_columns[0]) { names.extend(record_columns) }
  names
}

// Returns a row's cells under the new header, which may have four more columns than the row.
fn with_record(header: [Text], row: [Text], record: Recipe?) -> List<Text> {
  require row.size <= header.size

  claim is_rewritten(bytes_of(result), bytes_of(row), bytes_of(header), record)

  var cells = copy row
  cells.grow_to(header.size, "")
  if record is some(made) {
    (cut, flip, turn, size) = made.cells()
    texts = [cut, flip, turn, size]
    for at, name in header {
      if record_columns.find(name) is some(part) { cells[at] = texts[part] }
    }
  }

  cells
}

// These two mustn't use the names that they check.
spec fn new_header(header: [List<u8>]) -> [List<u8>] {
  if header.has("made_crop".bytes) { return header }
  header + ["made_crop".bytes, "made_flip".bytes, "made_turn".bytes, "made_size".bytes]
}

spec fn new_cell(column: [u8], before: [u8], record: Recipe?) -> [u8] {
  made = record else return before
  if column == "made_crop" { return made.cells().0.bytes }
  if column == "made_flip" { return made.cells().1.bytes }
  if column == "made_turn" { return made.cells().2.bytes }
  if column == "made_size" { return made.cells().3.bytes }
  before
}

spec fn is_rewritten(
  after: [List<u8>],
  before: [List<u8>],
  header: [List<u8>],
  record: Recipe?,
) -> Bool {
  after.size == header.size and before.size <= header.size and every at, column in header {
    after[at] == new_cell(column, before.get(at) else [], record)
  }
}
