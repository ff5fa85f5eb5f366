// Writes the catalog out again, with new records in it.

import csv
import ./catalog { record_columns }
import ./recipe { Recipe }

// `bytes` is a catalog that `catalog.parse` accepted. It's read a second time, a row at a time,
// since an entry doesn't keep the text of its cells. `records` has the new ones, by `row`.
pub fn rewrite(bytes: [u8], records: Map<Int, Recipe>) -> Text {
  var reader = csv.reader(bytes.utf8() else panic("an accepted catalog is UTF-8"), ',')
  _ = next_row(edit reader)
  header = with_record_columns(reader.row)

  var out = csv.Writer.for_programs(',', line_ending: :lf), row = 0
  out.write_row(header)
  while next_row(edit reader) {
    row += 1
    out.write_row(with_record(header, reader.row, records.get(row)))
  }

  out.take_text()
}

fn next_row(edit reader: csv.Reader) -> Bool {
  reader.next() catch _ { panic("an accepted catalog is valid CSV") }
}

fn with_record_columns(header: [Text]) -> List<Text> {
  var names = copy header
  if not header.has(record_columns[0]) { names.extend(record_columns) }
  names
}

// Returns a row's cells under the new header, which may have four more columns than the row.
fn with_record(header: [Text], row: [Text], record: Recipe?) -> List<Text> {
  var cells = copy row
  cells.grow_to(header.size, "")
  if record is some(made) {
    texts = made.cells()
    for at, name in header {
      if record_columns.find(name) is some(part) { cells[at] = texts[part] }
    }
  }

  cells
}
