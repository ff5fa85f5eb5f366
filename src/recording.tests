import random
import ./helpers { catalog_of, file_of, header_with_records, plain_header }

expect rewrite(catalog_of([]), Map()) == file_of(header_with_records, [])

test "quoting and line ends are as in the reports" {
  expect rewrite(
    "\u{feff}{plain_header}\r\n\r\n\"a\",1,1,1,0,0,1,1,1,1\r\n\"b\r\nc\", 1,1,1,0,0,1,1,1,1",
    Map(),
  )
    == file_of(header_with_records, [
      "a,1,1,1,0,0,1,1,1,1,,,,",
      "\"b\r\nc\", 1,1,1,0,0,1,1,1,1,,,,",
    ])
}

type Name = Text where not it.is_empty()

data Draw { name: Name, note: Text, before: Recipe?, after: Recipe? }

// A row's cells, each with its column's name. The numbers are spelled in ways that must survive.
fn Draw.named_cells(self, has_records: Bool) -> List<(Text, Text)> {
  var cells: List<(Text, Text)> = [("name", @name), ("note", @note), ("note", ""), ("", @note)]
  for column in [
    "width", "height", "orientation", "mark_width", "mark_height", "box_width", "box_height",
  ] {
    cells.push((column, " +01.0"))
  }

  for column in ["mark_x", "mark_y"] { cells.push((column, "-0")) }
  if has_records {
    (cut, flip, turn, size) = @before?.cells() else ("", "", "", "")
    cells.extend([
      ("made_crop", cut),
      ("made_flip", flip),
      ("made_turn", turn),
      ("made_size", size),
    ])
  }

  cells
}

test "any records read back as they were given, and no other cell changes" (
  first: Draw,
  rest: List<Draw>,
  has_records: Bool,
  order_seed: u32,
  line_ending: csv.LineEnding,
) {
  draws = [first] + rest
  var out = csv.Writer.for_programs(',', line_ending), records = Map<Int, Recipe>()
  for index, draw in draws {
    var cells = draw.named_cells(has_records), rng = random.new(order_seed)
    rng.shuffle(edit cells)
    if index == 0 { out.write_row(cells.map(cell => cell.0)) }
    out.write_row(cells.map(cell => cell.1))
    if draw.after is some(made) { records[index + 1] = made }
  }

  before = out.take_text()
  after = rewrite(before, records)
  expect catalog.parse(after).map(entry => entry.record?.value)
    == draws.map(draw => draw.after else if has_records { draw.before } else { none })

  (old_rows, new_rows) = (csv.rows(before, ','), csv.rows(after, ','))
  for row, cells in old_rows {
    for at, cell in cells {
      may_change = records.has(row) and old_rows[0][at].starts_with("made_")
      expect may_change or new_rows[row][at] == cell
    }
  }
}
