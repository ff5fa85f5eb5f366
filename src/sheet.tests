// Both files are read by these rules, so these tests try each one's own `parse`.
import ./catalog
import ./done
import ./helpers { batch_header, catalog_of, done_of, plain_header, refusal_by }

type File = catalog | done

fn File.header(self) -> Text {
  match self {
    :catalog => plain_header
    :done => batch_header
  }
}

fn File.good_row(self, row: Int) -> Text {
  match self {
    :catalog => "a,1,1,1,0,0,1,1,1,1"
    :done => "{row},a,1x1+0+0,no,0,1x1"
  }
}

// DONE is read against a catalog with a row for each of its lines.
fn File.refusal(self, bytes: [u8]) -> Text {
  rows = List.filled(bytes.split('\n').count(), File.catalog.good_row(1))
  match self {
    :catalog => refusal_by(() => catalog.parse(bytes))
    :done => refusal_by(() => done.parse(bytes, catalog.parse(catalog_of(rows))))
  }
}

table GoodCell | text: Str {
  plain        | "x"
  accented     | "café"
  with_comma   | `"c, d"`
  with_quotes  | `"say ""hi"""`
  two_lines    | "\"two\nlines\""
  three_lines  | "\"a\r\n\r\nb\""
}

table BadCell      | text: Str {
  open_quote       | `"a`
  bare_quote       | `a"b`
  text_after_quote | `"a"b`
  text_after_lines | "\"a\nb\"c"
  lone_cr          | "a\rb"
}

// How a row is laid out. `note` is its first cell, in a column that's ignored.
data Layout { follows_blank_line: Bool, note: GoodCell, ending: csv.LineEnding }

// Returns the text before a row's last cell, the text after it, and the line that the row starts
// on. The row is laid out as `own`, and is the header if there's nothing `above`.
fn File.around_cell(self, above: [Layout], own: Layout, below: [Layout]) -> (Text, Text, Int) {
  var text = "", before = "", line = 0
  for row, layout in above + [own] + below {
    if layout.follows_blank_line { text.add(layout.ending.text()) }
    if row == above.size { line = 1 + text.count("\n") }
    text.add("{layout.note.text},{if row == 0 { @header() } else { @good_row(row) }},")
    if row == above.size { before = replace(edit text, "") }
    text.add(layout.ending.text())
  }

  (before, text, line)
}

fn first_line_named(message: Str) -> Int? {
  rest = try message.cut_text("line ").1
  rest[..rest.bytes.skip(0, ascii_set("0123456789"))].to_int()
}

test "bad CSV is blamed on the line where its row starts, whatever is around it" (
  file: File,
  above: List<Layout>,
  own: Layout,
  below: List<Layout>,
  bad: BadCell,
) {
  (before, after, line) = file.around_cell(above, own, below)
  expect file.refusal("{before}x{after}") == "accepted"
  expect first_line_named(file.refusal("{before}{bad.text}{after}")) == line
}

test "text that isn't UTF-8 is blamed on the line of its first bad byte" (
  file: File,
  above: List<Layout>,
  own: Layout,
  below: List<Layout>,
) {
  bad: List<u8> = each([0xe9], [0xff], [0x80], [0xe2, 0x82], [0xc0, 0xaf], [0xed, 0xa0, 0x80])
  (before, after, _) = file.around_cell(above, own, below)
  message = file.refusal(concat([before, bad, after, each("", "\n"), bad]))
  expect message.contains("isn't UTF-8") and first_line_named(message) == 1 + before.count("\n")
}

test "a damaged file is read or refused, and never crashes" (position: u16, new_byte: u8?) {
  (file, good) = each(
    (File.catalog, catalog_of([`"a",400,300,6,10,20,50,60,160,90`])),
    (File.done, done_of([`2,"a",1x2+3+4,yes,180,5x6`, "1,a,1x1+0+0,no,0,1x1"])),
  )
  expect file.refusal(good) == "accepted"

  var input = good.into_bytes()
  index = Int(position) % input.size
  if new_byte is some(byte) { input[index] = byte } else { input.truncate(index) }
  _ = file.refusal(input)
}
