import random
import ./helpers { catalog_of, generated_picture, picture, rect, size }
import ./picture as pictures { Orientation }

type Name = Text where not it.is_empty()

fn refusal(bytes: [u8]) -> Text {
  _ = parse(bytes) catch e { return e.message }
  "accepted"
}

fn row_refusal(row: Str) -> Text { refusal(catalog_of(["good,1,1,1,0,0,1,1,1,1", row])) }

test "columns are found by name, and others are ignored" {
  text = """
    box_height,box_width,id,name,orientation,height,width,mark_y,mark_x,mark_height,mark_width
    90,160,7,"a, b.jpg",6,300,400,20,10,60,50
    """
  photo = picture(size(400, 300), 6, rect(10, 20, 50, 60))
  expect parse(text) == [Entry { name: "a, b.jpg", picture: photo, box: size(160, 90) }]
}

test "other columns are ignored even if they share a name, as in a join of two tables" {
  text = """
    id,name,width,height,orientation,mark_x,mark_y,mark_width,mark_height,id,box_width,box_height
    7,a.jpg,400,300,6,10,20,50,60,31,160,90
    """
  expect parse(text) == parse(catalog_of(["a.jpg,400,300,6,10,20,50,60,160,90"]))
}

expect parse(catalog_of([])).is_empty()

test "no row is lost to a byte-order mark, a line ending or a blank line" {
  plain = catalog_of(["a,1,1,1,0,0,1,1,1,1", "b,1,1,1,0,0,1,1,1,1"])
  text = each(
    "\u{feff}{plain}",
    plain.replace("\n", "\r\n"),
    plain.replace("\n", "\n\n"),
    "{plain.trim_end()}",
  )
  expect parse(text).map(entry => entry.name) == ["a", "b"]
}

test "a file that isn't a catalog is refused" {
  expect refusal("") == "there's no column name"
  expect refusal("name,width\n") == "there's no column height"
  expect refusal([0xff]) == "the catalog isn't UTF-8"
}

test "a bad row is refused, with its line" {
  expect row_refusal("a,400,300,6,0,0,400,300,1,1")
    == "the marked area reaches outside the upright picture, on line 3"
  expect row_refusal(",1,1,1,0,0,1,1,1,1") == "name: can't be empty, on line 3"
  expect row_refusal("a,{each(0, 2147483648)},1,1,0,0,1,1,1,1")
    == "width: must be 1 to 2147483647, on line 3"
  expect row_refusal("a,1,1,9,0,0,1,1,1,1") == "orientation: must be 1 to 8, on line 3"
  expect row_refusal("a,1,1,1,-1,0,1,1,1,1") == "mark_x: must be 0 to 2147483646, on line 3"
  expect row_refusal("a,1,1,1,0,0,1,1,1.5,1") == "box_width: must be a whole number, on line 3"
  expect row_refusal("a,1,1") == "a row has a different number of cells than the header, on line 3"
}

test "a damaged catalog is read or refused, and never crashes" (position: u16, new_byte: u8?) {
  var input = catalog_of([`"a",400,300,6,10,20,50,60,160,90`]).into_bytes()
  index = Int(position) % input.size
  if new_byte is some(byte) { input[index] = byte } else { input.truncate(index) }
  _ = refusal(input)
}

test "a whole number may have spaces, a sign, leading zeros or a fraction of zeros" {
  width = each("400", " 400\t", "+400", "0400", "400.0", "400.00", "400.0000")
  expect parse(catalog_of(["a,{width},300,1,0,0,1,1,1,1"]))[0].picture.stored == size(400, 300)
}

// In much of the world, 1.000 is a thousand.
test "a number is never rounded or guessed at" {
  width = each("1.000", "400.5", "400.", "4e2", `"1,400"`, "4 00", " ", "18446744073709552016")
  expect row_refusal("a,{width},300,1,0,0,1,1,1,1") == "width: must be a whole number, on line 3"
}

test "a missing mark is refused" {
  expect row_refusal("a,1,1,1,,,,,1,1") == "mark_x: is empty, but must be a whole number, on line 3"
}

test "a bad row's line counts blank lines, and those inside a name" {
  (row, message) = each(
    ("b,1,1,1,1,0,1,1,1,1", "the marked area reaches outside the upright picture, on line 5"),
    ("b,1,1,0,0,0,1,1,1,1", "orientation: must be 1 to 8, on line 5"),
    ("b,1,1,1,0,0,1,1,1,1,1", "a row has a different number of cells than the header, on line 5"),
    (`"b,1,1,1,0,0,1,1,1,1`, "a quote isn't closed, on line 5"),
  )
  expect refusal(catalog_of(["\"two\nlines\",1,1,1,0,0,1,1,1,1", "", row])) == message
}

data Draw { name: Name, upright: Dimensions, orientation: Orientation, seed: Rect, box: Dimensions }

// There are few of these, so that they're often repeated.
table OtherColumn | heading: Str {
  id              | "id"
  unnamed         | ""
  lookalike       | "Width"
  quoted          | "a, \"b\"\nc"
}

// Each of an entry's cells, with its column's name.
fn Entry.named_cells(self) -> List<(Text, Text)> {
  [
    ("name", @name),
    ("width", "{@picture.stored.width}"),
    ("height", "{@picture.stored.height}"),
    ("orientation", "{@picture.orientation}"),
    ("mark_x", "{@picture.mark.x}"),
    ("mark_y", "{@picture.mark.y}"),
    ("mark_width", "{@picture.mark.width}"),
    ("mark_height", "{@picture.mark.height}"),
    ("box_width", "{@box.width}"),
    ("box_height", "{@box.height}"),
  ]
}

test "any entries read back exactly, whatever the columns' order and the other columns" (
  first: Draw,
  rest: List<Draw>,
  others: List<(OtherColumn, Text)>,
  order_seed: u32,
  line_ending: csv.LineEnding,
) {
  entries = ([first] + rest).map(draw => Entry {
    name: draw.name,
    picture: generated_picture(draw.upright, draw.orientation, draw.seed),
    box: draw.box,
  })

  var out = csv.Writer.for_programs(',', line_ending)
  for index, entry in entries {
    var cells = entry.named_cells(), rng = random.new(order_seed)
    for (column, cell) in others { cells.push((column.heading, cell)) }
    rng.shuffle(edit cells)
    if index == 0 { out.write_row(cells.map(cell => cell.0)) }
    out.write_row(cells.map(cell => cell.1))
  }

  expect parse(out.take_text()) == entries
}

test "a column that's read has to be there just once" {
  (column, cell) = each(parse(catalog_of(["a,1,1,1,0,0,1,1,1,1"]))[0].named_cells())
  header = catalog_of([]).trim_end().split(',').map(name => "{name}")
  expect refusal(header.filter(name => name != column).join(",")) == "there's no column {column}"
  expect refusal("{header.join(",")},{column}\na,1,1,1,0,0,1,1,1,1,{cell}")
    == "two columns have the same name, on line 1"
}
