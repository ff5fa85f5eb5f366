import random
import ./helpers {
  catalog_of, file_of, full_header, generated_picture, header_with_blocks, header_with_records,
  picture, plain_header, rect, refusal_by, size,
}
import ./picture as pictures { Orientation }
import ./transform

type Name = Text where not it.is_empty()

fn refusal(bytes: [u8]) -> Text { refusal_by(() => parse(bytes)) }
fn row_refusal(row: Str) -> Text { refusal(catalog_of(["good,1,1,1,0,0,1,1,1,1", row])) }

test "columns are found by name, and others are ignored" {
  text = """
    box_height,box_width,id,name,orientation,height,width,mark_y,mark_x,mark_height,mark_width
    90,160,7,"a, b.jpg",6,300,400,20,10,60,50
    """
  photo = picture(size(400, 300), 6, rect(10, 20, 50, 60))
  expect parse(text) == [Entry { name: "a, b.jpg", picture: photo, box: size(160, 90) }]
}

test "other columns are ignored even if they share a name, as in a join of two tables" {
  text = """
    id,name,width,height,orientation,mark_x,mark_y,mark_width,mark_height,id,box_width,box_height
    7,a.jpg,400,300,6,10,20,50,60,31,160,90
    """
  expect parse(text) == parse(catalog_of(["a.jpg,400,300,6,10,20,50,60,160,90"]))
}

expect parse(catalog_of([])).is_empty()

test "no row is lost to a byte-order mark, a line ending or a blank line" {
  plain = catalog_of(["a,1,1,1,0,0,1,1,1,1", "b,1,1,1,0,0,1,1,1,1"])
  text = each(
    "\u{feff}{plain}",
    plain.replace("\n", "\r\n"),
    plain.replace("\n", "\n\n"),
    "{plain.trim_end()}",
  )
  expect parse(text).map(entry => entry.name) == ["a", "b"]
}

test "a file that isn't a catalog is refused" {
  expect refusal("") == "there's no column name"
  expect refusal("name,width\n") == "there's no column height"
  expect refusal([0xff]) == "the catalog isn't UTF-8, on line 1"
}

test "a name in Latin-1 is refused, with its line" {
  text = concat([catalog_of(["a,1,1,1,0,0,1,1,1,1"]), "caf", [0xe9], ",1,1,1,0,0,1,1,1,1\n"])
  expect refusal(text) == "the catalog isn't UTF-8, on line 3"
}

test "a bad row is refused, with its line" {
  expect row_refusal("a,400,300,6,0,0,400,300,1,1")
    == "the marked area reaches outside the upright picture, on line 3"
  expect row_refusal(",1,1,1,0,0,1,1,1,1") == "name: can't be empty, on line 3"
  expect row_refusal("a,{each(0, 2147483648)},1,1,0,0,1,1,1,1")
    == "width: must be 1 to 2147483647, on line 3"
  expect row_refusal("a,1,1,9,0,0,1,1,1,1") == "orientation: must be 1 to 8, on line 3"
  expect row_refusal("a,1,1,1,-1,0,1,1,1,1") == "mark_x: must be 0 to 2147483646, on line 3"
  expect row_refusal("a,1,1,1,0,0,1,1,1.5,1") == "box_width: must be a whole number, on line 3"
  expect row_refusal("a,1,1") == "a row has a different number of cells than the header, on line 3"
}

test "a whole number may have spaces, a sign, leading zeros or a fraction of zeros" {
  width = each("400", " 400\t", "+400", "0400", "400.0", "400.00", "400.0000")
  expect parse(catalog_of(["a,{width},300,1,0,0,1,1,1,1"]))[0].picture.stored == size(400, 300)
}

// In much of the world, 1.000 is a thousand.
test "a number is never rounded or guessed at" {
  width = each("1.000", "400.5", "400.", "4e2", `"1,400"`, "4 00", " ", "18446744073709552016")
  expect row_refusal("a,{width},300,1,0,0,1,1,1,1") == "width: must be a whole number, on line 3"
}

test "a missing mark is refused" {
  expect row_refusal("a,1,1,1,,,,,1,1") == "mark_x: is empty, but must be a whole number, on line 3"
}

test "a bad row's line counts blank lines, and those inside a name" {
  (row, message) = each(
    ("b,1,1,1,1,0,1,1,1,1", "the marked area reaches outside the upright picture, on line 5"),
    ("b,1,1,0,0,0,1,1,1,1", "orientation: must be 1 to 8, on line 5"),
    ("b,1,1,1,0,0,1,1,1,1,1", "a row has a different number of cells than the header, on line 5"),
    (`"b,1,1,1,0,0,1,1,1,1`, "a quote isn't closed, on line 5"),
  )
  expect refusal(catalog_of(["\"two\nlines\",1,1,1,0,0,1,1,1,1", "", row])) == message
}

data Draw {
  name: Name,
  upright: Dimensions,
  orientation: Orientation,
  seed: Rect,
  box: Dimensions,
  block: Block?,
}

// There are few of these, so that they're often repeated.
table OtherColumn | heading: Str {
  id              | "id"
  unnamed         | ""
  lookalike       | "Width"
  quoted          | "a, \"b\"\nc"
}

// Each of an entry's cells, with its column's name.
fn Entry.named_cells(self) -> List<(Text, Text)> {
  [
    ("name", @name),
    ("width", "{@picture.stored.width}"),
    ("height", "{@picture.stored.height}"),
    ("orientation", "{@picture.orientation}"),
    ("mark_x", "{@picture.mark.x}"),
    ("mark_y", "{@picture.mark.y}"),
    ("mark_width", "{@picture.mark.width}"),
    ("mark_height", "{@picture.mark.height}"),
    ("box_width", "{@box.width}"),
    ("box_height", "{@box.height}"),
  ]
}

test "any entries read back exactly, whatever the columns' order and the other columns" (
  first: Draw,
  rest: List<Draw>,
  others: List<(OtherColumn, Text)>,
  has_blocks: Bool,
  order_seed: u32,
  line_ending: csv.LineEnding,
) {
  entries = ([first] + rest).map(draw => Entry {
    name: draw.name,
    picture: generated_picture(draw.upright, draw.orientation, draw.seed),
    box: draw.box,
    block: if has_blocks { draw.block } else { none },
  })

  var out = csv.Writer.for_programs(',', line_ending)
  for index, entry in entries {
    var cells = entry.named_cells(), rng = random.new(order_seed)
    if has_blocks {
      cells.push(("jpeg_block", entry.block.map(side => "{side}") else ""))
    }

    for (column, cell) in others { cells.push((column.heading, cell)) }
    rng.shuffle(edit cells)
    if index == 0 { out.write_row(cells.map(cell => cell.0)) }
    out.write_row(cells.map(cell => cell.1))
  }

  expect parse(out.take_text()) == entries
}

test "a column that's read has to be there just once" {
  (column, cell) = each(parse(catalog_of(["a,1,1,1,0,0,1,1,1,1"]))[0].named_cells())
  others = plain_header.split(',').filter(name => name != column)
  expect refusal(others.join(",")) == "there's no column {column}"
  expect refusal("{plain_header},{column}\na,1,1,1,0,0,1,1,1,1,{cell}")
    == "two columns are named {column}, on line 1"
}

fn with_record(cells: Str) -> Text {
  file_of(header_with_records, ["a,400,300,1,0,0,1,1,1,1,{cells}"])
}

fn record_in(cells: Str) -> Recipe? { parse(with_record(cells))[0].record?.value }

test "a row has a record only if its four cells are filled" {
  expect record_in("300x200+50+7,yes,0,150x100")
    == Recipe { crop: rect(50, 7, 300, 200), transform: transform.flip, size: size(150, 100) }
  expect record_in(",,,") is none
  expect parse(catalog_of(["a,400,300,1,0,0,1,1,1,1"]))[0].record is none
}

test "a record may have any number up to the limit, even outside the picture" {
  most = 2_147_483_647
  expect record_in("{most}x{most}+{most}+{most},no,270,{most}x{most}") == Recipe {
    crop: rect(most, most, most, most),
    transform: transform.turn_left,
    size: size(most, most),
  }
}

test "a turn is spelled like any other number, and the rest may have leading zeros" {
  turn = each("90", " 90\t", "+90", "090", "90.0")
  expect record_in("01x02+03+{"0".repeat(30)}4,no,{turn},05x06") == record_in("1x2+3+4,no,90,5x6")
}

test "a record that's partly filled is refused" {
  (cells, column) = each(
    (",no,0,1x1", "made_crop"),
    ("1x1+0+0,,0,1x1", "made_flip"),
    ("1x1+0+0,no,,1x1", "made_turn"),
    ("1x1+0+0,no,0,", "made_size"),
    (",,, ", "made_crop"),
  )
  expect refusal(with_record(cells))
    == "{column}: is empty, but the rest of the record isn't, on line 2"
}

test "a recorded crop has four numbers in plain digits, in range" {
  crop = each(
    "1x1",
    "1x1+0",
    "1x1+0+",
    "1x1+0+0+0",
    "x1+0+0",
    "1X1+0+0",
    "1x1x1+0+0",
    "0x1+0+0",
    "1x0+0+0",
    "+1x1+0+0",
    "1x1-0+0",
    "1x1+0++0",
    "1x1+-1+0",
    " 1x1+0+0",
    "1x1+0+0 ",
    "1.0x1+0+0",
    "2147483648x1+0+0",
    "1x1+2147483648+0",
    "1x1+0+2147483648",
    "1x1+0+18446744073709551616",
  )
  expect refusal(with_record("{crop},no,0,1x1"))
    == "made_crop: must be WIDTHxHEIGHT+X+Y, with sides from 1 and nothing above 2147483647, on line 2"
}

test "a recorded flip, turn or size in any other form is refused" {
  for flip in ["Yes", "true", "1", " no"] {
    expect refusal(with_record("1x1+0+0,{flip},0,1x1")) == "made_flip: must be yes or no, on line 2"
  }

  for turn in ["1", "45", "-90", "360", "90.5", "90.000", "left"] {
    expect refusal(with_record("1x1+0+0,no,{turn},1x1"))
      == "made_turn: must be 0, 90, 180 or 270, on line 2"
  }

  for sides in ["1", "1x", "0x1", "1x0", "1x+1", "1x1.0", "1 x1", "1x1+0+0", "1x2147483648"] {
    expect refusal(with_record("1x1+0+0,no,0,{sides}"))
      == "made_size: must be WIDTHxHEIGHT, with sides from 1 to 2147483647, on line 2"
  }
}

test "a header with any column of a record needs all four, once each" {
  column = each("made_crop", "made_flip", "made_turn", "made_size")
  expect refusal(header_with_records.replace(",{column}", "")) == "there's no column {column}"
  expect refusal("{header_with_records},{column}") == "two columns are named {column}, on line 1"
  expect refusal("{plain_header},{column}").starts_with("there's no column made_")
}

fn with_block(text: Str) -> Text { file_of(header_with_blocks, ["a,1,1,1,0,0,1,1,1,1,{text}"]) }

test "a row has a block only if its cell is filled, and that's spelled like any other number" {
  expect parse(with_block(each("16", " 16\t", "+16", "016", "16.0")))[0].block == 16
  expect parse(with_block(""))[0].block is none
}

test "a block is a whole number from 1 to 64" {
  for text in ["0", "65", "-8", "272"] {
    expect refusal(with_block(text)) == "jpeg_block: must be 1 to 64, on line 2"
  }

  for text in [" ", "8.5", "8.000", "16x8", "none"] {
    expect refusal(with_block(text)) == "jpeg_block: must be a whole number, on line 2"
  }
}

table Padding | text: Str {
  nothing     | ""
  space       | " "
  tab         | "\t"
  several     | " \t  \t"
}

test "any other case or padding of an optional column is refused, even beside the right name" (
  before: Padding,
  capital_bits: u16,
  after: Padding,
  is_first: Bool,
) {
  column = each("jpeg_block", "made_crop", "made_flip", "made_turn", "made_size")
  var name = "{before.text}"
  for at in 0..column.size {
    letter = column[at..at + 1]
    name.add(if ((capital_bits >> at) & 1) == 1 { letter.upper_ascii() } else { "{letter}" })
  }

  name.add(after.text)
  if name == column { return }

  full = full_header.split(',').map(each => "{each}")
  others = each(full[..10], full.filter(other => other != column), full).join(",")
  expect refusal(if is_first { "{name},{others}" } else { "{others},{name}" })
    == "the column \"{name}\" has to be spelled {column}, on line 1"
}

test "a name that differs in any other way is still ignored" {
  name = each(
    "Width",
    " name",
    "jpeg block",
    "jpegblock",
    "jpeg_blocks",
    "made_ crop",
    "made_by",
    "\"made_crop\n\"",
    "\u{a0}made_crop",
    "jpeg_bloc\u{212a}",  // This is the kelvin sign, whose lower case in Unicode is k.
  )
  row = "a,1,1,1,0,0,1,1,1,1"
  expect parse("{plain_header},{name}\n{row},x") == parse(catalog_of([row]))
}
