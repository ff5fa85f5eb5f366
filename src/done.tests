import ./helpers { batch_header, catalog_of, done_of, rect, refusal_by, size }
import ./transform

fn three_entries() -> List<Entry> {
  catalog.parse(catalog_of(["a,9,9,1,0,0,1,1,1,1", "b,9,9,1,0,0,1,1,1,1", "b,9,9,1,0,0,1,1,2,2"]))
}

fn refusal(bytes: [u8]) -> Text { refusal_by(() => parse(bytes, three_entries())) }
fn line_refusal(line: Str) -> Text { refusal(done_of(["1,a,1x1+0+0,no,0,1x1", line])) }

expect parse(done_of([]), three_entries()).is_empty()
expect parse(done_of([]), []).is_empty()

test "lines come in any order, and needn't fit the picture as it is now" {
  expect parse(done_of(["3,b,1x2+3+4,yes,0,5x6", "1,a,70x80+0+0,no,90,7x8"]), three_entries())
    == Map.of_pairs([
      (1, Recipe { crop: rect(0, 0, 70, 80), transform: transform.turn_right, size: size(7, 8) }),
      (3, Recipe { crop: rect(3, 4, 1, 2), transform: transform.flip, size: size(5, 6) }),
    ])
}

test "it's read by the catalog's rules" {
  text = "\u{feff}id,size,turn,flip,made_crop,crop,name,row,id\r\n\r\n7,5x6,90.0,no,x,1x2+3+4,\"b\", +2.0,8"
  expect parse(text, three_entries()) == parse(done_of(["2,b,1x2+3+4,no,90,5x6"]), three_entries())
}

test "each of the six columns has to be there just once" {
  column = each("row", "name", "crop", "flip", "turn", "size")
  expect refusal(batch_header.replace(column, "other")) == "there's no column {column}"
  expect refusal("{batch_header},{column}") == "two columns are named {column}, on line 1"
  expect refusal("") == "there's no column row"
}

test "a row has to exist, come once, and have that name" {
  expect line_refusal("{each(0, 4, -1)},b,1x1+0+0,no,0,1x1") == "row: must be 1 to 3, on line 3"
  expect line_refusal("two,b,1x1+0+0,no,0,1x1") == "row: must be a whole number, on line 3"
  expect line_refusal("1.0,a,1x1+0+0,no,0,1x1") == "row: 1 comes twice, on line 3"
  for name in ["a", "B", "b ", ""] {
    expect line_refusal("2,{name},1x1+0+0,no,0,1x1")
      == "name: isn't the name of row 2 in the catalog, on line 3"
  }

  expect parse(done_of(["1,a,1x1+0+0,no,0,1x1"]), []) fails Invalid {
    message: "row: the catalog has no thumbnails, on line 2",
  }
}

test "a line has to hold a whole record" {
  (cells, column) = each(
    (",,,", "crop"),
    ("0x1+0+0,no,0,1x1", "crop"),
    ("1x1+0+0,,0,1x1", "flip"),
    ("1x1+0+0,no,45,1x1", "turn"),
    ("1x1+0+0,no,0,1x2147483648", "size"),
  )
  message = line_refusal("2,b,{cells}")
  expect message.starts_with("{column}: must be ") and message.ends_with(", on line 3")
}

test "the first bad line is the one that's named, whatever is wrong with it and the next" {
  mistakes = [
    "4,b,1x1+0+0,no,0,1x1",
    "1,a,1x1+0+0,no,0,1x1",
    "2,c,1x1+0+0,no,0,1x1",
    "2,b,1x1,no,0,1x1",
    "2,b",
    `2,b"c,1x1+0+0,no,0,1x1`,
  ]
  message = refusal(done_of(["1,a,1x1+0+0,no,0,1x1", "", each(mistakes), each(mistakes)]))
  expect message.contains(", on line 4")
}

expect refusal(concat([done_of(["1,a,1x1+0+0,no,0,1x1"]), "2,", [0xc3], "\n"]))
  == "it isn't UTF-8, on line 3"
