// How a thumbnail is made, and the four cells that say so.

import ./geometry { Dimensions, Rect, Side, Offset, max_side }
import ./sheet { BadRow, bytes_of, cell, cell_under, plain_number, reads_as }
import ./transform { QuarterTurns, Transform }

// Cut `crop` out of the stored pixels, flip and turn it by `transform`, and scale it to `size`.
pub data Recipe { crop: Rect, transform: Transform, size: Dimensions }

// What a file calls its columns for the crop, the flip, the turn and the size.
pub type Columns = [Text; 4]

// The crop, the flip, the turn and the size, as `crops`, `batch` and a record all spell them.
// They're a tuple because each one would have to be copied out of an array.
pub fn Recipe.cells(self) -> (Text, Text, Text, Text) {
  flip = if @transform.is_flipped { "yes" } else { "no" }
  (rect_text(@crop), flip, "{90 * @transform.turns}", dimensions_text(@size))
}

pub fn dimensions_text(size: Dimensions) -> Text { "{size.width}x{size.height}" }

// This is the notation that ImageMagick and jpegtran take.
pub fn rect_text(rect: Rect) -> Text { "{dimensions_text(rect.dimensions())}+{rect.x}+{rect.y}" }

pub fn read(header: [Text], row: [Text], columns: Columns) -> Recipe {
  require row.size == header.size

  claim if succeeds {
    is_read_from(result, bytes_of(header), bytes_of(row), columns)
  }

  claim if is_good(bytes_of(header), bytes_of(row), columns) { succeeds }

  [crop_column, flip_column, turn_column, size_column] = columns
  crop = parse_crop(cell(header, row, crop_column)) else fail BadRow {
    reason: "{crop_column}: must be WIDTHxHEIGHT+X+Y, with sides from 1 and nothing above {max_side}",
  }

  flip = cell(header, row, flip_column)
  if flip is not "yes" | "no" { fail BadRow { reason: "{flip_column}: must be yes or no" } }

  turns = parse_turn(cell(header, row, turn_column))
    else fail BadRow { reason: "{turn_column}: must be 0, 90, 180 or 270" }

  size = parse_size(cell(header, row, size_column)) else fail BadRow {
    reason: "{size_column}: must be WIDTHxHEIGHT, with sides from 1 to {max_side}",
  }

  Recipe { crop, transform: Transform { is_flipped: flip == "yes", turns }, size }
}

fn parse_turn(text: Str) -> QuarterTurns? {
  degrees = try sheet.whole_number(text)
  if degrees is 0 | 90 | 180 | 270 { degrees / 90 } else { none }
}

fn parse_size(text: [u8]) -> Dimensions? {
  claim (result is not none) == is_size(text)
  claim if result is some(size) { (size.width, size.height) == numbers_around(text, 'x') }

  (width, height) = text.cut('x')
  Dimensions {
    width: try Side.of(try width.parse_digits(10)),
    height: try Side.of(try (try height).parse_digits(10)),
  }
}

fn parse_crop(text: [u8]) -> Rect? {
  claim (result is not none) == is_crop(text)
  claim if result is some(crop) { is_crop_in(crop, text) }

  (sides, corner) = text.cut('+')
  size = try parse_size(sides)
  (x, y) = (try corner).cut('+')
  Rect {
    x: try Offset.of(try x.parse_digits(10)),
    y: try Offset.of(try (try y).parse_digits(10)),
    width: size.width,
    height: size.height,
  }
}

// Any row that has a recipe's cells is accepted, and is read as that recipe and no other.
pub proof fn cells_read_back(made: Recipe, header: [List<u8>], row: [List<u8>], columns: Columns) {
  spec has_cells = cell_under(header, row, columns[0]) == made.cells().0.bytes
    and cell_under(header, row, columns[1]) == made.cells().1.bytes
    and cell_under(header, row, columns[2]) == made.cells().2.bytes
    and cell_under(header, row, columns[3]) == made.cells().3.bytes

  claim if has_cells { is_good(header, row, columns) }
  claim every other: Recipe {
    if has_cells and is_read_from(other, header, row, columns) { other == made }
  }

  crop_reads_back(made.crop)
}

proof fn crop_reads_back(crop: Rect) {
  spec text = rect_text(crop).bytes
  claim is_crop(text) and is_crop_in(crop, text)

  spec sides = decimal(crop.width) + ['x'] + decimal(crop.height)
  spec corner = decimal(crop.x) + ['+'] + decimal(crop.y)
  number_reads_back(crop.width, 0)
  number_reads_back(crop.height, 0)
  number_reads_back(crop.x, 0)
  number_reads_back(crop.y, 0)
  prove text == sides + ['+'] + corner
  cut_join(sides, '+', corner)
  cut_join(decimal(crop.width), 'x', decimal(crop.height))
  cut_join(decimal(crop.x), '+', decimal(crop.y))
}

// Whether the row has a recipe under those columns, with its turn in plain digits.
pub spec fn is_good(header: [List<u8>], row: [List<u8>], columns: Columns) -> Bool {
  flip = cell_under(header, row, columns[1])
  is_crop(cell_under(header, row, columns[0]))
    and (flip == "yes" or flip == "no")
    and plain_number(header, row, columns[2]) is 0 | 90 | 180 | 270
    and is_size(cell_under(header, row, columns[3]))
}

pub spec fn is_read_from(
  made: Recipe,
  header: [List<u8>],
  row: [List<u8>],
  columns: Columns,
) -> Bool {
  is_crop_in(made.crop, cell_under(header, row, columns[0]))
    and cell_under(header, row, columns[1])
      == (if made.transform.is_flipped { "yes" } else { "no" })
    and reads_as(header, row, columns[2], 90 * made.transform.turns)
    and (made.size.width, made.size.height)
      == numbers_around(cell_under(header, row, columns[3]), 'x')
}

spec fn is_crop_in(crop: Rect, text: [u8]) -> Bool {
  (sides, corner) = text.cut('+')
  (crop.width, crop.height) == numbers_around(sides, 'x')
    and (crop.x, crop.y) == numbers_around(corner else [], '+')
}

// These two mustn't use the limits that they check.
spec fn is_size(text: [u8]) -> Bool {
  (width, height) = numbers_around(text, 'x')
  1 <= width <= 2_147_483_647 and 1 <= height <= 2_147_483_647
}

spec fn is_crop(text: [u8]) -> Bool {
  (sides, corner) = text.cut('+')
  (x, y) = numbers_around(corner else [], '+')
  is_size(sides) and 0 <= x <= 2_147_483_647 and 0 <= y <= 2_147_483_647
}

// The numbers before and after the first `sign`, with -1 for one that isn't just digits.
spec fn numbers_around(text: [u8], sign: u8) -> (Int, Int) {
  (before, after) = text.cut(sign)
  (before.parse_digits(10) else -1, (after else []).parse_digits(10) else -1)
}
