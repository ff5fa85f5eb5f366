// What a catalog's header may be.

import ./recipe
import ./sheet { Invalid, bytes_of }

const required_columns: [Text; 10] = [
  "name", "width", "height", "orientation", "mark_x", "mark_y", "mark_width", "mark_height",
  "box_width", "box_height",
]

pub const record_columns: recipe.Columns = ["made_crop", "made_flip", "made_turn", "made_size"]
const optional_columns: List<Text> = ["jpeg_block"] + record_columns

// It remembers which optional columns it has, so that each row needn't search for missing ones.
pub type Header {
  pub readonly names: List<Text>,
  pub readonly has_blocks: Bool,
  pub readonly has_records: Bool,
}
  claim @has_blocks == bytes_of(@names).has("jpeg_block".bytes)
  claim @has_records != has_no_record_column(bytes_of(@names))

// These are all of the rules, in the order in which a mistake is reported. Any other column is
// ignored.
pub fn read(names: [Text], line: Int) -> Header {
  claim succeeds == is_good(bytes_of(names))
  claim if succeeds { result.names == names }

  sheet.check_columns(names, required_columns, line)
  check_spelling(names, line)

  // It has all of a record's columns or none.
  has_records = record_columns.any(column => names.has(column))
  if has_records { sheet.check_columns(names, record_columns, line) }

  has_blocks = names.has("jpeg_block")
  if has_blocks { sheet.check_columns(names, ["jpeg_block"], line) }

  Header { names, has_blocks, has_records }
}

// An optional column that's nearly named right would otherwise be ignored without a word.
fn check_spelling(header: [Text], line: Int) {
  claim succeeds == has_no_misspelling(bytes_of(header))

  for name in header {
    if corrected(name) is some(column) {
      fail Invalid { message: "the column \"{name}\" has to be spelled {column}, on line {line}" }
    }
  }
}

// Returns the optional column that `name` is a misspelling of, if there is one.
fn corrected(name: [u8]) -> Text? {
  claim (result is not none) == is_nearly_optional(name)

  trimmed = name.trim_chars(sheet.padding)
  optional_columns.first_where(column => name != column and trimmed.equals_no_case_ascii(column))
}

pub spec fn is_good(header: [List<u8>]) -> Bool {
  sheet.has_each_once(header, required_columns)
    and (has_no_record_column(header) or sheet.has_each_once(header, record_columns))
    and has_block_once_at_most(header)
    and has_no_misspelling(header)
}

spec fn has_no_record_column(header: [List<u8>]) -> Bool {
  every column in record_columns { not header.has(column.bytes) }
}

spec fn has_block_once_at_most(header: [List<u8>]) -> Bool {
  header.count(name => name == "jpeg_block".bytes) <= 1
}

spec fn has_no_misspelling(header: [List<u8>]) -> Bool {
  every name in header { not is_nearly_optional(name) }
}

// Whether the name differs from an optional column's, but only in its case or the spaces and tabs
// around it. This mustn't use the names that it checks.
spec fn is_nearly_optional(name: [u8]) -> Bool {
  any column in ["jpeg_block", "made_crop", "made_flip", "made_turn", "made_size"] {
    name != column.bytes and name.trim_chars(ascii_set(" \t")).equals_no_case_ascii(column.bytes)
  }
}
