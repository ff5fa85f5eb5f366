// Writes the three reports, `crops`, `stale` and `batch`, as CSV.

import csv
import ./done
import ./geometry { Dimensions, Rect }
import ./loss
import ./picture { Picture }
import ./regeneration { Comparison }
import ./thumbnail { Thumbnail }
import ./recipe

const crops_header: [Text; 6] = ["name", "crop", "flip", "turn", "size", "lost_percent"]

const stale_header: [Text; 6] = [
  "name", "size", "old_crop", "old_lost_percent", "new_crop", "new_lost_percent",
]

// Returns the header, and then a line for each item.
fn csv_text<T>(header: [Text], items: [T], row_of: pure fn(T) -> [Text; 6]) -> Text {
  claim result == csv_line(header) + items.flat_map(each => csv_line(row_of(each)))

  var out = csv.Writer.for_programs(',', line_ending: :lf)
  out.write_row(header)
  for at, item in items {
    // These spare the prover a long search.
    invariant not out.escapes_formulas() and out.separator_byte() == ',' and out.row_ending() == :lf
    invariant out.is_between_rows()
    invariant out.pending_text()
      == csv_line(header) + items[..at].flat_map(each => csv_line(row_of(each)))

    out.write_row(row_of(item))
  }

  out.take_text()
}

// Says how to make each thumbnail: cut out the crop, flip it, turn it, and scale it to the size.
pub fn crops(thumbnails: [Thumbnail]) -> Text {
  claim result == csv_line(crops_header) + thumbnails.flat_map(each => csv_line(crops_row(each)))

  csv_text(crops_header, thumbnails, crops_row)
}

fn crops_row(thumbnail: Thumbnail) -> [Text; 6] {
  claim result[0] == thumbnail.name and spells_rect(result[1], thumbnail.crop)
  claim spells_size(result[4], thumbnail.size)
  claim spells_loss(result[5], thumbnail.picture, thumbnail.crop)

  // Following the `flip` and `turn` columns makes the crop into a window on the upright picture.
  claim gives_window(
    thumbnail.picture,
    thumbnail.crop,
    result[2],
    result[3],
    picture.to_upright(thumbnail.picture.orientation)
      .apply(thumbnail.crop, thumbnail.picture.stored),
  )

  proof flip_and_turn_give_any_window(thumbnail)
  (cut, flip, turn, size) = thumbnail.recipe().cells()
  [thumbnail.name, cut, flip, turn, size, "{loss.of(thumbnail.picture, thumbnail.crop).percent()}"]
}

// Today's flip and turn depend only on the picture, so they'd be right wherever it was cut.
proof fn flip_and_turn_give_any_window(thumbnail: Thumbnail) {
  spec photo = thumbnail.picture
  spec cells = thumbnail.recipe().cells()
  claim every window: Rect {
    if photo.upright().holds(window) {
      gives_window(photo, photo.to_stored(window), cells.1, cells.2, window)
    }
  }
}

// Whether cutting `cut` out of the file, flipping it and turning it gives `window` of the upright
// picture, with every pixel in its place. It mustn't use the transforms that it checks.
spec fn gives_window(photo: Picture, cut: Rect, flip: Str, turn: Str, window: Rect) -> Bool {
  is_sideways = turn == "90" or turn == "270"
  (flip == "yes" or flip == "no")
    and (turn == "0" or turn == "180" or is_sideways)
    and window.dimensions()
      == (if is_sideways { cut.dimensions().swapped() } else { cut.dimensions() })
    and every column in 0..cut.width {
      every row in 0..cut.height {
        flipped_column = if flip == "yes" { cut.width - 1 - column } else { column }
        (x, y) = turned_pixel(cut.dimensions(), turn, flipped_column, row)
        photo.stored_pixel(window.x + x, window.y + y) == (cut.x + column, cut.y + row)
      }
    }
}

// Where the pixel at (x, y) goes when an image is turned clockwise.
spec fn turned_pixel(image: Dimensions, degrees: Str, x: Int, y: Int) -> (Int, Int) {
  match degrees {
    "90" => (image.height - 1 - y, x)
    "180" => (image.width - 1 - x, image.height - 1 - y)
    "270" => (y, image.width - 1 - x)
    else => (x, y)
  }
}

// Lists thumbnails to make again, in the order given, with the old crop beside the new one.
pub fn stale(ranked: [Comparison]) -> Text {
  claim result == csv_line(stale_header) + ranked.flat_map(each => csv_line(stale_row(each)))

  csv_text(stale_header, ranked, stale_row)
}

fn stale_row(comparison: Comparison) -> [Text; 6] {
  spec planned = comparison.thumbnail
  claim result[0] == planned.name and spells_size(result[1], planned.size)
  spec cut = comparison.made.crop
  claim if planned.picture.stored.holds(cut) {
    spells_rect(result[2], cut) and spells_loss(result[3], planned.picture, cut)
  } else {
    result[2] == "" and result[3] == "{loss.Percent.units(10_000)}"
  }

  claim spells_rect(result[4], planned.crop)
  claim spells_loss(result[5], planned.picture, planned.crop)

  thumbnail = comparison.thumbnail
  old_crop = comparison.made.crop
  [
    thumbnail.name,
    recipe.dimensions_text(thumbnail.size),
    if thumbnail.picture.was_replaced_since(old_crop) { "" } else { recipe.rect_text(old_crop) },
    "{comparison.old_loss.percent()}",
    recipe.rect_text(thumbnail.crop),
    "{loss.of(thumbnail.picture, thumbnail.crop).percent()}",
  ]
}

// Says how to make each of these thumbnails again, in the order given. Its lines come back as
// DONE, so it has that file's columns.
pub fn batch(chosen: [Comparison]) -> Text {
  claim result == csv_line(done.columns) + chosen.flat_map(each => csv_line(batch_row(each)))

  csv_text(done.columns, chosen, batch_row)
}

fn batch_row(comparison: Comparison) -> [Text; 6] {
  claim result[0] == "{comparison.row}"
  claim (result[2], result[3], result[4], result[5]) == comparison.thumbnail.recipe().cells()
  claim every i in 0..5 { result[i + 1] == crops_row(comparison.thumbnail)[i] }

  (cut, flip, turn, size) = comparison.thumbnail.recipe().cells()
  ["{comparison.row}", comparison.thumbnail.name, cut, flip, turn, size]
}

spec fn csv_line(cells: [Text]) -> [u8] { csv.format_row(cells, cells.size, ',') + ['\n'] }

spec fn spells_size(cell: Str, size: Dimensions) -> Bool { cell == "{size.width}x{size.height}" }

spec fn spells_rect(cell: Str, rect: Rect) -> Bool {
  cell == "{rect.width}x{rect.height}+{rect.x}+{rect.y}"
}

spec fn spells_loss(cell: Str, photo: Picture, cut: Rect) -> Bool {
  cell == "{loss.of(photo, cut).percent()}"
}
