// Writes the commands' results as CSV.

import csv
import ./geometry { Dimensions, Rect }
import ./loss
import ./picture
import ./regeneration { Comparison }
import ./thumbnail { Thumbnail }

// Says how to make each thumbnail: cut out the crop, flip it, turn it, and scale it to the size.
pub fn crops(thumbnails: [Thumbnail]) -> Text {
  var out = csv.Writer.for_programs(',', line_ending: :lf)
  out.write_row(["name", "crop", "flip", "turn", "size", "lost_percent"])
  for thumbnail in thumbnails {
    to_upright = picture.to_upright(thumbnail.picture.orientation)
    out.write_row([
      thumbnail.name,
      rect_text(thumbnail.crop),
      if to_upright.is_flipped { "yes" } else { "no" },
      "{90 * to_upright.turns}",
      dimensions_text(thumbnail.size),
      "{loss.of(thumbnail.picture, thumbnail.crop).percent()}",
    ])
  }

  out.take_text()
}

// Lists thumbnails to make again, in the order given, with the stored crop beside the new one.
pub fn stale(ranked: [Comparison]) -> Text {
  var out = csv.Writer.for_programs(',', line_ending: :lf)
  out.write_row(["name", "size", "old_crop", "old_lost_percent", "new_crop", "new_lost_percent"])
  for comparison in ranked {
    thumbnail = comparison.thumbnail
    out.write_row([
      thumbnail.name,
      dimensions_text(thumbnail.size),
      rect_text(comparison.old_crop),
      "{comparison.old_loss.percent()}",
      rect_text(thumbnail.crop),
      "{loss.of(thumbnail.picture, thumbnail.crop).percent()}",
    ])
  }

  out.take_text()
}

fn dimensions_text(size: Dimensions) -> Text { "{size.width}x{size.height}" }

// This is the notation that ImageMagick and jpegtran take.
fn rect_text(rect: Rect) -> Text { "{dimensions_text(rect.dimensions())}+{rect.x}+{rect.y}" }
