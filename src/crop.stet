// The new cropping. It picks a window on the upright picture, and maps that to stored pixels.

import ./geometry { Dimensions, Offset, Rect, Side }
import ./loss
import ./picture { Picture }
import ./scale

pub const max_block = 64

// The side of the squares that a JPEG is stored in. A crop that starts at a corner of one can be
// copied out without being compressed again.
pub type Block = u8 where 1 <= it <= max_block

// Returns the stored pixels to cut out for a thumbnail of this size.
pub fn choose(picture: Picture, size: Dimensions, block: Block? = none) -> Rect {
  // The crop is inside the picture, and isn't empty.
  claim picture.stored.holds(result) and result.width >= 1 and result.height >= 1

  // Once it's upright, it's as large as it can be, and has the thumbnail's shape.
  claim scale.spans_in_shape(
    if picture.orientation <= 4 { result.dimensions() } else { result.dimensions().swapped() },
    size,
    picture.upright(),
  )

  // Every marked pixel is shown, if any crop of that shape has room for them all.
  claim if scale.has_room_for(picture.mark.dimensions(), size, picture.upright()) {
    every x: Int, y: Int {
      if picture.mark.has_pixel(x, y) { picture.shows(result, x, y) }
    }
  }

  // Even if there's no room for them all, it keeps as many as it can.
  claim keeps_all_it_can(picture, result)

  // With no block, it shows the window's pixels, and no others.
  claim if block is none {
    every x: Int, y: Int {
      picture.shows(result, x, y) == window(picture, size).has_pixel(x, y)
    }
  }

  // A block never resizes it. It moves it left and up to a corner, unless that loses more pixels.
  spec unmoved = picture.to_stored(window(picture, size))
  claim result.dimensions() == unmoved.dimensions()
  claim if block is some(side) {
    at_corner = Rect { ..unmoved, x: unmoved.x / side * side, y: unmoved.y / side * side }
    is_harmless = loss.of(picture, at_corner).lost <= loss.of(picture, unmoved).lost
    result == if is_harmless { at_corner } else { unmoved }
  }

  centered = picture.to_stored(window(picture, size))
  side = block else return centered
  moved = Rect { ..centered, x: centered.x - centered.x % side, y: centered.y - centered.y % side }
  proof no_worse_keeps_all_it_can(picture, centered, moved)

  // Keeping the mark outranks starting on a block.
  if loss.of(picture, moved).lost > loss.of(picture, centered).lost { centered } else { moved }
}

// Whether the crop has as many of the mark's columns as it has room for, and as many rows.
spec fn keeps_all_it_can(picture: Picture, crop: Rect) -> Bool {
  mark = picture.to_stored(picture.mark)
  mark.intersection(crop) is some(kept)
    and kept.width == min(mark.width, crop.width)
    and kept.height == min(mark.height, crop.height)
}

// Neither side of what's kept can grow, so if its area doesn't shrink, neither side does.
proof fn no_worse_keeps_all_it_can(picture: Picture, best: Rect, other: Rect) {
  require keeps_all_it_can(picture, best), other.dimensions() == best.dimensions()

  claim if loss.of(picture, other).lost <= loss.of(picture, best).lost {
    keeps_all_it_can(picture, other)
  }

  spec mark = picture.to_stored(picture.mark)
  spec columns = min(mark.width, best.width)
  spec rows = min(mark.height, best.height)
  if mark.intersection(other) is some(kept) {
    mul_monotonic(kept.width, columns, kept.height)  // Fewer columns would be less area.
    mul_monotonic(kept.height, rows, columns)        // So would fewer rows.
  }
}

// Returns the part of the upright picture that a thumbnail of this size shows, if no block moves
// it.
pub fn window(picture: Picture, size: Dimensions) -> Rect {
  spec bounds = picture.upright()
  spec area = picture.mark
  claim bounds.holds(result) and scale.spans_in_shape(result.dimensions(), size, bounds)
  claim if scale.has_room_for(area.dimensions(), size, bounds) { result.contains(area) }

  // It's centered on the mark in both directions, as nearly as the picture allows.
  claim is_centered(result.x, result.width, 2 * area.x + area.width, bounds.width)
  claim is_centered(result.y, result.height, 2 * area.y + area.height, bounds.height)

  upright = picture.upright()
  mark = picture.mark
  fitted = scale.fit(size, upright)
  Rect {
    x: centered_start(mark.x, mark.width, fitted.width, upright.width),
    y: centered_start(mark.y, mark.height, fitted.height, upright.height),
    width: fitted.width,
    height: fitted.height,
  }
}

// Whether every other place for a window along one side of the picture is farther from `center`,
// or is as near and comes later. `center` is counted in half pixels.
spec fn is_centered(start: Int, length: Int, center: Int, side: Int) -> Bool {
  distance = (2 * start + length - center).abs()
  every other in 0..=side - length {
    other_distance = (2 * other + length - center).abs()
    distance < other_distance or (distance == other_distance and start <= other)
  }
}

// Returns where a window starts along one axis, to be as near the mark's center as the picture
// allows.
fn centered_start(mark_start: Offset, mark: Side, length: Side, picture: Side) -> Offset {
  require mark_start + mark <= picture, length <= picture

  claim result + length <= picture

  // The shorter of the two lies within the longer.
  claim if mark <= length {
    result <= mark_start and mark_start + mark <= result + length
  }

  claim if length <= mark {
    mark_start <= result and result + length <= mark_start + mark
  }

  (mark_start + (mark - length).floor_div(2)).clamp(0, picture - length)
}

// The spec's rule in its own words, with no arithmetic about room.
pub proof fn no_other_crop_is_needed_to_hold_the_mark(
  picture: Picture,
  size: Dimensions,
  block: Block?,
  other: Rect,
  x: Int,
  y: Int,
) {
  require picture.upright().holds(other)
  require other.width * size.height == other.height * size.width
  require other.contains(picture.mark)

  claim if picture.mark.has_pixel(x, y) { picture.shows(choose(picture, size, block), x, y) }

  prove scale.has_room_for(picture.mark.dimensions(), size, picture.upright())
}

// Even if the mark can't be kept whole, no crop of the same size or smaller keeps more of it.
pub proof fn no_other_crop_loses_less(
  picture: Picture,
  size: Dimensions,
  block: Block?,
  other: Rect,
) {
  spec chosen = choose(picture, size, block)
  claim if other.width <= chosen.width and other.height <= chosen.height {
    loss.of(picture, chosen).lost <= loss.of(picture, other).lost
  }

  // The chosen crop keeps as many of the mark's columns as it has room for, and as many rows.
  spec mark = picture.to_stored(picture.mark)
  spec columns = min(mark.width, chosen.width)
  spec rows = min(mark.height, chosen.height)
  if other.width <= chosen.width and other.height <= chosen.height {
    if mark.intersection(other) is some(kept) {
      mul_monotonic(kept.width, columns, kept.height)
      mul_monotonic(kept.height, rows, columns)
    }
  }
}
