// How much of the marked area a crop leaves out.

import ./geometry { Rect, max_side }
import ./picture { Picture }

type Pixels = Int where 0 <= it <= max_side * max_side
pub type Percent = Decimal(2)

// `lost` of the `marked` pixels are outside the crop.
pub data Loss { lost: Pixels, marked: Pixels } where 1 <= marked and lost <= marked

// `crop` is in stored pixels.
pub fn of(picture: Picture, crop: Rect) -> Loss {
  claim result.marked == picture.mark.width * picture.mark.height

  mark = picture.to_stored(picture.mark)
  kept = if mark.intersection(crop) is some(visible) { visible.area() } else { 0 }
  Loss { lost: mark.area() - kept, marked: mark.area() }
}

// What an existing thumbnail lost. One that was cut from another picture shows none of this mark.
pub fn of_old_crop(picture: Picture, crop: Rect) -> Loss {
  spec marked = picture.mark.width * picture.mark.height
  claim if picture.stored.holds(crop) {
    result == of(picture, crop)
  } else {
    result.lost == marked and result.marked == marked
  }

  if picture.was_replaced_since(crop) {
    return Loss { lost: picture.mark.area(), marked: picture.mark.area() }
  }

  of(picture, crop)
}

// Compares the shares exactly, however close they are.
pub fn Loss.is_worse_than(self, other: Loss) -> Bool {
  i128(@lost) * other.marked > i128(other.lost) * @marked
}

// Rounds to the nearest hundredth, except that a partial loss never reads as none or as all.
pub fn Loss.percent(self) -> Percent {
  claim 0 <= result <= 100
  claim (result == 0) == (@lost == 0)
  claim (result == 100) == (@lost == @marked)

  // It's at most half a hundredth too high, and less than that too low, so a half is rounded up.
  spec excess = result.units * @marked - 10_000 * @lost
  claim 2 * excess <= @marked or result == 0.01
  claim -@marked < 2 * excess or result == 99.99

  if @lost == 0 { return 0 }
  if @lost == @marked { return 100 }
  hundredths = Int((i128(@lost) * 20_000 + @marked) / (i128(@marked) * 2))
  Percent.units(hundredths.clamp(1, 9_999))
}

// The loss is counted in stored pixels, but it's what a viewer misses of the upright picture.
pub proof fn is_what_a_viewer_misses(picture: Picture, window: Rect) {
  require picture.upright().holds(window)

  spec mark = picture.mark
  spec seen = if mark.intersection(window) is some(both) { both.width * both.height } else { 0 }
  claim of(picture, picture.to_stored(window)).lost == mark.width * mark.height - seen
}

// Every crop inside the picture shows some window, so the old module's losses are as true.
pub proof fn every_crop_shows_a_window(photo: Picture, crop: Rect) {
  require photo.stored.holds(crop)

  spec window = picture.to_upright(photo.orientation).apply(crop, photo.stored)
  claim photo.upright().holds(window) and photo.to_stored(window) == crop
}
