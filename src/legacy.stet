// The website's older Go module, which is in thumbs/. legacy.go answers the port.

import ./geometry { Dimensions, Rect }

// A picture as the old module takes it. The orientation is an EXIF number.
pub data Source { stored: Dimensions, orientation: Int, mark: Rect }

pub port Legacy {
  // The size of the thumbnail that fills `box`, which is smaller if the picture is too small.
  output_size(source: Source, box: Dimensions) readonly -> Dimensions

  // The stored pixels that the website cut out for a thumbnail of this size.
  crop(source: Source, size: Dimensions) readonly -> Rect
}
