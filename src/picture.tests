import ./helpers { picture, rect, size }

// Where the upright picture's top left is in a file of 400 by 300.
table top_left_corner(orientation: Orientation) -> Rect {
  1 => rect(0, 0, 20, 10)
  2 => rect(380, 0, 20, 10)
  3 => rect(380, 290, 20, 10)
  4 => rect(0, 290, 20, 10)
  5 => rect(0, 0, 10, 20)
  6 => rect(0, 280, 10, 20)
  7 => rect(390, 280, 10, 20)
  8 => rect(390, 0, 10, 20)
}

test "each orientation stores the upright top left in its own place" {
  orientation = each(1..=8)
  photo = picture(size(400, 300), orientation, rect(0, 0, 20, 10))
  expect photo.to_stored(photo.mark) == top_left_corner(orientation)
}

test "a mark has to be inside the upright picture, and not the stored one" {
  tall_mark = rect(0, 0, 300, 400)
  expect Picture.marked(size(400, 300), each(1..=4), tall_mark) is none
  expect Picture.marked(size(400, 300), each(5..=8), tall_mark) is not none
}

expect Picture.marked(size(400, 300), 1, rect(1, 0, 400, 300)) is none
expect Picture.marked(size(400, 300), 1, rect(0, 1, 400, 300)) is none
