import ./geometry { max_side }
import ./helpers { picture, rect, size }

fn square_crop(mark: Rect) -> Rect { choose(picture(size(400, 300), 1, mark), size(100, 100)) }

test "a crop is centered on the mark" {
  expect square_crop(rect(200, 0, 20, 20)) == rect(60, 0, 300, 300)
}

test "half a pixel goes to the upright picture's left" {
  mark = rect(200, 0, 21, 20)
  expect square_crop(mark) == rect(60, 0, 300, 300)
  expect choose(picture(size(400, 300), 2, mark), size(100, 100)) == rect(40, 0, 300, 300)
}

test "half a pixel goes to the upright picture's top" {
  mark = rect(0, 200, 20, 21)
  expect choose(picture(size(300, 400), 1, mark), size(100, 100)) == rect(0, 60, 300, 300)
  expect choose(picture(size(300, 400), 4, mark), size(100, 100)) == rect(0, 40, 300, 300)
}

test "a crop stops at the picture's edges" {
  expect square_crop(rect(0, 0, 1, 1)) == rect(0, 0, 300, 300)
  expect square_crop(rect(399, 299, 1, 1)) == rect(100, 0, 300, 300)
}

test "a mark that just fits is whole, and one that doesn't loses both ends evenly" {
  expect square_crop(rect(7, 0, 300, 300)) == rect(7, 0, 300, 300)
  expect square_crop(rect(10, 0, 340, 10)) == rect(30, 0, 300, 300)
}

// A phone that's held upright stores the top of the scene at the left, or with 8, at the right.
test "a banner from a sideways picture is a strip down the stored pixels" {
  face = rect(1000, 200, 800, 900)
  expect choose(picture(size(4000, 3000), 6, face), size(600, 200)) == rect(150, 0, 1000, 3000)
  expect choose(picture(size(4000, 3000), 8, face), size(600, 200)) == rect(2850, 0, 1000, 3000)
}

test "a picture of one pixel is its own crop" (
  orientation: picture.Orientation,
  shape: Dimensions,
) {
  expect choose(picture(size(1, 1), orientation, rect(0, 0, 1, 1)), shape) == rect(0, 0, 1, 1)
}

test "the largest picture, with a sliver of a thumbnail" {
  largest = picture(size(max_side, max_side), 3, rect(0, 0, 1, 1))
  expect choose(largest, size(max_side, 1)) == rect(0, max_side - 1, max_side, 1)
}

fn square_on_block(mark: Rect, block: Block) -> Rect {
  choose(picture(size(400, 300), 1, mark), size(100, 100), block)
}

test "a block moves a crop left to a multiple, unless it's already on one" {
  (mark_x, block, x) = each((163, 16, 48), (163, 8, 56), (164, 16, 64), (163, 1, 63), (163, 64, 0))
  expect square_on_block(rect(mark_x, 100, 100, 100), u8(block)) == rect(x, 0, 300, 300)
}

test "a block moves a crop up in stored pixels, whichever way that is for a viewer" {
  mark = rect(100, 130, 100, 100)
  expect choose(picture(size(300, 400), 1, mark), size(100, 100), 16) == rect(0, 16, 300, 300)
  expect choose(picture(size(300, 400), 4, mark), size(100, 100), 16) == rect(0, 64, 300, 300)
}

test "a crop stays off the block if moving would cut even one column off the mark" {
  expect square_on_block(rect(300, 0, 96, 10), 16) == rect(96, 0, 300, 300)
  expect square_on_block(rect(300, 0, 97, 10), 16) == rect(100, 0, 300, 300)
}

test "a crop stays off the block if moving would cut a row off a turned picture's mark" {
  photo = picture(size(300, 400), 6, rect(0, 0, 10, 10))
  expect choose(photo, size(100, 100), 16) == rect(0, 100, 300, 300)
}

test "a crop never moves right, even to a block that would keep the mark" {
  expect square_on_block(rect(70, 0, 286, 10), 16) == rect(63, 0, 300, 300)
}

test "a crop moves within a mark that's too large, but never out of it" {
  expect square_on_block(rect(16, 0, 320, 10), 16) == rect(16, 0, 300, 300)
  expect square_on_block(rect(17, 0, 320, 10), 16) == rect(27, 0, 300, 300)
}
