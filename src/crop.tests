import ./geometry { max_side }
import ./helpers { picture, rect, size }

fn square_crop(mark: Rect) -> Rect { choose(picture(size(400, 300), 1, mark), size(100, 100)) }

test "a crop is centered on the mark" {
  expect square_crop(rect(200, 0, 20, 20)) == rect(60, 0, 300, 300)
}

test "half a pixel goes to the upright picture's left" {
  mark = rect(200, 0, 21, 20)
  expect square_crop(mark) == rect(60, 0, 300, 300)
  expect choose(picture(size(400, 300), 2, mark), size(100, 100)) == rect(40, 0, 300, 300)
}

test "half a pixel goes to the upright picture's top" {
  mark = rect(0, 200, 20, 21)
  expect choose(picture(size(300, 400), 1, mark), size(100, 100)) == rect(0, 60, 300, 300)
  expect choose(picture(size(300, 400), 4, mark), size(100, 100)) == rect(0, 40, 300, 300)
}

test "a crop stops at the picture's edges" {
  expect square_crop(rect(0, 0, 1, 1)) == rect(0, 0, 300, 300)
  expect square_crop(rect(399, 299, 1, 1)) == rect(100, 0, 300, 300)
}

test "a mark that just fits is whole, and one that doesn't loses both ends evenly" {
  expect square_crop(rect(7, 0, 300, 300)) == rect(7, 0, 300, 300)
  expect square_crop(rect(10, 0, 340, 10)) == rect(30, 0, 300, 300)
}

// A phone that's held upright stores the top of the scene at the left, or with 8, at the right.
test "a banner from a sideways picture is a strip down the stored pixels" {
  face = rect(1000, 200, 800, 900)
  expect choose(picture(size(4000, 3000), 6, face), size(600, 200)) == rect(150, 0, 1000, 3000)
  expect choose(picture(size(4000, 3000), 8, face), size(600, 200)) == rect(2850, 0, 1000, 3000)
}

test "a picture of one pixel is its own crop" (
  orientation: picture.Orientation,
  shape: Dimensions,
) {
  expect choose(picture(size(1, 1), orientation, rect(0, 0, 1, 1)), shape) == rect(0, 0, 1, 1)
}

test "the largest picture, with a sliver of a thumbnail" {
  largest = picture(size(max_side, max_side), 3, rect(0, 0, 1, 1))
  expect choose(largest, size(max_side, 1)) == rect(0, max_side - 1, max_side, 1)
}
