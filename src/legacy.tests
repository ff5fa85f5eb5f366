// These tests call the real Go code, and pin down what it does, including its fault.
import ./geometry { max_side }
import ./helpers { rect, size }

// It's 400 by 300 as stored, and marked near the top left of the upright picture.
fn photo(orientation: Int) -> Source {
  Source { stored: size(400, 300), orientation, mark: rect(10, 20, 50, 60) }
}

test "a picture that's large enough fills the box" {
  expect Legacy.output_size(photo(each(1..=8)), size(200, 100)) == size(200, 100)
}

test "a picture is never enlarged" {
  expect Legacy.output_size(photo(each(1..=4)), size(800, 400)) == size(400, 200)
  expect Legacy.output_size(photo(each(5..=8)), size(800, 400)) == size(300, 150)
}

test "a thumbnail's shorter side is rounded, but never to nothing" {
  expect Legacy.output_size(photo(1), size(800, 5)) == size(400, 3)
  expect Legacy.output_size(photo(1), size(1, max_side)) == size(1, 300)
}

test "an upright picture's crop is centered on the mark, within the picture" {
  expect Legacy.crop(photo(1), size(100, 100)) == rect(0, 0, 300, 300)
  expect Legacy.crop(Source { ..photo(1), mark: rect(200, 0, 21, 20) }, size(100, 100))
    == rect(60, 0, 300, 300)
  expect Legacy.crop(Source { ..photo(1), mark: rect(380, 0, 20, 20) }, size(100, 100))
    == rect(100, 0, 300, 300)
}

// Upside down, the mark is at the stored pixels' right edge, from x = 340 to 390.
test "the fault: a crop starts from the same stored edge, however the picture is turned" {
  expect Legacy.crop(photo(each(1..=8)), size(100, 100)) == rect(0, 0, 300, 300)
}

test "the largest sizes don't overflow" {
  largest = size(max_side, max_side)
  source = Source { stored: largest, orientation: 1, mark: rect(max_side - 1, max_side - 1, 1, 1) }
  expect Legacy.crop(source, size(max_side, max_side - 1)) == rect(0, 1, max_side, max_side - 1)
}
