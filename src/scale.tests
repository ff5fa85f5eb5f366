import ./geometry { max_side }
import ./helpers { size }

// A shape grows or shrinks until it touches the bounds.
expect fit(size(1, 1), size(400, 300)) == size(300, 300)
expect fit(size(1600, 900), size(400, 300)) == size(400, 225)
expect fit(size(4, 3), size(400, 300)) == size(400, 300)

// The exact sides are 33⅓, 66⅔ and 2½.
expect fit(size(3, 1), size(100, 100)) == size(100, 33)
expect fit(size(2, 3), size(100, 100)) == size(67, 100)
expect fit(size(2, 1), size(5, 5)) == size(5, 3)

test "a sliver is still a pixel thick" {
  expect fit(size(max_side, 1), size(400, 300)) == size(400, 1)
  expect fit(size(1, max_side), size(400, 300)) == size(1, 300)
}

test "the largest sides are scaled exactly" {
  expect fit(size(max_side - 1, max_side - 2), size(max_side, max_side))
    == size(max_side, max_side - 1)
}

// 100 by 3 is also 30 to 1, to the nearest pixel of height, but it would look stretched.
expect fit(size(30, 1), size(100, 3)) == size(90, 3)
