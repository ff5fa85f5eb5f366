import ./helpers { rect, size }

test "a rectangle near the top left goes round the corners clockwise" {
  picture = size(400, 300)
  corner = rect(10, 20, 50, 60)
  expect unchanged.apply(corner, picture) == corner
  expect turn_right.apply(corner, picture) == rect(220, 10, 60, 50)
  expect turn_over.apply(corner, picture) == rect(340, 220, 50, 60)
  expect turn_left.apply(corner, picture) == rect(20, 340, 60, 50)
}

test "a flip swaps left and right" {
  expect flip.apply(rect(10, 20, 50, 60), size(400, 300)) == rect(340, 20, 50, 60)
}

expect turn_right.dimensions(size(400, 300)) == size(300, 400)
expect flip.then(turn_over).dimensions(size(400, 300)) == size(400, 300)

// The order of a flip and a turn matters.
expect flip.then(turn_right) != turn_right.then(flip)
expect flip.then(turn_right) == turn_left.then(flip)

test "a transform and its inverse cancel out" (transform: Transform) {
  expect transform.then(transform.inverse()) == unchanged
}
