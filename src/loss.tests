import ./helpers { picture, rect, size }

fn share(lost: Pixels, marked: Pixels) -> Loss { Loss { lost, marked } }

// It's upside down, so the mark is stored from (340, 220) up to (390, 280).
fn loss_in(crop: Rect) -> Loss { of(picture(size(400, 300), 3, rect(10, 20, 50, 60)), crop) }

expect loss_in(rect(340, 220, 50, 60)) == share(0, 3000)
expect loss_in(rect(0, 0, 350, 250)) == share(2700, 3000)
expect loss_in(rect(350, 230, 1, 1)) == share(2999, 3000)
expect loss_in(rect(0, 0, 340, 300)) == share(3000, 3000)

test "an old crop that's even a pixel outside the picture lost all of the mark" {
  photo = picture(size(400, 300), 6, rect(10, 20, 50, 60))
  expect of_old_crop(photo, rect(0, 0, 400, 300)) == share(0, 3000)
  outside = each(
    rect(1, 0, 400, 300),
    rect(0, 0, 400, 301),
    rect(0, 0, 300, 400),
    rect(max_side, max_side, max_side, max_side),
  )
  expect of_old_crop(photo, outside) == share(3000, 3000)
}

test "shares are compared, and not counts" {
  expect share(1, 2).is_worse_than(share(400, 1000))
  expect not share(1, 2).is_worse_than(share(500, 1000))
  expect not share(500, 1000).is_worse_than(share(1, 2))
}

test "shares that a float would call equal are told apart" {
  most = max_side * max_side
  expect share(most - 1, most).is_worse_than(share(most - 2, most - 1))
}

expect "{share(0, 3).percent()}" == "0.00"
expect "{share(1, 3).percent()}" == "33.33"
expect "{share(2, 3).percent()}" == "66.67"
expect "{share(3, 3).percent()}" == "100.00"
expect "{share(1, 1_000_000).percent()}" == "0.01"
expect "{share(999_999, 1_000_000).percent()}" == "99.99"

test "half a hundredth is rounded up, and anything less is rounded down" {
  expect "{share(1, 32).percent()}" == "3.13"
  expect "{share(1_000_000_000_000_000, 32_000_000_000_000_001).percent()}" == "3.12"
}
