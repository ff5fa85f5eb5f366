import ./catalog { Entry }
import ./geometry { Dimensions, Offset, Rect, Side }
import ./helpers { generated_picture, picture, rect, size }
import ./picture as pictures { Picture }

fn with_old_module(name: Str, photo: Picture, box: Dimensions) -> Comparison {
  compare(thumbnail.plan(Entry { name, picture: photo, box }))
}

// A square from an upside-down picture of 400 by 100, which is marked from `x` to `x + width`.
fn upside_down(name: Str, x: Offset, width: Side) -> Comparison {
  with_old_module(name, picture(size(400, 100), 3, rect(x, 0, width, 100)), size(50, 50))
}

fn names(comparisons: [Comparison]) -> List<Text> {
  rank(comparisons).map(each => each.thumbnail.name)
}

expect rank([]).is_empty()

test "the greatest share that was lost comes first" {
  expect names([
    upside_down("none", 185, 20),
    upside_down("a fifth, of a large mark", 140, 100),
    upside_down("all", 0, 10),
    upside_down("half, of a small mark", 170, 10),
  ]) == ["all", "half, of a small mark", "a fifth, of a large mark", "none"]
}

test "equal losses stay in the catalog's order" {
  expect names([upside_down("b", 0, 10), upside_down("c", 300, 90), upside_down("a", 0, 1)])
    == ["b", "c", "a"]
}

test "a repeated row is listed each time, in its own place" {
  (a, b) = (upside_down("a", 0, 10), upside_down("b", 0, 10))
  expect names([a, b, a]) == ["a", "b", "a"]
}

test "a turned picture isn't listed if the old crop happened to be right" {
  expect names([upside_down("centered", 190, 20)]).is_empty()
}

test "a mark that's too large isn't listed if the crop is the same" {
  too_wide = upside_down("too wide", 0, 400)
  expect too_wide.old_loss.percent() == 75
  expect names([too_wide]).is_empty()
}

test "nothing is listed for the two orientations that the old module gets right" (
  upright: Dimensions,
  seed: Rect,
  box: Dimensions,
) {
  photo = generated_picture(upright, each(1, 5), seed)
  expect names([with_old_module("right", photo, box)]).is_empty()
}
