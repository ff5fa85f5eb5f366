import ./catalog { Entry }
import ./geometry { Dimensions, Offset, Rect, Side }
import ./helpers { generated_picture, picture, rect, size }
import ./picture as pictures { Orientation, Picture }
import ./transform { Transform }

fn with_old_module(name: Str, photo: Picture, box: Dimensions) -> Comparison {
  compare(1, thumbnail.plan(Entry { name, picture: photo, box }))
}

// A square from an upside-down picture of 400 by 100, which is marked from `x` to `x + width`.
fn upside_down(name: Str, x: Offset, width: Side) -> Comparison {
  with_old_module(name, picture(size(400, 100), 3, rect(x, 0, width, 100)), size(50, 50))
}

fn names(comparisons: [Comparison]) -> List<Text> {
  rank(comparisons).map(each => each.thumbnail.name)
}

expect rank([]).is_empty()

test "the greatest share that was lost comes first" {
  expect names([
    upside_down("none", 185, 20),
    upside_down("a fifth, of a large mark", 140, 100),
    upside_down("all", 0, 10),
    upside_down("half, of a small mark", 170, 10),
  ]) == ["all", "half, of a small mark", "a fifth, of a large mark", "none"]
}

test "equal losses stay in the catalog's order" {
  expect names([upside_down("b", 0, 10), upside_down("c", 300, 90), upside_down("a", 0, 1)])
    == ["b", "c", "a"]
}

test "a repeated row is listed each time, in its own place" {
  (a, b) = (upside_down("a", 0, 10), upside_down("b", 0, 10))
  expect names([a, b, a]) == ["a", "b", "a"]
}

test "a turned picture isn't listed if the old crop happened to be right" {
  expect names([upside_down("centered", 190, 20)]).is_empty()
}

test "a mark that's too large isn't listed if the crop is the same" {
  too_wide = upside_down("too wide", 0, 400)
  expect too_wide.old_loss.percent() == 75
  expect names([too_wide]).is_empty()
}

test "nothing is listed for the two orientations that the old module gets right" (
  upright: Dimensions,
  seed: Rect,
  box: Dimensions,
) {
  photo = generated_picture(upright, each(1, 5), seed)
  expect names([with_old_module("right", photo, box)]).is_empty()
}

// Today's recipe is 100x100+50+0, unturned, at 50x50. It keeps half of the mark, as any square
// could.
fn recorded(crop: Rect, way_up: Transform, sides: Dimensions) -> Comparison {
  photo = picture(size(400, 100), 1, rect(0, 0, 200, 100))
  record = Frozen.of(Recipe { crop, transform: way_up, size: sides })
  compare(1, thumbnail.plan(Entry { name: "a", picture: photo, box: size(50, 50), record }))
}

test "a crop of today's size that keeps as much of the mark is listed but is no gain" {
  crop = each(rect(0, 0, 100, 100), rect(100, 0, 100, 100))
  ranked = rank([recorded(crop, transform.unchanged, size(50, 50))])
  expect batch(ranked, false, none).size == 1
  expect batch(ranked, true, none).is_empty()
}

test "one more column of the mark, a replaced picture, or a wrong flip, turn or size is a gain" {
  compared = each(
    recorded(rect(101, 0, 100, 100), transform.unchanged, size(50, 50)),
    recorded(rect(0, 0, 401, 100), transform.unchanged, size(50, 50)),
    recorded(rect(0, 0, 100, 100), transform.flip, size(50, 50)),
    recorded(rect(0, 0, 100, 100), transform.turn_over, size(50, 50)),
    recorded(rect(0, 0, 100, 100), transform.unchanged, size(50, 51)),
  )
  expect batch(rank([compared]), true, none).size == 1
}

test "a crop of another size is a gain, even if it keeps more of the mark than today's" {
  compared = recorded(rect(0, 0, 400, 100), transform.unchanged, size(50, 50))
  expect batch(rank([compared]), true, none).size == 1
}

type ModestSide = Int where 1 <= it <= 10_000
type Factor = Int where 2 <= it <= 10_000

test "a picture that's replaced by a scaled-up one is a gain, wherever its mark is" (
  sides: (ModestSide, ModestSide),
  factor: Factor,
  orientation: Orientation,
  seed: Rect,
  box: Dimensions,
) {
  before = generated_picture(size(sides.0, sides.1), orientation, seed)
  record = Frozen.of(with_old_module("a", before, box).made)
  larger = size(before.stored.width * factor, before.stored.height * factor)
  after = Entry { name: "a", picture: picture(larger, orientation, before.mark), box, record }
  expect batch(rank([compare(1, thumbnail.plan(after))]), true, none).size == 1
}
