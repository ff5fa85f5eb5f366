// What the tests in against_model.tests generate, and how it becomes the model's cases.
import ./geometry { Rect }
import ./helpers { generated_picture, rect, size }
import ./model
import ./picture { Orientation }
import ./transform { QuarterTurns }

// The model visits every pixel, so its pictures are small.
pub type SmallSide = Int where 1 <= it <= 16

pub data Draw {
  upright: (SmallSide, SmallSide),
  orientation: Orientation,
  seed: Rect,
  box: (SmallSide, SmallSide),
  block: SmallSide?,
}

pub fn Draw.case(self, name: Str) -> model.Case {
  upright = size(@upright.0, @upright.1)
  mark = generated_picture(upright, @orientation, @seed).mark
  model.Case {
    name,
    upright,
    orientation: @orientation,
    mark,
    box: size(@box.0, @box.1),
    block: @block,
  }
}

// What happened to a row. A record that's wholly random would hardly ever be nearly right.
pub type History =
  | never_recorded
  | up_to_date
  | mark_moved(Rect)
  | block_changed(SmallSide?)
  | replaced(SmallSide, SmallSide)
  | other_crop(SmallSide, SmallSide, SmallSide, SmallSide)
  | any_crop(Rect)
  | other_way_up(Bool, QuarterTurns)
  | other_size(SmallSide, SmallSide)

fn History.record(self, draw: Draw) -> model.Made? {
  today = draw.case("").today()
  match self {
    :never_recorded => none
    :up_to_date => today
    :mark_moved(seed) => Draw { ..draw, seed }.case("").today()
    :block_changed(block) => Draw { ..draw, block }.case("").today()
    :replaced(width, height) => Draw { ..draw, upright: (width, height) }.case("").today()
    :other_crop(x, y, width, height) => model.Made {
      ..today,
      crop: rect(x - 1, y - 1, width, height),
    }
    :any_crop(crop) => model.Made { ..today, crop }
    :other_way_up(is_flipped, turns) => model.Made {
      ..today,
      flip_and_turn: "{if is_flipped { "yes" } else { "no" }},{90 * turns}",
    }
    :other_size(width, height) => model.Made { ..today, size: size(width, height) }
  }
}

pub fn recorded_cases(draws: [(Draw, History)]) -> List<model.Case> {
  List.filled_by(draws.size, index => {
    (draw, history) = draws[index]
    model.Case { ..draw.case("{index}.jpg"), record: history.record(draw) }
  })
}

pub type Edit =
  | picture(SmallSide, SmallSide)
  | orientation(Orientation)
  | mark(Rect)
  | box(SmallSide, SmallSide)
  | block(SmallSide?)

pub fn Draw.edited(self, edits: [Edit]) -> Draw {
  var draw = self
  for change in edits {
    match change {
      :picture(width, height) => draw.upright = (width, height)
      :orientation(orientation) => draw.orientation = orientation
      :mark(seed) => draw.seed = seed
      :box(width, height) => draw.box = (width, height)
      :block(block) => draw.block = block
    }
  }

  draw
}
