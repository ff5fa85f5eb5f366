// Flips and quarter turns, and what they do to a rectangle in a picture.

import ./geometry { Dimensions, Rect }

pub type QuarterTurns = Int where 0 <= it <= 3

// Any series of flips and turns comes to one of these eight: a flip from left to right or none,
// followed by some clockwise quarter turns.
pub data Transform { is_flipped: Bool, turns: QuarterTurns }

pub const unchanged = Transform { is_flipped: false, turns: 0 }
pub const flip = Transform { is_flipped: true, turns: 0 }
pub const turn_right = Transform { is_flipped: false, turns: 1 }
pub const turn_over = turn_right.then(turn_right)
pub const turn_left = turn_right.inverse()

// Returns the one transform that does this and then `next`.
pub fn Transform.then(self, next: Transform) -> Transform {
  // A turn that's made before a flip is the opposite turn made after it.
  earlier_turns = if next.is_flipped { 4 - @turns } else { @turns }
  Transform { is_flipped: @is_flipped != next.is_flipped, turns: (earlier_turns + next.turns) % 4 }
}

pub fn Transform.inverse(self) -> Transform {
  if @is_flipped { self } else { Transform { is_flipped: false, turns: (4 - @turns) % 4 } }
}

// Returns the dimensions that a picture has afterward.
pub fn Transform.dimensions(self, picture: Dimensions) -> Dimensions {
  if @turns % 2 == 1 { picture.swapped() } else { picture }
}

// Returns where a rectangle of `picture` ends up when the whole picture is transformed.
pub fn Transform.apply(self, rect: Rect, picture: Dimensions) -> Rect {
  require picture.holds(rect)

  claim @dimensions(picture).holds(result)

  // These are the margins around the rectangle once it's flipped.
  far_margin = picture.width - rect.x - rect.width
  (left, right) = if @is_flipped { (far_margin, rect.x) } else { (rect.x, far_margin) }
  top = rect.y
  bottom = picture.height - rect.y - rect.height

  match @turns {
    0 => Rect { x: left, y: top, width: rect.width, height: rect.height }
    1 => Rect { x: bottom, y: left, width: rect.height, height: rect.width }
    2 => Rect { x: right, y: bottom, width: rect.width, height: rect.height }
    3 => Rect { x: top, y: right, width: rect.height, height: rect.width }
  }
}

pub proof fn composing_is_doing_both(
  first: Transform,
  second: Transform,
  rect: Rect,
  picture: Dimensions,
) {
  require picture.holds(rect)

  claim first.then(second).apply(rect, picture)
    == second.apply(first.apply(rect, picture), first.dimensions(picture))
}

pub proof fn the_inverse_undoes(transform: Transform, rect: Rect, picture: Dimensions) {
  require picture.holds(rect)

  claim transform.inverse().apply(transform.apply(rect, picture), transform.dimensions(picture))
    == rect
}
