// Compares the existing thumbnails with today's, and ranks those that need to be made again.

import ./loss { Loss }
import ./recipe { Recipe }
import ./thumbnail { Thumbnail }

// `made` is how the existing thumbnail was made, and `old_loss` is what that lost of today's mark.
pub type Comparison {
  pub readonly row: Int,  // The catalog's first thumbnail is 1.
  pub readonly thumbnail: Thumbnail,
  pub readonly made: Recipe,
  pub readonly old_loss: Loss,
}
  claim @old_loss == loss.of_old_crop(@thumbnail.picture, @made.crop)

pub fn compare_all(thumbnails: [Thumbnail]) -> List<Comparison> {
  claim has_each_as_made(result, thumbnails)

  List.filled_by(thumbnails.size, index => compare(index + 1, thumbnails[index]))
}

// Whether each thumbnail is there, in the same order, with its row and how it was made.
pub spec fn has_each_as_made(comparisons: [Comparison], thumbnails: [Thumbnail]) -> Bool {
  comparisons.size == thumbnails.size and every i, compared in comparisons {
    compared.row == i + 1
      and compared.thumbnail == thumbnails[i]
      and compared.thumbnail.was_made_as(compared.made)
  }
}

// Only this makes a Comparison, so a caller can't supply an old crop of its own.
fn compare(row: Int, take thumbnail: Thumbnail) -> Comparison {
  claim result.row == row
  claim result.thumbnail == old thumbnail and result.thumbnail.was_made_as(result.made)

  made = thumbnail.made_recipe()
  old_loss = loss.of_old_crop(thumbnail.picture, made.crop)
  Comparison { row, thumbnail, made, old_loss }
}

// Returns those whose recipe has changed, starting with the one that lost most of its marked area.
pub fn rank(comparisons: [Comparison]) -> List<Comparison> {
  // A thumbnail with identical geometry is never listed, and every other one is listed once.
  claim every listed in result { listed.made != listed.thumbnail.recipe() }
  claim is_permutation(result, comparisons.filter(each => each.made != each.thumbnail.recipe()))

  // No thumbnail lost a greater share than one that's above it.
  claim every below in 0..result.size {
    every above in 0..below {
      result[below].old_loss.lost * result[above].old_loss.marked
        <= result[above].old_loss.lost * result[below].old_loss.marked
    }
  }

  // Those that lost equal shares are in the order given.
  claim keeps_ties(
    result,
    comparisons.filter(each => each.made != each.thumbnail.recipe()),
    (a, b) => a.old_loss.lost * b.old_loss.marked > b.old_loss.lost * a.old_loss.marked,
  )

  var changed = comparisons.filter(each => each.made != each.thumbnail.recipe())
  changed.sort_with((a, b) => a.old_loss.is_worse_than(b.old_loss))
  changed
}

// Whether making it again would mend its flip, turn or size, or keep more of its marked area. An
// old crop of another width or height counts too, since it may be of a picture that was replaced.
fn Comparison.is_gain(self) -> Bool {
  claim result != gains_nothing(self)

  today = @thumbnail.recipe()
  @made.transform != today.transform
    or @made.size != today.size
    or @made.crop.dimensions() != today.crop.dimensions()
    or @old_loss.is_worse_than(loss.of(@thumbnail.picture, today.crop))
}

// What `--gains-only` leaves out: the flip, turn and size are already right, the old crop has the
// new one's width and height, and the new one keeps no more marked pixels. This counts pixels, so
// that it doesn't rely on `is_gain`'s comparison of shares.
spec fn gains_nothing(compared: Comparison) -> Bool {
  photo = compared.thumbnail.picture
  marked = photo.mark.width * photo.mark.height
  new_kept = marked - loss.of(photo, compared.thumbnail.crop).lost
  old_kept = if photo.stored.holds(compared.made.crop) {
    marked - loss.of(photo, compared.made.crop).lost
  } else {
    0
  }

  compared.made.transform == compared.thumbnail.recipe().transform
    and compared.made.size == compared.thumbnail.size
    and compared.made.crop.width == compared.thumbnail.crop.width
    and compared.made.crop.height == compared.thumbnail.crop.height
    and new_kept <= old_kept
}

// Picks the next ones to make from the ranked list, and keeps their order.
pub fn batch(ranked: [Comparison], gains_only: Bool, limit: Size?) -> List<Comparison> {
  spec wanted = ranked.filter(each => not (gains_only and gains_nothing(each)))
  claim result == if limit is some(most) and most < wanted.size { wanted[..most] } else { wanted }

  var chosen = ranked.filter(each => not gains_only or each.is_gain())
  if limit is some(most) { chosen.truncate(most) }
  chosen
}
