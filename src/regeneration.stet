// Compares the stored crops with the new ones, and ranks the thumbnails that need to be made again.

import ./geometry { Rect }
import ./loss { Loss }
import ./thumbnail { Thumbnail }

// The size is kept and the picture is the same, so only the crop can differ.
pub type Comparison {
  pub readonly thumbnail: Thumbnail,
  pub readonly old_crop: Rect,
  pub readonly old_loss: Loss,
}
  claim @thumbnail.picture.stored.holds(@old_crop)
  claim @old_loss == loss.of(@thumbnail.picture, @old_crop)

pub fn compare_all(thumbnails: [Thumbnail]) -> List<Comparison> {
  claim has_each_with_old_crop(result, thumbnails)

  thumbnails.map(each => compare(each))
}

// Whether each thumbnail is there, in the same order, beside the crop that the old module gave.
pub spec fn has_each_with_old_crop(comparisons: [Comparison], thumbnails: [Thumbnail]) -> Bool {
  comparisons.size == thumbnails.size and every i, compared in comparisons {
    compared.thumbnail == thumbnails[i] and compared.thumbnail.was_cut_as(compared.old_crop)
  }
}

// Only this makes a Comparison, so a caller can't supply an old crop of its own.
fn compare(take thumbnail: Thumbnail) -> Comparison {
  claim result.thumbnail == old thumbnail and result.thumbnail.was_cut_as(result.old_crop)

  old_crop = thumbnail.stored_crop()
  old_loss = loss.of(thumbnail.picture, old_crop)
  Comparison { thumbnail, old_crop, old_loss }
}

// Returns those whose crop has changed, starting with the one that lost most of its marked area.
pub fn rank(comparisons: [Comparison]) -> List<Comparison> {
  // A thumbnail with identical geometry is never listed, and every other one is listed once.
  claim every listed in result { listed.old_crop != listed.thumbnail.crop }
  claim is_permutation(result, comparisons.filter(each => each.old_crop != each.thumbnail.crop))

  // No thumbnail lost a greater share than one that's above it.
  claim every below in 0..result.size {
    every above in 0..below {
      result[below].old_loss.lost * result[above].old_loss.marked
        <= result[above].old_loss.lost * result[below].old_loss.marked
    }
  }

  // Those that lost equal shares are in the order given.
  claim keeps_ties(
    result,
    comparisons.filter(each => each.old_crop != each.thumbnail.crop),
    (a, b) => a.old_loss.lost * b.old_loss.marked > b.old_loss.lost * a.old_loss.marked,
  )

  var changed = comparisons.filter(each => each.old_crop != each.thumbnail.crop)
  changed.sort_with((a, b) => a.old_loss.is_worse_than(b.old_loss))
  changed
}
