// Plans a thumbnail, with the old module's size and the new crop.

import ./catalog { Entry }
import ./crop
import ./geometry { Dimensions, Rect }
import ./legacy { Legacy, Source }
import ./picture { Picture }

pub type Thumbnail {
  pub readonly name: Text,
  pub readonly picture: Picture,
  pub readonly size: Dimensions,
  pub readonly crop: Rect,
}
  // So all that's proved of `crop.choose` holds for every thumbnail.
  claim @crop == crop.choose(@picture, @size)

pub fn plan(entry: Entry) -> Thumbnail {
  claim result.name == entry.name and result.picture == entry.picture

  // The size is the old module's choice.
  claim any Legacy.output_size(source, box) returned size {
    is_source_of(source, entry.picture) and box == entry.box and result.size == size
  }

  size = Legacy.output_size(source_of(entry.picture), entry.box)
  Thumbnail {
    name: entry.name,
    picture: entry.picture,
    size,
    crop: crop.choose(entry.picture, size),
  }
}

// Asks the old module how the stored thumbnail was cut.
pub fn Thumbnail.stored_crop(self) -> Rect {
  claim any Legacy.crop(source, size) returned answer {
    is_source_of(source, @picture) and size == @size and result == answer
  }

  Legacy.crop(source_of(@picture), @size)
}

fn source_of(picture: Picture) -> Source {
  Source { stored: picture.stored, orientation: picture.orientation, mark: picture.mark }
}

spec fn is_source_of(source: Source, picture: Picture) -> Bool {
  source.stored == picture.stored
    and source.orientation == picture.orientation
    and source.mark == picture.mark
}
