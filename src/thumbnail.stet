// Plans a thumbnail, with the old module's size and the new crop.

import ./catalog { Entry }
import ./crop { Block }
import ./geometry { Dimensions, Rect }
import ./legacy { Legacy, Source }
import ./picture { Picture }
import ./recipe { Recipe }

pub type Thumbnail {
  pub readonly name: Text,
  pub readonly picture: Picture,
  pub readonly size: Dimensions,
  pub readonly crop: Rect,
  block: Block?,
  record: Frozen<Recipe>?,
}
  // So all that's proved of `crop.choose` holds for every thumbnail.
  claim @crop == crop.choose(@picture, @size, @block)

pub fn plan_all(entries: [Entry]) -> List<Thumbnail> {
  claim are_planned_for(result, entries)

  entries.map(entry => plan(entry))
}

pub fn plan(entry: Entry) -> Thumbnail {
  claim result.is_planned_for(entry)

  size = Legacy.output_size(source_of(entry.picture), entry.box)
  Thumbnail {
    name: entry.name,
    picture: entry.picture,
    size,
    crop: crop.choose(entry.picture, size, entry.block),
    block: entry.block,
    record: entry.record,
  }
}

// How it should be made today.
pub fn Thumbnail.recipe(self) -> Recipe {
  claim result.crop == @crop and result.size == @size

  Recipe { crop: @crop, transform: picture.to_upright(@picture.orientation), size: @size }
}

// A record plays no part in today's recipe. So once that's recorded, the two are the same.
pub proof fn recipe_ignores_the_record(before: Thumbnail, after: Thumbnail) {
  require after.picture == before.picture
    and after.size == before.size
    and after.block == before.block

  claim after.recipe() == before.recipe()
}

// How the existing thumbnail was made. With no record, the old module made it, and that only ever
// got the crop wrong.
pub fn Thumbnail.made_recipe(self) -> Recipe {
  claim @was_made_as(result)

  @record else Recipe { ..@recipe(), crop: @legacy_crop() }
}

// Returns how the old module made each thumbnail that has no record, by `row`, which starts at 1.
pub fn missing_records(thumbnails: [Thumbnail]) -> Map<Int, Recipe> {
  claim are_missing_records(result, thumbnails)

  var records = Map<Int, Recipe>()
  for index, planned in thumbnails {
    invariant are_missing_records(records, thumbnails[..index])
    invariant every row, _ in records { row <= index }

    if planned.record is none { records[index + 1] = planned.made_recipe() }
  }

  records
}

// Asks the old module how it would cut this thumbnail, whatever the record says.
fn Thumbnail.legacy_crop(self) -> Rect {
  claim @was_cut_as(result) and @picture.stored.holds(result)

  old_crop = Legacy.crop(source_of(@picture), @size)
  if not @picture.stored.holds(old_crop) { panic("the old module's crop is outside the picture") }
  old_crop
}

fn source_of(picture: Picture) -> Source {
  Source { stored: picture.stored, orientation: picture.orientation, mark: picture.mark }
}

// Whether each entry has its own thumbnail, in the same order.
pub spec fn are_planned_for(thumbnails: [Thumbnail], entries: [Entry]) -> Bool {
  thumbnails.size == entries.size
    and every i, planned in thumbnails { planned.is_planned_for(entries[i]) }
}

// Whether just the thumbnails that have no record are given one, which says how they were made.
pub spec fn are_missing_records(records: Map<Int, Recipe>, thumbnails: [Thumbnail]) -> Bool {
  every i, planned in thumbnails {
    if records.get(i + 1) is some(made) {
      planned.record is none and planned.was_made_as(made)
    } else {
      planned.record is not none
    }
  }
}

// Whether this has the entry's name, picture, block and record, and the size that the old module
// chose for it.
spec fn Thumbnail.is_planned_for(self, entry: Entry) -> Bool {
  @name == entry.name
    and @picture == entry.picture
    and @block == entry.block
    and @record == entry.record
    and any Legacy.output_size(source, box) returned size {
      is_source_of(source, entry.picture) and box == entry.box and @size == size
    }
}

// Whether this is the thumbnail's record, or else the old module's crop with the rest as it should
// be.
pub spec fn Thumbnail.was_made_as(self, made: Recipe) -> Bool {
  if @record is some(recorded) {
    made == recorded
  } else {
    @was_cut_as(made.crop)
      and @picture.stored.holds(made.crop)
      and made.transform == @recipe().transform
      and made.size == @size
  }
}

// Whether the old module gave this crop, when it was asked about this picture and size.
spec fn Thumbnail.was_cut_as(self, old_crop: Rect) -> Bool {
  any Legacy.crop(source, size) returned answer {
    is_source_of(source, @picture) and size == @size and old_crop == answer
  }
}

spec fn is_source_of(source: Source, picture: Picture) -> Bool {
  source.stored == picture.stored
    and source.orientation == picture.orientation
    and source.mark == picture.mark
}
