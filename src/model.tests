// A slow model of the reports, which moves and counts real pixels. It shares no geometry with the
// program, and only asks the old module what it would have done.
import ./geometry { Dimensions, Rect }
import ./helpers { rect, size }
import ./legacy { Legacy, Source }

// One row of a catalog. `upright` has to be small.
pub data Case {
  name: Text,
  upright: Dimensions,
  orientation: Int,
  mark: Rect,
  box: Dimensions,
  block: Int? = none,
  record: Made? = none,
}

// How a thumbnail is made. `flip_and_turn` is two cells, such as "no,90".
pub data Made { crop: Rect, flip_and_turn: Text, size: Dimensions }

// Rows of pixels. Each pixel holds the (x, y) at which it's seen when the picture is upright.
type Grid = List<List<(Int, Int)>>

fn upright_grid(picture: Dimensions) -> Grid {
  List.filled_by(picture.height, y => List.filled_by(picture.width, x => (x, y)))
}

fn flipped(grid: Grid) -> Grid { grid.map(row => row.reversed()) }
fn columns(grid: Grid) -> Grid { List.filled_by(grid[0].size, x => grid.map(row => row[x])) }
fn turned_right(grid: Grid) -> Grid { columns(grid.reversed()) }

// EXIF says along which edges the file's first row and first column are seen.
fn stored_grid(picture: Dimensions, orientation: Int) -> Grid {
  var grid = upright_grid(picture)
  if orientation is 2 | 3 | 6 | 7 { grid = flipped(grid) }    // One of them is on the right.
  if orientation is 3 | 4 | 7 | 8 { grid = grid.reversed() }  // One of them is at the bottom.
  if orientation >= 5 { columns(grid) } else { grid }
}

// Tries each flip and turn until the picture is upright.
fn flip_and_turn(orientation: Int) -> Text {
  for is_flipped in [false, true] {
    var grid = stored_grid(size(3, 2), orientation)
    if is_flipped { grid = flipped(grid) }
    for degrees in [0, 90, 180, 270] {
      if grid == upright_grid(size(3, 2)) {
        return "{if is_flipped { "yes" } else { "no" }},{degrees}"
      }

      grid = turned_right(grid)
    }
  }

  panic("no flip and turn sets it upright")
}

fn covers(area: Rect, x: Int, y: Int) -> Bool {
  area.x <= x < area.x + area.width and area.y <= y < area.y + area.height
}

// Returns the first of the numbers from `first` to `last` with the least distance.
fn nearest(first: Int, last: Int, distance: fn(Int) -> Int) -> Int {
  var best = first
  for number in first..=last {
    if distance(number).abs() < distance(best).abs() { best = number }
  }

  best
}

fn Case.source(self) -> Source {
  grid = stored_grid(@upright, @orientation)
  Source { stored: size(grid[0].size, grid.size), orientation: @orientation, mark: @mark }
}

fn Case.size(self) -> Dimensions { Legacy.output_size(@source(), @box) }
fn Case.old_crop(self) -> Rect { Legacy.crop(@source(), @size()) }

fn Case.window(self) -> Rect {
  shape = @size()
  full = @upright

  // Counting the pixels that are cut off makes a tie go to the longer side.
  width = full.width - nearest(
    0,
    full.width - 1,
    cut => (full.width - cut) * shape.height - full.height * shape.width,
  )
  height = full.height - nearest(
    0,
    full.height - 1,
    cut => (full.height - cut) * shape.width - full.width * shape.height,
  )
  x = nearest(0, full.width - width, left => 2 * left + width - 2 * @mark.x - @mark.width)
  y = nearest(0, full.height - height, top => 2 * top + height - 2 * @mark.y - @mark.height)
  rect(x, y, width, height)
}

// Returns the places in the file of the pixels that are seen in `area`, in the file's order.
fn Case.stored_places(self, area: Rect) -> List<(Int, Int)> {
  var places = List<(Int, Int)>()
  for y, row in stored_grid(@upright, @orientation) {
    for x, seen in row {
      if covers(area, seen.0, seen.1) { places.push((x, y)) }
    }
  }

  places
}

fn Case.centered_crop(self) -> Rect {
  places = @stored_places(@window())
  (left, top) = places[0]
  (right, bottom) = places[places.size - 1]
  rect(left, top, right - left + 1, bottom - top + 1)
}

// Slides the crop to a block a pixel at a time, and puts it back if less of the mark is left.
fn Case.new_crop(self) -> Rect {
  centered = @centered_crop()
  block = @block else return centered
  var moved = centered
  while moved.x % block != 0 { moved.x -= 1 }
  while moved.y % block != 0 { moved.y -= 1 }
  if @kept(moved) < @kept(centered) { centered } else { moved }
}

pub fn Case.today(self) -> Made {
  Made { crop: @new_crop(), flip_and_turn: flip_and_turn(@orientation), size: @size() }
}

fn Case.made(self) -> Made { @record else Made { ..@today(), crop: @old_crop() } }

pub fn Case.pinned(self) -> Case { Case { ..self, record: @made() } }

fn Case.is_inside(self, crop: Rect) -> Bool {
  everything = @stored_places(rect(0, 0, @upright.width, @upright.height))
  everything.count(((x, y)) => covers(crop, x, y)) == crop.width * crop.height
}

fn Case.kept(self, crop: Rect) -> Int {
  if @is_inside(crop) { @stored_places(@mark).count(((x, y)) => covers(crop, x, y)) } else { 0 }
}

fn Case.lost_per_10_000(self, crop: Rect) -> F64 {
  marked = @stored_places(@mark).size
  F64(10_000 * (marked - @kept(crop))) / F64(marked)
}

fn crop_text(crop: Rect) -> Text { "{crop.width}x{crop.height}+{crop.x}+{crop.y}" }
fn Case.size_text(self) -> Text { "{@size().width}x{@size().height}" }
fn Case.loss_text(self, crop: Rect) -> Text { (@lost_per_10_000(crop).round() / 100.0).to_fixed(2) }

pub fn Case.row(self) -> Text {
  stored = @source().stored
  mark = "{@mark.x},{@mark.y},{@mark.width},{@mark.height}"
  "{@name},{stored.width},{stored.height},{@orientation},{mark},{@box.width},{@box.height}"
}

fn Made.cells(self) -> Text {
  "{crop_text(@crop)},{@flip_and_turn},{@size.width}x{@size.height}"
}

fn Case.block_cell(self) -> Text { @block.map(side => "{side}") else "" }

pub fn Case.row_with_block(self) -> Text { "{@row()},{@block_cell()}" }

pub fn Case.full_row(self) -> Text { "{@row()},{@record?.cells() else ",,,"},{@block_cell()}" }

pub fn crops(cases: [Case]) -> Text {
  var text = "name,crop,flip,turn,size,lost_percent\n"
  for case in cases {
    crop = case.new_crop()
    text.add("{case.name},{crop_text(crop)},{flip_and_turn(case.orientation)},")
    text.add("{case.size_text()},{case.loss_text(crop)}\n")
  }

  text
}

// The places of the cases that should be made again, worst first.
fn listed(cases: [Case]) -> List<Int> {
  List
    .filled_by(cases.size, index => index)
    .filter(index => cases[index].made() != cases[index].today())
    .sorted_by(index => -cases[index].lost_per_10_000(cases[index].made().crop))
}

pub fn stale(cases: [Case]) -> Text {
  var text = "name,size,old_crop,old_lost_percent,new_crop,new_lost_percent\n"
  for index in listed(cases) {
    case = cases[index]
    (before, after) = (case.made().crop, case.new_crop())
    old_crop = if case.is_inside(before) { crop_text(before) } else { "" }
    text.add("{case.name},{case.size_text()},{old_crop},{case.loss_text(before)},")
    text.add("{crop_text(after)},{case.loss_text(after)}\n")
  }

  text
}

// The places of the cases that `batch` should print, in its order.
pub fn chosen(cases: [Case], gains_only: Bool, limit: Int?) -> List<Int> {
  var places = List<Int>()
  for index in listed(cases) {
    if limit == places.size { break }
    case = cases[index]
    (before, after) = (case.made(), case.today())
    is_otherwise_right = before.flip_and_turn == after.flip_and_turn
      and before.size == after.size
      and before.crop.width == after.crop.width
      and before.crop.height == after.crop.height
    if gains_only and is_otherwise_right and case.kept(after.crop) <= case.kept(before.crop) {
      continue
    }

    places.push(index)
  }

  places
}

pub fn batch(cases: [Case], places: [Int]) -> Text {
  var text = "row,name,crop,flip,turn,size\n"
  for index in places {
    text.add("{index + 1},{cases[index].name},{cases[index].today().cells()}\n")
  }

  text
}
