# thumbcrop

A website cuts thumbnails from its pictures, and each picture has a marked area that should stay
visible. Its older Go module can miss that mark on a flipped or turned picture. thumbcrop works out
crops that keep the mark, and lists the existing thumbnails that need to be made again, worst first.

It works only with coordinates. It reads a *catalog*, which is a CSV file with a row for each
thumbnail, and never opens a picture, so making the thumbnails is up to you.

## From a new catalog to an empty list

Build it with Stet and Go 1.23 or later. Keep the folder out/ together, since it has the Go half.

    stet release -o out/thumbcrop

**1. Write the catalog.** Each row has a picture's size and orientation, its marked area, and the box
that its thumbnail was asked to fill.

    $ cat > photos.csv <<END
    name,width,height,orientation,mark_x,mark_y,mark_width,mark_height,box_width,box_height
    harbor.jpg,4000,3000,1,2900,1200,600,500,200,200
    team.jpg,4000,3000,3,0,1000,3600,1000,200,200
    ann.jpg,4000,3000,8,1000,200,800,900,600,200
    END

**2. Pin it.** That gives each row a *record* of how the old module made its thumbnail, so that later
edits to the row are noticed. Never send the output straight to photos.csv, which the shell would
empty before it's read.

    $ out/thumbcrop pin photos.csv > photos.new && mv photos.new photos.csv
    $ cat photos.csv
    name,width,height,orientation,mark_x,mark_y,mark_width,mark_height,box_width,box_height,made_crop,made_flip,made_turn,made_size
    harbor.jpg,4000,3000,1,2900,1200,600,500,200,200,3000x3000+1000+0,no,0,200x200
    team.jpg,4000,3000,3,0,1000,3600,1000,200,200,3000x3000+300+0,no,180,200x200
    ann.jpg,4000,3000,8,1000,200,800,900,600,200,1000x3000+150+0,no,270,600x200

**3. See what needs to be made again.** The thumbnail of ann.jpg lost all of its mark. A crop is
`WIDTHxHEIGHT+X+Y`, in the pixels as they're stored in the picture's file.

    $ out/thumbcrop stale photos.csv
    name,size,old_crop,old_lost_percent,new_crop,new_lost_percent
    ann.jpg,600x200,1000x3000+150+0,100.00,1000x3000+2850+0,0.00
    team.jpg,200x200,3000x3000+300+0,19.44,3000x3000+700+0,16.67

**4. Ask for a batch, and make its thumbnails.** Cut out `crop`, flip it from left to right if `flip`
says so, turn it clockwise by `turn` degrees, and scale it to `size`.

    $ out/thumbcrop batch photos.csv --limit 1 > batch.csv
    $ cat batch.csv
    row,name,crop,flip,turn,size
    3,ann.jpg,1000x3000+2850+0,no,270,600x200

**5. Record what you made.** Put the header, and the lines that you really made, in a file, which is
called DONE. Here that's the whole batch. They're then no longer listed.

    $ cp batch.csv done.csv
    $ out/thumbcrop record photos.csv done.csv > photos.new && mv photos.new photos.csv
    $ out/thumbcrop stale photos.csv
    name,size,old_crop,old_lost_percent,new_crop,new_lost_percent
    team.jpg,200x200,3000x3000+300+0,19.44,3000x3000+700+0,16.67

**6. Repeat steps 4 and 5 until the list is empty.**

    $ out/thumbcrop batch photos.csv > batch.csv
    $ cat batch.csv
    row,name,crop,flip,turn,size
    2,team.jpg,3000x3000+700+0,no,180,200x200
    $ cp batch.csv done.csv
    $ out/thumbcrop record photos.csv done.csv > photos.new && mv photos.new photos.csv
    $ out/thumbcrop stale photos.csv
    name,size,old_crop,old_lost_percent,new_crop,new_lost_percent

Read [the limits](#limits) before you use it on a real catalog.

## The commands

`crops`, `stale` and `batch` each print a *report*, while `record` and `pin` print the catalog. None
of them changes a file. To read a file from standard input, give `-` as its name, though not for both
of `record`'s files.

**`crops CATALOG`** says how to make every thumbnail, and how much of its mark that loses.

    $ out/thumbcrop crops photos.csv
    name,crop,flip,turn,size,lost_percent
    harbor.jpg,3000x3000+1000+0,no,0,200x200,0.00
    team.jpg,3000x3000+700+0,no,180,200x200,16.67
    ann.jpg,1000x3000+2850+0,no,270,600x200,0.00

**`stale CATALOG`** lists each thumbnail whose crop, flip, turn or size would be different today. It
compares a row with its record, or else with what the old module makes of it. The one whose old crop
loses the greatest share of today's mark comes first, and equal losses are in the catalog's order.

**`batch CATALOG`** says how to make the thumbnails that `stale` lists, in that order. `row` is 1 for
the catalog's first thumbnail.

- `--gains-only` leaves out each one whose flip, turn and size are already right, whose old crop has
  the new one's width and height, and whose new crop keeps no more marked pixels than the old.
- `--limit N` prints the first N of what remains.

**`record CATALOG DONE`** replaces the record of each row in DONE, and changes no other cell. DONE has
`batch`'s six columns, and any others are ignored. Its columns and lines may be in any order. It's
refused if a `row` doesn't exist or comes twice, a `name` isn't that row's, or a record can't hold a
value. The message then says `DONE`, and gives the line. A pinned row may be edited between `batch`
and `record`, but keep the rows in their places, since a line finds its row by number.

**`pin CATALOG`** gives each row with no record one that has the old module's crop, and today's flip,
turn and size. Every other cell keeps its exact text, existing records included, so it's safe to pin
again. It changes no report.

Both spell a new record as `crops` would, and add its four columns at the end if they were missing.

Every command checks the whole catalog, and exits with 1 for a mistake in a file. It exits with 2 for
a wrong command or a file that can't be read, and 3 if the output couldn't be written. A closed pipe,
as with `| head`, ends it quietly with 141, and a panic with 101.

A report on a million rows with short names takes up to 10 seconds and 600 MB, and so does pinning
them. Recording a million lines takes about 2 seconds.

## The catalog

| Columns | What they hold |
|-|-|
| `name` | This is a label for the thumbnail, and can't be empty. |
| `width`, `height` | These count the picture's pixels, as they're stored in its file. |
| `orientation` | This is its EXIF orientation, from 1 to 8. |
| `mark_x`, `mark_y`, `mark_width`, `mark_height` | This area should stay visible. It's measured from the top left of the **upright** picture. |
| `box_width`, `box_height` | This is the size that the thumbnail was asked to fill. |
| `jpeg_block` (optional) | This is the side of the picture's [JPEG blocks](#jpeg-blocks), from 1 to 64, or is empty if it has none. |
| `made_crop`, `made_flip`, `made_turn`, `made_size` (optional) | These are the record of how the existing thumbnail was made. |

Sides go from 1 to 2,147,483,647. Columns may be in any order, and others are ignored. The header
has each of the ten required columns once, `jpeg_block` once at most, and the four of a record once
each or not at all. A name that differs from an optional column's only in the case of its ASCII
letters, or in spaces or tabs around it, such as `JPEG_block`, is a mistake, even beside the right
name. The message gives the right spelling.

A row fills all four cells of its record, in the forms that `crops` prints, or leaves them all empty
if the old module made its thumbnail. No number in a record may be above 2,147,483,647.

## How a crop is chosen

The old module, in thumbs/, still chooses each thumbnail's size. That's the box, or a smaller one of
the same shape if the picture is too small.

The crop is the largest of that shape. One side spans the picture, and the other is rounded to the
nearest pixel, with a half rounded up. It's centered on the mark as nearly as the picture allows. Of
two places that are equally near, it takes the one toward the upright top left.

A loss is the share of today's marked area that a crop leaves out. It's printed to the nearest
hundredth of a percent, except that 0.00 and 100.00 are kept for none and all.

### JPEG blocks

A JPEG is stored in blocks, usually of 8 or 16 pixels, and a crop that starts at the corner of one
can be copied out without compressing it again. So a row's `jpeg_block` moves today's crop left and
up until its X and Y are multiples of the block. With 16, `300x300+63+0` becomes `300x300+48+0`.

**The marked area comes first.** If that move would lose more of the mark, the crop stays where it
is, even if a block to its right or below it would do. So check a crop's X and Y before you count on
copying it out.

A block doesn't move an old crop, or one in DONE. So giving a row a block can put it on the list,
though `--gains-only` leaves it out if that's all that has changed.

## Limits

**An edit that was made before pinning can't be noticed.** A row with no record is compared with what
the old module would make of it as it is now, so its loss may be wrong, or it may not be listed. Pin
the catalog before you change any row's picture, orientation, mark or box, and again after adding
rows whose thumbnails the old module made.

**A replaced picture isn't always noticed,** since a record doesn't say which picture it was cut from.

- If the old crop doesn't fit inside the new picture, the thumbnail is listed with an empty
  `old_crop` and a loss of 100.00, and `--gains-only` keeps it.
- If it fits, but has a different width or height from today's crop, it's listed and kept too. But
  its loss is measured as if the picture were the same, so it may be far down the list.
- If it fits, and has today's width, height, flip, turn and size, the replacement is missed, so make
  that thumbnail again yourself. This happens with a picture of the same dimensions, or when 800x300
  replaces 400x300 for a square thumbnail. It's listed only if today's crop has moved, and then
  `--gains-only` leaves it out unless the new crop keeps more of the mark.
- On a row that had no record, any replacement is missed.

**Only one person at a time may save the output of `record` or `pin` over the catalog.** If two do it
together, the first one's records are lost. The `mv` also resets the catalog's permissions, and if
the catalog is a link, it replaces the link and leaves the real file as it was.

**Two rows of one name that change places between `batch` and `record` get each other's records.**

**Two bare quotes in an ignored column can hide rows.** Ditto marks, for example, are valid CSV, and
the rows that they enclose become part of one cell. There's no warning.

**A file that's cut off inside its last number may be accepted,** as when 100 is read as 10.

## What's proved

Stet proves these for every input.

**The crops**
- A new crop lies inside the picture, and is at least one pixel in each direction.
- It keeps every marked pixel whenever a crop with exactly the thumbnail's proportions could. In
  every case, no crop of the same size keeps more of them.
- Its shape, its place, its move to a block, and each loss are [as above](#how-a-crop-is-chosen).
- Flipping and turning it as printed puts each pixel where the EXIF standard says that it's seen.

**The output,** whenever a command other than `--help` exits with 0
- `crops` has a line for every row, in order, with that row's own values and the Go module's size.
- `stale` has each thumbnail that differs from its record, or else from the Go module's crop, once,
  and no other. They're ranked by their exact losses, with ties in the catalog's order. An old crop
  that isn't inside the picture has lost all of the mark.
- `batch` has that same list, less just what `--gains-only` and the limit leave out.
- `record` takes a record from every line of DONE, each for a different row that has that line's
  name. `pin` gives the old module's crop, with today's flip, turn and size, to just the rows that
  had no record. Both keep every other cell's text and place.
- A line from `batch` reads back as exactly today's crop, flip, turn and size, and a record doesn't
  change those, as long as the Go module gives the same size again.

**The files**
- A catalog is refused if its header breaks [the rules above](#the-catalog), or if a row isn't as long
  as the header. A number in plain digits is read from under its own column's name.
- A catalog is never refused if it's valid CSV in UTF-8 that follows those rules, with its numbers in
  plain digits, and each mark inside its upright picture and not empty.
- DONE is never refused if it's valid CSV in UTF-8 with the six columns once each, and each line is as
  long as the header, with a different `row` in plain digits, that row's name and a whole record as
  `crops` prints one.
- If either file is refused, the command prints nothing on standard output, and exits with 1.

The program's own arithmetic never overflows. The proofs take as given Stet's libraries, which read
the command line and the files, split CSV into cells and write the output. They also take whatever
the Go module answers, and say nothing of a run that panics or runs out of memory. They're about what
the catalog says, so [the limits](#limits) still apply.

The Go module's answers are checked on every call. If a side or an offset is out of range, an old
crop is outside its picture, or the module crashes, the command panics.

## What's only tested

Only tests show that:

- The Go module and src/legacy.go give the right sizes and old crops, and the same on every run.
- What was recorded from a batch is no longer listed, and the rest is listed as before.
- Pinning changes no report, and a row that's pinned and then edited is compared with how it was made.
- `--limit`, and a number that isn't in plain digits, such as `400.0`, are read correctly.
- An empty name, a turn that's empty or isn't a number, a block that's above 64 or isn't a number,
  and text that isn't UTF-8 or valid CSV are refused.
- The names in a report's header, the quoting and line ends from `record` and `pin`, the messages and
  their line numbers, and exit codes 2 and 141 are right.

The tests compare every command with a model that moves real pixels, on pictures with sides up to 16.
test/large.py compares the built program with a reference in Python, on 215,000 rows with sides up to
the limit, and test/million.py records a million lines. test/readme.py runs this page's commands.

To check all of it, run `stet prove --thorough`, and then `stet test --thorough --scripts`.
