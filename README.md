# thumbcrop

Works out thumbnail crops that keep a picture's marked area visible, and lists the stored thumbnails
that need to be made again, in batches if you like. It works only with coordinates, and never opens
a picture.

The website's older Go module, in thumbs/, still chooses each thumbnail's size: the requested box,
or a smaller one of the same shape if the picture is too small. Its crops can miss the mark on a
flipped or turned picture, so this command replaces them, and compares the old with the new.

## Running it

Build it with Stet and Go 1.23 or later. Keep the folder out/ together, since it has the Go half.

    stet release -o out/thumbcrop

A catalog is a CSV file with a row for each stored thumbnail:

    cat > photos.csv <<END
    name,width,height,orientation,mark_x,mark_y,mark_width,mark_height,box_width,box_height
    harbor.jpg,4000,3000,1,2900,1200,600,500,200,200
    team.jpg,4000,3000,3,0,1000,3600,1000,200,200
    ann.jpg,4000,3000,8,1000,200,800,900,600,200
    END

| Columns | Meaning |
|-|-|
| `width`, `height` | The picture's pixels, as they're stored in its file |
| `orientation` | Its EXIF orientation, from 1 to 8 |
| `mark_…` | The area that should stay visible, from the top left of the **upright** picture |
| `box_…` | The size that the thumbnail was asked to fill |
| `jpeg_block` | Optional: the side of the picture's [JPEG blocks](#jpeg-blocks), or empty if it has none |
| `made_…` | Optional: the [record](#records) of how the stored thumbnail was made |

Sides go from 1 to 2,147,483,647. Columns may be in any order, and others are ignored. To read
standard input, give `-` as the file.

A name that differs from an optional column's only in the case of its ASCII letters, or in spaces or
tabs around it, such as `JPEG_block`, is a mistake for every command, even beside the right name. The
message gives the right spelling.

`stale` lists the thumbnails that would be made differently today, starting with the one that lost
the greatest share of its marked area. A crop is `WIDTHxHEIGHT+X+Y`, in **stored** pixels.

    $ out/thumbcrop stale photos.csv
    name,size,old_crop,old_lost_percent,new_crop,new_lost_percent
    ann.jpg,600x200,1000x3000+150+0,100.00,1000x3000+2850+0,0.00
    team.jpg,200x200,3000x3000+300+0,19.44,3000x3000+700+0,16.67

`crops` says how to make every thumbnail: cut out `crop`, flip it from left to right if `flip` says
so, turn it clockwise by `turn` degrees, and scale it to `size`.

    $ out/thumbcrop crops photos.csv
    name,crop,flip,turn,size,lost_percent
    harbor.jpg,3000x3000+1000+0,no,0,200x200,0.00
    team.jpg,3000x3000+700+0,no,180,200x200,16.67
    ann.jpg,1000x3000+2850+0,no,270,600x200,0.00

It exits with 1 for a mistake in a file, 2 for a wrong command or a file that can't be read, and 3
if the output couldn't be written. A closed pipe, as with `| head`, ends it quietly with 141, and a
panic with 101. A report on a million rows with short names takes 5 to 10 seconds and up to 600 MB,
and so does pinning them. Recording a million lines takes about 2 seconds.

## JPEG blocks

A JPEG is stored in blocks, usually of 8 or 16 pixels, and a crop that starts at the corner of one
can be copied out without compressing it again. A catalog may have the column `jpeg_block` once. Each
cell is empty or a whole number from 1 to 64, and anything else is a mistake for every command.

A block moves today's crop left and up until its X and Y, in stored pixels, are multiples of the
block. With 16, `300x300+63+0` becomes `300x300+48+0`.

**The marked area comes first.** If moving a crop would lose more of the mark, it stays where it is.
So check a crop's X and Y before you count on copying it out.

A block doesn't move an old crop, or one in DONE. So giving a row a block can put it on the list,
though `--gains-only` leaves it out if that's all that has changed.

## Pin before you edit

A row with no [record](#records) is compared with what the old module would make of it as it is now.
So **pin the catalog before you change any row's picture, orientation, mark or box,** and again after
adding rows whose thumbnails the old module made.

    $ out/thumbcrop pin photos.csv > pinned.csv
    $ cat pinned.csv
    name,width,height,orientation,mark_x,mark_y,mark_width,mark_height,box_width,box_height,made_crop,made_flip,made_turn,made_size
    harbor.jpg,4000,3000,1,2900,1200,600,500,200,200,3000x3000+1000+0,no,0,200x200
    team.jpg,4000,3000,3,0,1000,3600,1000,200,200,3000x3000+300+0,no,180,200x200
    ann.jpg,4000,3000,8,1000,200,800,900,600,200,1000x3000+150+0,no,270,600x200

Use that file as the catalog from then on. Don't send the output straight to photos.csv, which the
shell would empty before it's read. The examples below edit no row, so they go on with photos.csv.

`pin` gives each row with no record one for how the old module made it: its old crop, which no block
moves, with today's flip, turn and size. Every other cell keeps its exact text, existing records
included, so it's safe to pin again. It changes nothing that `crops`, `stale` or `batch` prints.

**An edit that was made before pinning can't be noticed,** since `pin` takes the row as it finds it.

## Working through the list

1. Ask for a batch. It has the thumbnails that `stale` lists, in that order. `row` is 1 for the
   catalog's first thumbnail, and the rest is as in `crops`.

       $ out/thumbcrop batch photos.csv --gains-only --limit 1 > batch.csv
       $ cat batch.csv
       row,name,crop,flip,turn,size
       3,ann.jpg,1000x3000+2850+0,no,270,600x200

   `--gains-only` leaves out each one whose flip, turn and size are already right, whose old crop
   has the new one's width and height, and whose new crop keeps no more marked pixels than the old.
   `--limit N` prints the first N of what remains.

2. Make the thumbnails. Put the header, and the lines that you really made, in a file, in any order.
   That file is DONE. If you made them all:

       $ cp batch.csv done.csv

3. Record them. `record` prints the catalog with their records in it, and changes no other cell.
   Don't send that straight to photos.csv, which the shell would empty before it's read.

       $ out/thumbcrop record photos.csv done.csv > photos.new && mv photos.new photos.csv
       $ cat photos.csv
       name,width,height,orientation,mark_x,mark_y,mark_width,mark_height,box_width,box_height,made_crop,made_flip,made_turn,made_size
       harbor.jpg,4000,3000,1,2900,1200,600,500,200,200,,,,
       team.jpg,4000,3000,3,0,1000,3600,1000,200,200,,,,
       ann.jpg,4000,3000,8,1000,200,800,900,600,200,1000x3000+2850+0,no,270,600x200

   Either file may be `-`, but not both. DONE is read by the catalog's rules. It's refused if a
   `row` doesn't exist or comes twice, a `name` isn't that row's, or a record can't hold a value.
   The message then says `DONE`, and gives the line. A pinned row may be edited between steps 1 and
   3, but keep the rows in their places, since a line finds its row by number.

4. They're no longer listed. Go back to step 1, until a batch has only its header.

       $ out/thumbcrop stale photos.csv
       name,size,old_crop,old_lost_percent,new_crop,new_lost_percent
       team.jpg,200x200,3000x3000+300+0,19.44,3000x3000+700+0,16.67

### Records

A catalog has each of `made_crop`, `made_flip`, `made_turn` and `made_size` once, or none of them.
A row fills all four, in the forms that `crops` prints, or none if the old module made its
thumbnail. No number may be above 2,147,483,647.

A row with a record is listed whenever its crop, flip, turn or size differs from today's, as when
its mark has moved. Its old crop is the recorded one, and the loss is of today's mark. If that crop
isn't inside the picture, the picture was replaced, so `old_crop` is empty and the loss is 100.00.

### Replaced pictures

A record doesn't say which picture it was cut from, so the catalog can't always tell that one was
replaced. If the old crop doesn't fit inside the new picture, or has a different width or height from
today's crop, the thumbnail is listed and `--gains-only` keeps it. In the second case, its loss is
measured as if the picture were the same, so it may be far down the list.

These replacements are still missed, so make their thumbnails again yourself:

- **One that leaves the crop's width and height as they were,** with the old crop still inside it
  and the same flip, turn and size. That includes a picture of the same dimensions, and one that's
  longer only along the side that's cut, as when 800x300 replaces 400x300 for a square thumbnail. If
  today's crop is in the same place, it isn't listed at all. If it has moved, it's listed, but
  `--gains-only` leaves it out unless the new crop keeps more of the mark.
- **Any on a row that had no record** when its picture was replaced. [Pin](#pin-before-you-edit) first.

## What's proved

For every picture, orientation, marked area, size and block:

- A new crop lies inside the picture, and is at least one pixel in each direction.
- It's the largest crop of the thumbnail's shape. One side spans the picture, and the other is
  rounded to the nearest pixel, with a half rounded up.
- With no block, it's centered on the mark as nearly as the picture allows. Of two places that are
  equally near, it takes the one toward the upright top left.
- A block moves that crop left and up to the nearest multiples, unless it would lose more marked
  pixels there, and then leaves it alone. Its width and height never change.
- It keeps every marked pixel whenever a crop with exactly the thumbnail's proportions could. In
  every case, no crop of the same size keeps more of them.
- Cutting it out, and flipping and turning it as printed, puts each of its pixels where the EXIF
  standard says that it's seen.
- A loss, old or new, is the share of today's marked area that the crop leaves out. It's printed to
  the nearest hundredth of a percent, except that 0.00 and 100.00 are kept for none and all.

For every catalog, if the command exits with 0 (other than for `--help`):

- The header has each of the ten columns once, `jpeg_block` once at most, and the four of a record
  once each or not at all. No name differs from one of those five only in its ASCII case or the
  spaces and tabs around it. Every row is as long as the header.
- For a report or `pin`, each row below the header became one thumbnail, with exactly that row's
  name. Each number in plain digits is the one under its column's name, and the size is the one that
  the Go module gave. Its record is the one in its four cells, and it has none only if they're all
  empty. It has a block exactly when it has a `jpeg_block` cell that isn't empty.
- `crops` printed a header and a line for each thumbnail, in the catalog's order, and nothing else.
- `stale` compared each thumbnail with its record, or else with the crop that the Go module gave for
  it. It left out those whose crop, flip, turn and size are all today's, and printed a header and
  each of the others once. A recorded crop outside the picture counted as losing all of the mark.
- None of those lost a greater share of its marked area than one above it, compared exactly, and
  equal losses are in the catalog's order.
- `batch` printed a header and that same list, less just what `--gains-only` and the limit leave out.
  `--gains-only` left out none whose old crop has a different width or height from today's.
- Each line has its own thumbnail's values, in the order of the columns above.
- `record` took a record from every line of DONE. Each was for a different row, which exists and has
  that line's name. If `row` is in plain digits, it's that row.
- Read back as CSV, what `record` printed has the catalog's rows in order, and its columns, with the
  four added at the end if they were missing. The rows in DONE have their new records, spelled as in
  `crops`. Every other cell has its exact text, or is empty if it was added.
- What `pin` printed reads back in the same way, with new records in just the rows that had none.
  Each has the crop that the Go module gave for its row, and today's flip, turn and size.

A line from `batch` has today's crop, flip, turn and size, and as a record it reads back as exactly
those. A record doesn't change today's values, as long as the Go module gives the same size again.
That's why a recorded line is no longer listed, though the whole round is only tested.

A catalog is never refused if all of these hold:

- It's valid CSV in UTF-8, with a header as above, and every row is as long as the header.
- Each row has a name, numbers in plain digits that are in range, and a marked area that's inside the
  upright picture and isn't empty.
- Any `jpeg_block` cell is empty, or from 1 to 64 in plain digits.
- Any record has all four cells empty, or all four in the forms that `crops` prints.

DONE is never refused if it's valid CSV in UTF-8, its header has each of `batch`'s six columns once,
and each line is as long as the header, with a different `row` in plain digits, that row's name, and
a record in those forms.

If either file is refused, the command prints nothing on standard output, and exits with 1. Its own
arithmetic never overflows.

## Where the proofs stop

They take Stet's own libraries as given, which read the command line and the file, split CSV into
cells, and quote and write the output. They also take whatever the Go module answers, and say
nothing of a run that panics or runs out of memory.

Those answers are checked on every call: sides and offsets have to be in range, and an old crop has
to be inside its picture. If one isn't, or the module crashes, the command panics.

The proofs are about what the catalog says, so the list can miss or misjudge a stored thumbnail:

- With no record, the old crop and size are worked out from the row as it is today. If its mark, box
  or picture has changed since the thumbnail was made, its loss may be wrong, or it may not be listed.
  `pin` records those same values, so it only helps with later edits.
- A loss counts a picture as replaced only if its recorded crop no longer fits inside it, and
  [some replacements](#replaced-pictures) are missed altogether.

## What's only tested

- The Go module and src/legacy.go, so that the sizes and the old crops are the right ones, and the
  same on every run.
- How a number is read if it isn't in plain digits, such as `400.0`.
- That an empty name, a turn that's empty or isn't a number, a block that's above 64 or isn't a
  number, or text that isn't UTF-8 or valid CSV, is refused.
- That after a whole round, what was recorded is no longer listed and the rest is listed as before.
- That pinning changes no report, and that a row that's pinned and then edited is compared with how
  it was made before the edit.
- How `--limit` is read, and the quoting and line ends of what `record` and `pin` print.
- The names in a report's header, the error messages and their lines, and exit codes 2 and 141.

The three reports, `pin` and the whole round are compared with a model that moves real pixels, on
pictures with sides up to 16, with and without records and blocks. The built program's reports are
compared with a reference in Python, which works out the sizes and old crops for itself, on 215,000
rows with sides up to the limit. Half of that batch is then recorded, the other rows are pinned, and
a seventh of the rows are tried again with blocks. Another script records a million lines.
