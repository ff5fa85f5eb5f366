# thumbcrop

Works out thumbnail crops that keep a picture's marked area visible, and lists the stored thumbnails
that need to be made again. It works only with coordinates, and never opens a picture.

The website's older Go module, in thumbs/, still chooses each thumbnail's size: the requested box,
or a smaller one of the same shape if the picture is too small. Its crops can miss the mark on a
flipped or turned picture, so this command replaces them, and compares the old with the new.

## Running it

Build it with Stet and Go 1.23 or later. Keep the folder out/ together, since it has the Go half.

    stet release -o out/thumbcrop

A catalog is a CSV file with a row for each stored thumbnail:

    cat > photos.csv <<END
    name,width,height,orientation,mark_x,mark_y,mark_width,mark_height,box_width,box_height
    harbor.jpg,4000,3000,1,2900,1200,600,500,200,200
    team.jpg,4000,3000,3,0,1000,3600,1000,200,200
    ann.jpg,4000,3000,8,1000,200,800,900,600,200
    END

| Columns | Meaning |
|-|-|
| `width`, `height` | The picture's pixels, as they're stored in its file |
| `orientation` | Its EXIF orientation, from 1 to 8 |
| `mark_…` | The area that should stay visible, from the top left of the **upright** picture |
| `box_…` | The size that the thumbnail was asked to fill |

Sides go from 1 to 2,147,483,647. Columns may be in any order, and others are ignored. To read
standard input, give `-` as the file.

`stale` lists the thumbnails whose crop has changed, starting with the one that lost the greatest
share of its marked area. A crop is `WIDTHxHEIGHT+X+Y`, in **stored** pixels.

    $ out/thumbcrop stale photos.csv
    name,size,old_crop,old_lost_percent,new_crop,new_lost_percent
    ann.jpg,600x200,1000x3000+150+0,100.00,1000x3000+2850+0,0.00
    team.jpg,200x200,3000x3000+300+0,19.44,3000x3000+700+0,16.67

`crops` says how to make every thumbnail: cut out `crop`, flip it from left to right if `flip` says
so, turn it clockwise by `turn` degrees, and scale it to `size`.

    $ out/thumbcrop crops photos.csv
    name,crop,flip,turn,size,lost_percent
    harbor.jpg,3000x3000+1000+0,no,0,200x200,0.00
    team.jpg,3000x3000+700+0,no,180,200x200,16.67
    ann.jpg,1000x3000+2850+0,no,270,600x200,0.00

It exits with 1 for a mistake in the catalog, 2 for a wrong command or a file that can't be read,
and 3 if the output couldn't be written. A closed pipe, as with `| head`, ends it quietly with 141,
and a panic with 101. A million rows with short names take about 6 seconds and up to 400 MB.

## What's proved

For every picture, orientation, marked area and size:

- A new crop lies inside the picture, and is at least one pixel in each direction.
- It spans the picture in the direction that its shape fills first. In the other it has the
  thumbnail's shape to the nearest pixel, with a half rounded up.
- No other place in the picture is nearer to the mark's center, and of two that are equally near, it
  takes the one toward the upright top left.
- It keeps every marked pixel whenever a crop with exactly the thumbnail's proportions could. In
  every case, no crop of the same size keeps more of them.
- Cutting it out, and flipping and turning it as printed, puts each of its pixels where the EXIF
  standard says that it's seen.
- A loss, old or new, is the share of the marked area that a viewer can't see. It's printed to the
  nearest hundredth of a percent, except that 0.00 and 100.00 are kept for none and all.

For every catalog, if the command exits with 0 (other than for `--help`):

- The header has each of the ten columns once, and every row is as long as the header.
- Each row below the header became one thumbnail, with exactly that row's name. Each number in plain
  digits is the one under its column's name, and the size is the one that the Go module gave.
- `crops` printed a header and a line for each thumbnail, in the catalog's order, and nothing else.
- `stale` compared each thumbnail with the crop that the Go module gave for it. It left out those
  whose old and new crops are identical, and printed a header and each of the others once.
- None of those lost a greater share of its marked area than one above it, compared exactly, and
  equal losses are in the catalog's order.
- Each line has its own thumbnail's values, in the order of the columns above.

A catalog is never refused if it's valid CSV in UTF-8, its header has each of the ten columns once,
and each row is as long as the header, with a name, numbers in plain digits that are in range, and a
marked area that's inside the upright picture and isn't empty.

A catalog that's refused prints nothing, and exits with 1. The command's own arithmetic never
overflows.

## Where the proofs stop

They take Stet's own libraries as given, which read the command line and the file, split CSV into
cells, and quote and write the output. They also take whatever the Go module answers, and say
nothing of a run that panics or runs out of memory.

Those answers are checked on every call: sides and offsets have to be in range, and an old crop has
to be inside its picture. If one isn't, or the module crashes, the command panics.

## What's only tested

- The Go module and src/legacy.go, so that the sizes and the old crops are the right ones.
- How a number is read if it isn't in plain digits, such as `400.0`.
- That an empty name, or text that isn't UTF-8 or valid CSV, is refused.
- The names in the output's header, the error messages, and exit codes 2 and 141.

Both commands are compared with a model that moves real pixels, on pictures with sides up to 16.
The built program's whole output is compared with a reference in Python, which works out the sizes
and old crops for itself, on 215,000 rows with sides up to the limit.
