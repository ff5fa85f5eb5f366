# thumbcrop

Works out thumbnail crops that keep a picture's marked area visible, and lists the stored thumbnails
that need to be made again. It works only with coordinates, and never opens a picture.

The website's older Go module, in thumbs/, still chooses each thumbnail's size: the requested box,
or a smaller one of the same shape if the picture is too small. Its crops can miss the mark on a
flipped or turned picture, so this command replaces them, and compares the old with the new.

## Running it

Build it with Stet and Go 1.23 or later. Keep the folder out/ together, since it has the Go half.

    stet release -o out/thumbcrop

A catalog is a CSV file with a row for each stored thumbnail:

    cat > photos.csv <<END
    name,width,height,orientation,mark_x,mark_y,mark_width,mark_height,box_width,box_height
    harbor.jpg,4000,3000,1,2900,1200,600,500,200,200
    team.jpg,4000,3000,3,0,1000,3600,1000,200,200
    ann.jpg,4000,3000,8,1000,200,800,900,600,200
    END

| Columns | Meaning |
|-|-|
| `width`, `height` | The picture's pixels, as they're stored in its file |
| `orientation` | Its EXIF orientation, from 1 to 8 |
| `mark_…` | The area that should stay visible, from the top left of the **upright** picture |
| `box_…` | The size that the thumbnail was asked to fill |

Sides go from 1 to 2,147,483,647. Columns may be in any order, and others are ignored. To read
standard input, give `-` as the file.

`stale` lists the thumbnails whose crop has changed, starting with the one that lost the greatest
share of its marked area. A crop is `WIDTHxHEIGHT+X+Y`, in **stored** pixels.

    $ out/thumbcrop stale photos.csv
    name,size,old_crop,old_lost_percent,new_crop,new_lost_percent
    ann.jpg,600x200,1000x3000+150+0,100.00,1000x3000+2850+0,0.00
    team.jpg,200x200,3000x3000+300+0,19.44,3000x3000+700+0,16.67

`crops` says how to make every thumbnail: cut out `crop`, flip it from left to right if `flip` says
so, turn it clockwise by `turn` degrees, and scale it to `size`.

    $ out/thumbcrop crops photos.csv
    name,crop,flip,turn,size,lost_percent
    harbor.jpg,3000x3000+1000+0,no,0,200x200,0.00
    team.jpg,3000x3000+700+0,no,180,200x200,16.67
    ann.jpg,1000x3000+2850+0,no,270,600x200,0.00

It exits with 1 for a mistake in the catalog, 2 for a wrong command or a file that can't be read, and
3 if the output couldn't be written. A million rows take about 6 seconds and 330 MB.

## What's proved

For every picture, orientation, marked area and size:

- A new crop lies inside the picture, and is at least one pixel in each direction.
- It spans the picture in one direction, and in the other has the thumbnail's shape to the nearest
  pixel.
- It keeps every marked pixel whenever a crop with exactly the thumbnail's proportions could. In
  every case, no crop of the same size keeps more of them.
- A thumbnail's size is the one that the Go module gave.
- The ranking leaves out every thumbnail whose old and new crops are identical, and has each of the
  others once. None lost a greater share of its marked area than one above it, compared exactly.
- The command's own arithmetic never overflows.

## What's only tested

- The Go module. Its answers are checked on every call to be within the range of sides and offsets.
- Reading the catalog, passing its rows to the proved code, and writing the results, including the
  `flip` and `turn` columns.
- That a crop is centered on the mark, and that equal losses stay in the catalog's order.

Both commands are compared with a model that moves real pixels on small pictures, and the rules are
checked on 200,000 rows with sides up to the limit.
