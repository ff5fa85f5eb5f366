# Notes

## Open questions
None.

## Rules that must always hold
1. A crop lies inside the picture, and is at least one pixel in each direction.
2. The marked area stays whole whenever a crop of the required shape can hold it, however the
   picture is flipped or turned, and whatever its block. When none can, no other crop of its size
   keeps more of it.
3. A crop has the thumbnail's shape to the nearest pixel, so nothing looks stretched.
4. A thumbnail keeps the size that the old module chose for it.
5. A thumbnail with identical geometry is never listed for regeneration, and every other one is. Its
   geometry is its crop, flip, turn and size, as recorded, or else as the old module made it.
6. A thumbnail that lost a greater share of its marked area is listed before one that lost less.
7. Once lines from `batch` are recorded in the catalog that they came from, those thumbnails are no
   longer listed, and all the others are listed as before.
8. Recording changes no cell but the records of the rows in DONE.
9. A catalog without records or blocks gets the same `crops` and `stale` as before there were any,
   unless rule 14 refuses it, and records never change what `crops` prints.
10. A block never changes a crop's width or height, or a thumbnail's flip, turn or size. It never
    moves an old crop, whether that's recorded or the old module's.
11. A row with no block gets the same answers as if there were no such column.
12. Pinning changes no cell but the empty records, and nothing that `crops`, `stale` or `batch`
    prints.
13. However a pinned row's picture, mark, box or block is edited later, it's listed exactly when
    today's crop, flip, turn or size differs from what was pinned.
14. A column whose name differs from `jpeg_block` or a record's column only in ASCII case, or in the
    spaces and tabs around it, is never ignored. The catalog is refused.
15. `--gains-only` never leaves out a thumbnail whose old crop has a different width or height from
    today's.

## Other rules
- A crop is the largest of its shape, centered on the marked area, and then moved just enough to lie
  inside the picture. If it's half a pixel off center, that's toward the upright picture's top left.
- A block then moves the crop left and up, in stored pixels, until its X and Y are multiples of the
  block, unless that would lose more marked pixels. That goes for a mark that's too large, too.
  Such a crop stays where it is, even if a block to its right or below it would keep the mark.
- A `jpeg_block` cell of spaces isn't empty, so it's refused.
- A crop's side that falls exactly between two whole pixels is rounded up. It never grows by a
  rounding to hold the mark, so a 160x90 thumbnail of a 1366x768 picture is cut to 1365x768.
- What a new crop would win back plays no part in the ranking.
- A loss is printed to the nearest hundredth of a percent, with a half rounded up. But only no loss
  at all prints as 0.00, and only a total one as 100.00.
- A marked area that's missing, empty or partly outside the upright picture is refused, not trimmed.
- A name is only a label. Each row is a thumbnail of its own, even if its name is repeated.
- Names are printed exactly, even one that a spreadsheet would run, such as `=1+1`.
- Blank lines are skipped, and aren't counted in `row`. The last line needs no line break.
- Columns that are ignored may share a name. A file that repeats one that's read is refused, and
  the message names it.
- If several optional columns are misspelled, the message names the first.
- A number may have spaces around it, a sign, and a fraction of zeros, as in `400.0`. But `400.000`
  is refused, since it may mean 400 thousand.
- The first bad row stops the run, and nothing is printed, so no row is quietly left out.
- A message about a bad row, or a header that isn't valid CSV, gives the line on which it starts. If
  bad CSV only shows on a later line, that line is given second.
- Thumbnails that lost equal shares are listed in the catalog's order.
- `record` finds a line's row by its number. The name only checks that, so it can't notice that two
  rows of the same name have changed places.
- A recorded crop or size may have leading zeros, but no spaces, signs or fractions. A recorded flip
  is exactly `yes` or `no`. A cell of spaces isn't empty.
- `--limit` takes any number of digits, with or without a `+`. So `2.0` is a wrong command.
- DONE needs its header even if it has no lines. Its `row` is spelled like any other number.
- Of two lines in DONE for the same row, the second is the bad one.
- A file that isn't UTF-8 is refused for that, before any of its rows is looked at. The message
  gives the line of the first bad byte.
- `record` reports a file that can't be read first, then a mistake in the catalog, and then one in
  DONE. A bad record in the catalog is a mistake even if DONE would replace it.
- `record` doesn't compare a line with today's crop, or with the picture. `stale` does that later.
- `record` and `pin` drop blank lines and a byte-order mark, since they aren't cells.
