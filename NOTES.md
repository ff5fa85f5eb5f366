# Notes

## Rules that must always hold
1. A crop lies inside the picture, and is at least one pixel in each direction.
2. The marked area stays whole whenever a crop of the required shape can hold it, however the
   picture is flipped or turned, and whatever its block. When none can, no other crop of its size
   keeps more of it.
3. A crop has the thumbnail's shape to the nearest pixel, so nothing looks stretched.
4. A thumbnail keeps the size that the old module chose for it.
5. A thumbnail is listed for regeneration exactly when today's crop, flip, turn or size differs from
   how it was made. That's its record, however the row has been edited since. With no record, it's
   what the old module makes of the row.
6. A thumbnail that lost a greater share of its marked area is listed before one that lost less.
7. `--gains-only` never leaves out a thumbnail whose old crop has a different width or height from
   today's.
8. Once lines from `batch` are recorded in the catalog that they came from, those thumbnails are no
   longer listed, and all the others are listed as before.
9. `record` changes no cell but the records of the rows in DONE, and `pin` none but the empty records.
10. Records never change what `crops` prints, and pinning doesn't change `stale` or `batch` either.
11. A block only ever moves today's crop for its own row. It never changes that crop's width or
    height, the flip, the turn, the size or an old crop. An empty cell is the same as no column.
12. A column whose name differs from `jpeg_block` or a record's column only in ASCII case, or in the
    spaces and tabs around it, is never ignored. The catalog is refused.

## Other rules
SPEC.md and README.md don't give these.

### Crops and losses
- A crop never grows by a rounding to hold the mark, so a 160x90 thumbnail of a 1366x768 picture is
  cut to 1365x768.
- A loss that falls exactly between two hundredths of a percent is rounded up.

### Reading either file
- Blank lines are skipped, and aren't counted in `row`. The last line needs no line break.
- Columns that are ignored may share a name. A file that repeats one that's read is refused, and
  the message names it.
- A number may have spaces around it, a sign, and a fraction of zeros, as in `400.0`. But `400.000`
  is refused, since it may mean 400 thousand. DONE's `row` is spelled like any other number.
- A recorded crop or size may have leading zeros, but no spaces, signs or fractions. A recorded flip
  is exactly `yes` or `no`.
- A cell of spaces isn't empty, so it's refused as a block or as part of a record.

### The catalog
- A marked area that's missing, empty or partly outside the upright picture is refused, not trimmed.
- A name is only a label. Each row is a thumbnail of its own, even if its name is repeated.
- Names are printed exactly, even one that a spreadsheet would run, such as `=1+1`.

### The commands
- `--limit` takes any number of digits, with or without a `+`. So `2.0` is a wrong command.
- DONE needs its header even if it has no lines.
- `record` doesn't compare a line with today's crop, or with the picture. `stale` does that later.
- `record` and `pin` drop blank lines and a byte-order mark, since they aren't cells.

### Which mistake is reported
- `record` reports a file that can't be read first, then a mistake in the catalog, and then one in
  DONE. A bad record in the catalog is a mistake even if DONE would replace it.
- A file that isn't UTF-8 is refused for that, before any of its rows is looked at. The message
  gives the line of the first bad byte.
- If several optional columns are misspelled, the message names the first.
- The first bad row stops the run, so no row is quietly left out. Of two lines in DONE for the same
  row, the second is the bad one.
- A message about a bad row, or a header that isn't valid CSV, gives the line on which it starts. If
  bad CSV only shows on a later line, that line is given second.
