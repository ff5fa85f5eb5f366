# Notes

## Open questions
- **Is the marked area drawn on the upright picture?** The spec doesn't say. We assume so, since
  that's the picture that an editor sees. Dimensions and crops are in the file's stored pixels.
- **Is a thumbnail worth making again if its crop moves, but no more of the marked area is kept?**
  The spec only rules out identical geometry, so these are listed too. The list gives the loss
  before and after, so that they can be skipped.
- **Is the loss a share, or a count of pixels?** We rank by the share of the marked area that the
  stored thumbnail lost, so that large photographs don't crowd out small ones. What a new crop would
  win back plays no part, so one that loses 74% either way is above one that goes from 50% to none.
- **What is "the required shape"?** Whole pixels can seldom give it exactly. We take it to be the
  proportions of the size that the old module chose, and round one side of the crop. So a 160x90
  thumbnail of a 1366x768 picture that's marked all over is cut to 1365x768, and loses a column. The
  alternative is to let a crop grow to hold the mark while either side is right to the nearest
  pixel. That would stretch some thumbnails a little, and list some that were never flipped or
  turned.
- **Should a catalog have to end with a line break?** CSV doesn't ask for one, so we don't. But a
  catalog that was cut off inside its last number is then accepted, with a box of 50x5 for 50x50.
  Asking for one would catch that, though not a cut between rows, and refuse some whole files.
- **Will people open the reports, or only programs?** We assume programs, and print each name
  exactly. If visitors choose the names, a spreadsheet may run one such as `=1+1`, and a terminal
  may obey its control characters. Escaping those would change the names that a program looks up.

## Rules that must always hold
1. A crop lies inside the picture, and is at least one pixel in each direction.
2. The marked area stays whole whenever a crop of the required shape can hold it, however the
   picture is flipped or turned. When none can, no other crop of its size keeps more of it.
3. A crop has the thumbnail's shape to the nearest pixel, so nothing looks stretched.
4. A thumbnail keeps the size that the old module chose for it.
5. A thumbnail with identical geometry is never listed for regeneration, and every other one is.
6. A thumbnail that lost more of its marked area is listed before one that lost less.

## Other rules
- A crop is the largest of its shape, centered on the marked area, and then moved just enough to lie
  inside the picture. If it's half a pixel off center, that's toward the upright picture's top left.
- A crop's side that falls exactly between two whole pixels is rounded up.
- A loss is printed to the nearest hundredth of a percent, with a half rounded up. But only no loss
  at all prints as 0.00, and only a total one as 100.00.
- A marked area that's missing, empty or partly outside the upright picture is refused, not trimmed.
- A name is only a label. Each row is a thumbnail of its own, even if its name is repeated.
- Blank lines in a catalog are skipped.
- Columns that are ignored may share a name. A catalog that repeats one that's read is refused.
- A number may have spaces around it, a sign, and a fraction of zeros, as in `400.0`. But `400.000`
  is refused, since it may mean 400 thousand.
- The first bad row stops the run, and nothing is printed, so no row is quietly left out.
- Thumbnails that lost equal shares are listed in the catalog's order.
