# Notes

## Open questions
- **Is the marked area drawn on the upright picture?** The spec doesn't say. We assume so, since
  that's the picture that an editor sees. Dimensions and crops are in the file's stored pixels.
- **Is a thumbnail worth making again if its crop moves, but no more of the marked area is kept?**
  The spec only rules out identical geometry, so these are listed too. The list gives the loss before
  and after, so that they can be skipped.
- **Is the loss a share, or a count of pixels?** We rank by the share of the marked area that the
  stored thumbnail lost, so that large photographs don't crowd out small ones.
- **What is "the required shape"?** Whole pixels can seldom give it exactly. We take it to be the
  proportions of the size that the old module chose, and round one side of the crop.

## Rules that must always hold
1. A crop lies inside the picture, and is at least one pixel in each direction.
2. The marked area stays whole whenever a crop of the required shape can hold it, however the
   picture is flipped or turned. When none can, the crop keeps as much of it as possible.
3. A crop has the thumbnail's shape to the nearest pixel, so nothing looks stretched.
4. A thumbnail keeps the size that the old module chose for it.
5. A thumbnail with identical geometry is never listed for regeneration, and every other one is.
6. A thumbnail that lost more of its marked area is listed before one that lost less.

## Other rules
- A crop is the largest of its shape, centered on the marked area, and then moved just enough to lie
  inside the picture. If it's half a pixel off center, that's toward the upright picture's top left.
- A crop's side that falls exactly between two whole pixels is rounded up.
- A loss is printed to the nearest hundredth of a percent, with a half rounded up. But only no loss
  at all prints as 0.00, and only a total one as 100.00.
- A marked area that's missing, empty or partly outside the upright picture is refused, not trimmed.
- A name is only a label. Each row is a thumbnail of its own, even if its name is repeated.
- Blank lines in a catalog are skipped.
- The first bad row stops the run, and nothing is printed, so a list is never quietly incomplete.
- Thumbnails that lost equal shares are listed in the catalog's order.
