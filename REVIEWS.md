# Reviews

## 2027-01-06, at 7422fc8: no bug found

### What I tried, on the built program

- 150,000 rows against a model of my own in exact fractions: every orientation, sides from 1 to the
  limit, marks at the edges, blocks, records that are right, wrong or outside the picture, many ties,
  shuffled columns, and cells with quotes, line breaks and emoji. `crops`, `stale` and `batch` all
  matched, and so did recording half of the batch and listing the rest.
- Odd spellings and the edges of blocks, turns, crops and `--limit`. Byte-order marks, lone CRs, stray
  quotes, text that isn't UTF-8, an empty file, and a catalog joined to itself.
- Files that were cut short, replaced during a run or reached through a link, `batch` piped through
  `record` into `stale`, a full disk and a closed pipe.
- A million rows with blocks: each command took under 7 seconds and 460 MB. A whole round with 20,000
  extra columns, or with a 40 MB name, took about a second.

### For the owner to decide

Each of these follows the rules as they're written, but could hurt a user without a warning. The rows
have README.md's ten columns, in its order.

1. **A moved mark still goes unnoticed on a row with no record.** `a.jpg,400,300,1,0,100,100,100,100,100`
   was cut as `300x300+0+0`. Change its `mark_x` to 300, and the stored thumbnail shows none of the
   mark, yet `stale` lists nothing, since it asks the old module about today's row. A changed box is
   missed too. A row that the old module got right is never in a batch, so it never gets a record.
   Should there be a way to record every row before it's edited?
2. **`--gains-only` can leave out a picture that was replaced by a larger one.**
   `a,800,600,1,0,0,100,100,100,100`, with the record `300x300+0+0,no,0,100x100` from its 400x300
   forerunner, is listed as losing 0.00, and `--gains-only` drops it. The old crop fits, so the
   replacement isn't seen. Should a record say which picture it was cut from?
3. **An optional column that's nearly named right is ignored.** With `JPEG_block`, or a space before
   `jpeg_block`, no crop is moved. With a space before each of the four `made_…` names, no record is
   read, and a thumbnail whose recorded crop loses all of its mark isn't listed. Should those be refused?
4. **Nothing but its X and Y says that a crop is off its block.** With a block of 16,
   `b,400,300,1,68,100,290,100,100,100` gets `300x300+63+0`, since `+48` would cut the mark, though `+64`
   would keep all of it. These are the two open questions in NOTES.md.
5. **A record goes to the wrong row if two rows of one name change places** between `batch` and
   `record`, as NOTES.md warns. With a picture's 100x100 and 200x200 rows swapped, both stayed listed,
   but the one that was never made again showed a loss of 0.00 and not 100.00.

Two more were settled by the ticket on batches, and behave as it says:

- A file that's cut inside its last number is accepted, so a `box_height` of 100 is read as 10.
- A 1366x768 picture that's marked all over loses a column (0.07%) in a 160x90 thumbnail.

## 2027-01-07, at b6a625a: no bug found

### What I tried, where the last review didn't look

- The Go half: missing, killed or paused during a run, and sharing one core or a busy machine. Each
  run gave the right answer, or failed with a message and printed nothing.
- Signals, `nohup`, a terminal, named and nonblocking pipes, closed streams, a reader that stalls,
  a link to the program, an empty environment, odd file names, and repeated or misspelled options.
- 25 rounds on one catalog of 1,500 rows, with pictures, orientations, marks, boxes and blocks edited
  between `batch` and `record`, and each DONE recorded twice. The flips and turns, and which recorded
  rows were listed, in what order and as gains or not, all matched a model that moves real pixels.
- 30,000 pairs of a catalog and a DONE, most with random damage, through `record` and a CSV reader of
  my own. They agreed on every cell, and on what's refused, in which file and, for a row, on which
  line. That holds if bad CSV is blamed on the line where it shows, which is item 1 below.
- A million losses in rising, falling, repeating and equal order (5 seconds each), a round of five
  million rows (up to 41 seconds and 2.3 GB a command), and a round on a 4.5 GB catalog (up to 10
  seconds and 8.6 GB).
- README.md's commands, from `stet release` in a fresh clone. Each printed just what it shows.

### For the owner to decide

The five above still stand. These are smaller. The rows have README.md's ten columns, in its order.

1. **A stray opening quote is blamed on a later line that's good.** Take the rows `a`, `b` and `"c, d"`,
   each followed by `,400,300,3,0,100,100,100,100,100`. In their batch, change line 2's `a` to `"a`.
   `record` rightly refuses it, but says "there's text after a cell's closing quote, on line 4", where
   the next quote is. The ticket on batches asked for "the line of the first bad row", which is 2.
   Should the message give the line on which the row starts?
2. **Two stray quotes can hide rows without a warning.** Add a last column `note`, and give `a` and `b`
   a bare `"` there, as a ditto mark typed by hand. That's valid CSV, with `b` inside `a`'s note, so
   `stale` lists only `a` and exits with 0, though `b` lost all of its mark too.
3. **README.md's step 3 is safe for only one person at a time.** When two people each ran `record`
   before either ran `mv`, the first one's records were lost, and that thumbnail was listed again. The
   `mv` also turned a catalog of mode 600 into 644, and replaced a link, leaving the real catalog as it
   was. Should the instructions say so?
4. **Two refusals are hard to act on in a large catalog.** A name in Latin-1, such as `caf\xe9`, gets
   "the catalog isn't UTF-8" with no line, though DONE gets one. A second `width` column gets "two
   columns have the same name" without the name.
5. **A small limit on file size makes it panic, with a misleading message.** After `ulimit -f 100` in
   bash, `crops` on three rows exits with 101 and "the program has too many open files", even into a
   pipe. With `ulimit -f 1000` it works.
