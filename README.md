# fit-sticker

Fits a translucent PNG sticker under a byte cap, and keeps it looking right on light and dark chat
backgrounds.

    $ stet build -o tmp/fit-sticker
    $ tmp/fit-sticker samples/jelly.png tmp/fitted --cap 8K
    tmp/fitted/jelly.png: 7,919 bytes (cap 8,000), error 2.49 (limit 4.00), worst pixel 20.14
    previews: tmp/fitted/jelly.on-light.png tmp/fitted/jelly.on-dark.png

    $ tmp/fit-sticker samples/jelly.png tmp/fitted --cap 3K
    fit-sticker: samples/jelly.png is refused: the smallest size reached within the error limit of 4.00 is 5,042 bytes, and the cap is 3,000

The sample starts at 47,854 bytes. On four cores with AVX-512, a 360 × 360 sticker like it takes about
0.2 s and 20 MB, and one of 1024 × 1024 from 0.4 to 1 s and 45 MB. With only AVX2 it's about a third slower.

| Option | Meaning |
|-|-|
| `--cap SIZE` | The most bytes that the file may have. `20K` is 20,000, and `20KiB` is 20,480. Required. |
| `--max-error LEVEL` | The artist's error limit, 4 by default. At 2, bands in a gradient are faint, and at 5 they're plain to see. |
| `--light COLOR`, `--dark COLOR` | The chat's backgrounds, as solid CSS colors. They're `#ffffff` and `#1a1a1a` by default. |

It exits with 0 if the sticker fits, 1 if it's refused, 2 for a bad option or input, and 3 if it
can't write.

**The error** is in the 255 steps of a color channel. A pixel's error is
√((3·red² + 4·green² + 2·blue²) / 9), from the differences in what's shown on whichever background is
worse. The sticker's is the root mean square of that over the pixels that aren't fully clear,
rounded up to two places.

## How it works
1. src/palette.stet builds palettes of 4 to 256 colors with alpha, by how they look on both backgrounds.
2. src/rows.stet finds a shortest path along each row, through single pixels, runs and copies of the
   row above. A step costs its error plus a price for its bits. The search itself is in
   src/paths.stet, which leaves out the entries that are too far from a pixel to matter.
3. src/drafts.stet moves each entry to suit the pixels that it got, drops those that aren't worth
   their bits, and searches the rows again.
4. src/bisection.stet bisects on the price, and src/search.stet keeps the file with the least error
   under the cap. It also tries full color, with PNG's filters and without. Another program's
   full-color file may be smaller than both: samples/flat360.png has 10,516 bytes, and needs a cap
   of 10,816 to lose nothing.
5. src/sticker.stet reads that file back and checks it. src/png and src/zlib are the codecs.

The plain_*.tests files have slow, simple versions of the palettes, the row search and the compressor,
which the fast ones have to match exactly. To time a build on a set of 30 stickers:

    $ python3 bench/draw.py tmp/set
    $ python3 bench/run.py tmp/fit-sticker tmp/set

## What's proved, checked and tested
`stet prove --thorough` checks the proofs, and `stet test --thorough --scripts` runs all the tests.
The scripts need Python 3, and are too slow without `--thorough`.

**Proved, for every input.** These say nothing about a run that crashes or never ends, unless that's
their subject. Nor do they cover running out of memory.
- A fitted sticker is never larger than the cap.
- What's fitted is the picture that was read from the artist's file, with the options given.
- Nothing is written until a sticker has been fitted. Then only its file and its two previews are
  saved, with the file last. If a run succeeds, all three were saved. Each gets its own ending, but
  that the rest of its name is the original's is only tested.
- Nothing is saved to a path unless the system has said that it isn't the original. Another program
  could still change that in between.
- Two pictures that differ only under their clear pixels get the same sticker, byte for byte, or the
  same refusal, on any numbers of cores.
- The sticker's error is measured by the formula above, which src/formula.stet spells out.
- If one of the command's two full-color files fits, the sticker is accepted, and the draft that's
  chosen has no error.
- A refusal names the size of a file that was really made, which is above the cap, and has passed
  the same last check as a fitted one. It's the smallest of the drafts that are chosen from.
- The compressor only gives up on a stream that would be over its limit, and the size that it
  reports then is below the finished stream's.
- No file can crash or hang the PNG reader.
- These can't crash either: measuring errors, grouping a palette's entries, the filters, the Huffman
  codes and the block writer. Nor can compressing a block, apart from the functions that
  `write_block` lists in src/zlib/deflate.stet, which are most of the match finder and the parser.

**Checked on every run.** The row search and the PNG writer aren't proved, so their work is checked.
- Each draft is compared with the original, and passed over if it lost a clear or a solid pixel or
  is over the error limit.
- The last check reads the chosen file back: its width and height are the same, clear pixels are
  still clear, solid ones are still solid, and the error is within the limit. If that failed, the
  command would stop and write nothing.

It's proved that no sticker gets past these checks. It's also proved that the search never trips the
last one, which can only fail if a file reads back as another picture than it was written from.

**Only tested:**
- That the reader gets the right pixels from a file, that the files written are valid PNG and read
  back as they should, and that a preview's pixels show the sticker. The scripts in test/ check
  these with a separate reader.
- That the rest of the search and the writer never crashes or hangs. That's the palettes, the row
  search, the listed functions, and the code that joins all of the parts. test/odd_pictures.py looks
  for such a crash, and can be run for longer.
- That no draft loses a clear or a solid pixel in the first place, and that a picture of up to 256
  colors has a palette draft with no error.
- That two runs which write the same names at once leave one run's sticker and previews.
- That each row's path is as cheap as a plain search's, and that the fast code gives the same bytes
  as the plain versions.
- That a sticker is accepted exactly when the cap is at least the size that a refusal names, and that
  with that cap it gets a file of just that size. This includes gathering the drafts to choose
  from, and finishing those that were given up too soon. The size isn't the smallest possible.
  A larger cap or a tighter error limit tries other prices, and now and then gives a file that's a
  few bytes smaller.
- Reading the options, working out the files' names, the messages, the worst pixel's error and the
  exit codes.
