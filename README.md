# fit-sticker

Fits a translucent PNG sticker under a byte cap, and keeps it looking right on light and dark chat
backgrounds.

    $ stet build -o tmp/fit-sticker
    $ tmp/fit-sticker samples/jelly.png tmp/fitted --cap 8K
    tmp/fitted/jelly.png: 7,919 bytes (cap 8,000), error 2.49 (limit 4.00), worst pixel 20.14
    previews: tmp/fitted/jelly.on-light.png tmp/fitted/jelly.on-dark.png

    $ tmp/fit-sticker samples/jelly.png tmp/fitted --cap 3K
    fit-sticker: samples/jelly.png is refused: the smallest size reached within the error limit of 4.00 is 5,042 bytes, and the cap is 3,000

The sample starts at 47,854 bytes. On four cores with AVX-512, a 360 × 360 sticker like it takes about
0.2 s and 20 MB, and one of 1024 × 1024 from 0.4 to 1 s and 45 MB. With only AVX2 it's about a third slower.

| Option | Meaning |
|-|-|
| `--cap SIZE` | The most bytes that the file may have. `20K` is 20,000, and `20KiB` is 20,480. Required. |
| `--max-error LEVEL` | The artist's error limit, 4 by default. At 2, bands in a gradient are faint, and at 5 they're plain to see. |
| `--light COLOR`, `--dark COLOR` | The chat's backgrounds, as solid CSS colors. They're `#ffffff` and `#1a1a1a` by default. |

It exits with 0 if the sticker fits, 1 if it's refused, 2 for a bad option or input, and 3 if it
can't write.

**The error** is in the 255 steps of a color channel. A pixel's error is
√((3·red² + 4·green² + 2·blue²) / 9), from the differences in what's shown on whichever background is
worse. The sticker's is the root mean square of that over the pixels that aren't fully clear,
rounded up to two places.

## How it works
1. src/palette.stet builds palettes of 4 to 256 colors with alpha, by how they look on both backgrounds.
2. src/rows.stet finds a shortest path along each row, through single pixels, runs and copies of the
   row above. A step costs its error plus a price for its bits. The search itself is in
   src/paths.stet, which leaves out the entries that are too far from a pixel to matter.
3. src/drafts.stet moves each entry to suit the pixels that it got, drops those that aren't worth
   their bits, and searches the rows again.
4. src/bisection.stet bisects on the price, and src/search.stet keeps the file with the least error
   under the cap. It tries two full-color files too, with PNG's filters and without, and if either
   fits, the sticker loses nothing. Another program's file, such as the original, may be a little smaller.
5. src/sticker.stet reads that file back and checks it. src/png and src/zlib are the codecs.

The plain_*.tests files have slow, simple versions of the palettes, the row search and the compressor,
which the fast ones have to match exactly. To time a build on a set of 30 stickers:

    $ python3 bench/draw.py tmp/set
    $ python3 bench/run.py tmp/fit-sticker tmp/set

## What's proved, checked and tested
**Proved, for every input:**
- A fitted sticker is never larger than the cap, and the size that a refusal names is above the cap.
- Two pictures that differ only under their clear pixels get the same sticker, byte for byte, or the
  same refusal, on any numbers of cores. Getting those pictures from their files is only tested.
- No file or folder is written until a sticker has been fitted.
- No file can crash or hang the PNG reader, short of running out of memory.

**Checked on every run,** by reading the fitted file back: its width and height are the same, clear
pixels are still clear, solid ones are still solid, and the error is within the limit. It's proved
that no sticker gets past those checks. If one failed, the command would stop and write nothing.

**Only tested:**
- That the files are valid PNG, that the error follows the formula above, and that the previews show
  the sticker. The scripts in test/ check these with a separate reader, which needs Python 3.
- That each row's path is as cheap as a plain search's.
- That the fast code gives the same bytes as the plain versions.
- That a sticker is accepted exactly when the cap is at least the size that a refusal names, and that
  with that cap it gets a file of just that size. It's the smallest of the drafts that were made,
  and not the smallest possible. A larger cap tries other prices, and could come upon a smaller file.
- That the right bytes go to the right names, and that the original is never replaced.
