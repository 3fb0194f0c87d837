// Adds up the pixels that each palette entry was given.

import parallel
import cpu/simd512
import ./palette { Tally }
import ./picture { Color, Picture }
import ./vectors { lanes }

pub fn tallies_of(image: Picture, indexes: [u8]) -> [Tally; 256] {
  require indexes.size == image.pixels.size

  part_size = rows_at_once * image.width
  parallel.fold(
    indexes.size.ceil_div(part_size),
    4,
    [Tally(); 256],
    (edit tallies, part) => {
      pixels = image.pixels.chunk_up_to(part, part_size)
      add_rows(pixels, indexes.chunk_up_to(part, part_size), image.width, edit tallies)
    },
    (edit tallies, take more) => {
      for index, tally in more { tallies[index].merge(tally) }
    },
  )
}

// A column's alphas add up below `one_pixel`, so the bits above can count its pixels.
const rows_at_once = 256
const one_pixel: u32 = 1 << 16

// Sixteen columns' sums, since each last changed its entry: the three channels, and then alpha.
type Columns = [[u32; lanes]; 4]

// Most pixels have the same entry as the one above, so the sums run down the columns.
simd fn add_rows(pixels: [Color], indexes: [u8], width: Size, edit tallies: [Tally; 256]) {
  simd512.enable()
  var blocks = List<Columns>.filled(width / lanes, [[0; lanes]; 4])
  for start in 0..pixels.size by width {
    for number, edit columns in blocks {
      at = start + number * lanes
      (colors, here) = (pixels[at..at + lanes], indexes[at..at + lanes])
      above = if start == 0 { here } else { indexes[at - width..at - width + lanes] }
      var changed = u16(0), kept = [u32(0); lanes]
      for k in 0..lanes {
        changed |= if here[k] != above[k] { u16(1) << k } else { 0 }
      }

      for k in 0..lanes {
        kept[k] = if here[k] != above[k] { 0 } else { u32.max_value() }
      }

      while changed != 0 {
        k = changed.trailing_zeros()
        changed &= changed -% 1
        add_column(columns, k, edit tallies[above[k]])
      }

      for k in 0..lanes {
        Color { red, green, blue, alpha } = colors[k]
        columns[0][k] = (columns[0][k] & kept[k]) +% u32(u16(red) * alpha)
        columns[1][k] = (columns[1][k] & kept[k]) +% u32(u16(green) * alpha)
        columns[2][k] = (columns[2][k] & kept[k]) +% u32(u16(blue) * alpha)
        columns[3][k] = (columns[3][k] & kept[k]) +% (one_pixel + alpha)
      }
    }

    for at in start + blocks.size * lanes..start + width { tallies[indexes[at]].add(pixels[at], 1) }
  }

  for x, index in indexes.last_items(width)[..blocks.size * lanes] {
    add_column(blocks[x / lanes], x % lanes, edit tallies[index])
  }
}

inline fn add_column(columns: Columns, k: Int, edit tally: Tally) {
  tally.merge(Tally {
    pixels: columns[3][k] / one_pixel,
    alpha: columns[3][k] % one_pixel,
    channels: [columns[0][k], columns[1][k], columns[2][k]],
  })
}
