// Gives the row search's answer for when bits are free, with no search.
//
// Then every pixel gets an entry with the least error, so that's worked out once for each color.
// The search would only settle ties: from the right, it stretches a pixel's entry back over all the
// pixels that it suits as well as any, if that makes a run.

import cpu/simd512
import ./canvas { Canvas, Swatch }
import ./groups { Group, Pulls }
import ./looks
import ./picture { Color, Opacity }
import ./rows { tie_rank }
import ./strips { levels_of }
import ./vectors { greater, impossible, lanes, lesser }

// The entry that a color gets by itself, and whether another is as near.
data Nearest { index: u8 = 0, is_tied: Bool = false }

const colors_at_once = 4096
const pixels_at_once = 1 << 17

// The palette needs an entry that each pixel may become.
pub fn choose(canvas: Canvas, palette: [Color]) -> List<u8> {
  in_order = List.filled_by(palette.size, index => u8(index)).sorted_by(index => tie_rank(index))
  grouped = in_order.chunks(lanes).map(part => groups.group_of(part, palette, canvas.backgrounds))
  var nearest = List.filled(canvas.census.swatches.size, Nearest {})
  nearest.parallel_chunks(colors_at_once, (start, edit part) => {
    find_nearest(grouped, canvas.census.swatches[start..start + part.size], edit part)
  })

  width = canvas.image.width
  var indexes = List.filled(canvas.census.numbers.size, u8(0))
  indexes.parallel_chunks(pixels_at_once.round_up(width), (first, edit band) => {
    for start in 0..band.size by width {
      numbers = canvas.census.numbers[first + start..first + start + width]
      choose_row(canvas, palette, nearest, numbers, edit band[start..start + width])
    }
  })

  indexes
}

simd fn find_nearest(grouped: [Group], swatches: [Swatch], edit nearest: [Nearest]) {
  simd512.enable()
  var by_opacity = [List<u16>(), List<u16>(), List<u16>()]
  for i, swatch in swatches { by_opacity[Int(swatch.color.opacity())].push(u16(i)) }
  for part in by_opacity[Int(Opacity.clear)].chunks(lanes) {
    find_some(grouped, swatches, part, :clear, edit nearest)
  }

  for part in by_opacity[Int(Opacity.translucent)].chunks(lanes) {
    find_some(grouped, swatches, part, :translucent, edit nearest)
  }

  for part in by_opacity[Int(Opacity.solid)].chunks(lanes) {
    find_some(grouped, swatches, part, :solid, edit nearest)
  }
}

// Takes up to sixteen colors of one opacity through all the entries, in order of rank.
inline fn find_some(
  grouped: [Group],
  swatches: [Swatch],
  positions: [u16],
  opacity: Opacity,
  edit nearest: [Nearest],
) {
  var light = [u32(0); lanes], dark = [u32(0); lanes]
  for k, at in positions {
    (light[k], dark[k]) = (swatches[at].look.light, swatches[at].look.dark)
  }

  pulls = Pulls(levels_of(light, dark))
  var least = [impossible; lanes], second = [impossible; lanes], best = [i32(0); lanes]
  for group in grouped {
    for lane in 0..lanes {
      for k in 0..lanes {
        error = group.error(lane, pulls, k, opacity)
        best[k] = if error < least[k] { group.indexes[lane] } else { best[k] }
        second[k] = lesser(second[k], greater(error, least[k]))
        least[k] = lesser(error, least[k])
      }
    }
  }

  if least[0] == impossible { panic("the palette has an entry that each pixel may become") }
  tied = vectors.equal_lanes(least, second)
  for k, at in positions {
    nearest[at] = Nearest { index: u8(best[k]), is_tied: (tied >> k) & 1 == 1 }
  }
}

fn choose_row(
  canvas: Canvas,
  palette: [Color],
  nearest: [Nearest],
  numbers: [u32],
  edit row: [u8],
) {
  require numbers.size == row.size

  var has_tie = false
  for x, number in numbers {
    row[x] = nearest[number].index
    has_tie |= nearest[number].is_tied
  }

  var end = if has_tie { row.size } else { 0 }
  while end > 0 {
    index = row[end - 1]
    var start = end - 1
    while start > 0 {
      (number, own) = (numbers[start - 1], row[start - 1])
      if own != index {
        if not nearest[number].is_tied { break }
        if not suits_as_well(canvas, number, palette[index], palette[own]) { break }
      }

      start -= 1
    }

    // A run is a literal and then three pixels or more.
    if end - start >= 4 { row[start..end].fill(index) } else { start = end - 1 }
    end = start
  }
}

fn suits_as_well(canvas: Canvas, number: u32, entry: Color, nearest: Color) -> Bool {
  color = canvas.census.swatches[number].color
  color.opacity().may_become(entry.opacity())
    and looks.squared_error(color, entry, canvas.backgrounds)
      == looks.squared_error(color, nearest, canvas.backgrounds)
}
