// Lays out what a row's search needs to know about its pixels, sixteen at a time.

import ./canvas { Swatch }
import ./groups { Group, GroupSet, Pulls }
import ./looks { Look }
import ./vectors { Lanes, greater, impossible, lanes }

// A copy reads from straight above, or from one pixel to either side, to follow slanted edges.
pub const copy_shifts = [0, -1, 1]

// What's the same for every row. `near` is by cell, and `entries` by position in the palette.
pub data Plan {
  swatches: [Swatch],
  groups: List<Group>,
  near: List<GroupSet>,
  entries: [Look; 256],
  run_price: F32,
  copy_prices: [F32; 3],
}

// The looks of a row's pixels and of the entries above them, with a margin at each end.
pub type Strips {
  light: List<u32>,
  dark: List<u32>,
  near: List<GroupSet>,
  above_light: List<u32>,
  above_dark: List<u32>,
}

const margin = 3

pub fn Strips.new(width: Size) -> Strips {
  blank = List.filled(margin + width + lanes + 3, u32(0))
  Strips { light: blank, dark: blank, near: blank, above_light: blank, above_dark: blank }
}

// Gets ready for the pixels from `from` to `to`, which also needs their neighbors.
pub inline fn Strips.fill(edit self, plan: Plan, row: [u32], above: [u8], from: Size, to: Size) {
  (start, end) = (max(from - 3, 0), min(to + 3, row.size))
  edit light = @light[margin + start..margin + end]
  edit dark = @dark[margin + start..margin + end]
  edit near = @near[margin + start..margin + end]
  for i, number in row[start..end] {
    swatch = plan.swatches[number]
    (light[i], dark[i], near[i]) = (swatch.look.light, swatch.look.dark, plan.near[swatch.cell])
  }

  if above.is_empty() { return }
  edit above_light = @above_light[margin + start..margin + end]
  edit above_dark = @above_dark[margin + start..margin + end]
  for i, index in above[start..end] {
    (above_light[i], above_dark[i]) = (plan.entries[index].light, plan.entries[index].dark)
  }
}

pub const no_entry = -2

pub data Batch {
  pulls: Pulls,
  copy_errors: [Lanes; 3],
  copied: [[i32; lanes]; 4],  // The entry that each copy would give the pixel, and then `no_entry`.
  alphas: [u32; lanes],
  awake: [GroupSet; lanes],
}

pub inline fn Strips.batch_at(self, start: Size) -> Batch {
  at = margin + start
  (light, dark) = (lanes_at(@light, at), lanes_at(@dark, at))
  levels = levels_of(light, dark)
  var batch = Batch {
    pulls: Pulls(levels),
    copy_errors: [[0.0; lanes]; 3],
    copied: [[no_entry; lanes]; 4],
    alphas: [0; lanes],
    awake: [0; lanes],
  }

  for k in 0..lanes { batch.alphas[k] = light[k] >> 24 }
  for shift in 0..7 {
    near = lanes_at(@near, at - 3 + shift)
    for k in 0..lanes { batch.awake[k] |= near[k] }
  }

  for which in 0..3 {
    source_dark = lanes_at(@above_dark, at + copy_shifts[which])
    source_light = lanes_at(@above_light, at + copy_shifts[which])
    for k in 0..lanes { batch.copied[which][k] = i32(source_light[k] >> 24) }
    source = levels_of(source_light, source_dark)
    var sides = [[F32(0); lanes]; 2]
    for channel in 0..6 {
      for k in 0..lanes {
        gap = source[channel][k] - levels[channel][k]
        sides[channel / 3][k] = (looks.weight_of(channel) * gap).mul_add(gap, sides[channel / 3][k])
      }
    }

    for k in 0..lanes {
      is_banned = (source_dark[k] & dark[k]) >> 24 == 0
      error = greater(sides[0][k], sides[1][k])
      batch.copy_errors[which][k] = if is_banned { impossible } else { error }
    }
  }

  batch
}

inline fn lanes_at(strip: [u32], at: Int) -> [u32; lanes] {
  part = strip[at..at + lanes]
  var values = [u32(0); lanes]
  for k in 0..lanes { values[k] = part[k] }
  values
}

pub inline fn levels_of(light: [u32; lanes], dark: [u32; lanes]) -> [Lanes; 6] {
  var levels = [[F32(0); lanes]; 6]
  for channel in 0..3 {
    for k in 0..lanes {
      levels[channel][k] = F32(i32((light[k] >> (8 * channel)) & 0xff))
    }

    for k in 0..lanes {
      levels[3 + channel][k] = F32(i32((dark[k] >> (8 * channel)) & 0xff))
    }
  }

  levels
}
