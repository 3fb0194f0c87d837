// The plain row search, which follows every entry through every pixel. rows.stet has to choose
// exactly as it does, down to how sums are rounded and ties are broken.

import ./looks { Backgrounds }
import ./picture { Color, Opacity, Picture, Side }
import ./rows { Choice, Prices, Usage }

const copy_shifts = [0, -1, 1]

// The palette needs an entry that each pixel may become.
pub fn choose(
  image: Picture,
  palette: [Color],
  prices: Prices,
  backgrounds: Backgrounds,
  band_size: Size,
) -> Choice {
  require 1 <= palette.size <= 256, prices.literals.size == palette.size

  bands = image.pixels.chunks(max(band_size / image.width, 1) * image.width).list()
  var whole = Choice { indexes: [], usage: Usage { literals: List.filled(palette.size, 0) } }
  for band in bands {
    part = choose_band(band, image.width, palette, prices, backgrounds)
    whole.indexes.extend(part.indexes)
    add_usage(edit whole.usage, part.usage)
  }

  whole
}

fn add_usage(edit usage: Usage, other: Usage) {
  for index, count in other.literals { usage.literals[index] += count }
  for which, count in other.copies { usage.copies[which] += count }
  usage.runs += other.runs
}

fn choose_band(
  pixels: [Color],
  width: Side,
  palette: [Color],
  prices: Prices,
  backgrounds: Backgrounds,
) -> Choice {
  var groups = groups_of(palette, prices, backgrounds)
  var steps = List.filled(width, Step { kind: :literal, start: 0, last_index: 0 })
  var indexes = List.filled(pixels.size, u8(0))
  var usage = Usage { literals: List.filled(palette.size, 0) }
  clear_groups = (palette.find_last_where(color => color.alpha == 0) else 0) / lanes + 1
  search = Search { prices, backgrounds, clear_groups }
  for start in 0..pixels.size by width {
    above = indexes[max(start - width, 0)..start].list()
    search.find_steps(pixels[start..start + width], above, edit groups, edit steps)
    follow_back(steps, above, edit indexes[start..start + width], edit usage)
  }

  Choice { indexes, usage }
}

type StepKind = literal | run | copy_above(u8)

// The last step of the cheapest path through a pixel. A run's `start` is the pixel that it repeats.
data Step { kind: StepKind, start: i32, last_index: u8 }

fn follow_back(steps: [Step], above: [u8], edit row: [u8], edit usage: Usage) {
  var end = row.size
  while end > 0 {
    Step { kind, start, last_index } = steps[end - 1]
    match kind {
      :copy_above(which) => {
        shift = copy_shifts[which]
        row[start..end].copy_from(above[start + shift..end + shift])
        usage.copies[which] += 1
      }
      :literal => {
        row[start] = last_index
        usage.literals[last_index] += 1
      }
      :run => {
        row[start..end].fill(last_index)
        usage.runs += 1

        // If the cheapest path through the first pixel gives it this color, it needs no literal.
        if steps[start].last_index == last_index {
          end = start + 1
          continue
        }

        usage.literals[last_index] += 1
      }
    }

    end = start
  }
}

const lanes = 8
const impossible = F32.infinity()

type Lanes = [F32; lanes]

// Eight palette entries, and the cheapest paths that end with each. A match has three pixels or
// more, so `stretches` has the paths whose last one, two and three pixels have the entry's color,
// and `run` the one that ends with a whole run of it.
data Group {
  shown: [Lanes; 6],  // The channels on the light background, and then on the dark one.
  bans: [Lanes; 3],   // By opacity: 0 if such a pixel may use the entry, and otherwise impossible.
  literal_price: Lanes,
  error: Lanes = [impossible; lanes],
  stretches: [Lanes; 3] = [[impossible; lanes]; 3],
  run: Lanes = [impossible; lanes],
  run_start: [i32; lanes] = [0; lanes],
}

fn groups_of(palette: [Color], prices: Prices, backgrounds: Backgrounds) -> List<Group> {
  unused = Group {
    shown: [[0.0; lanes]; 6],
    bans: [[impossible; lanes]; 3],
    literal_price: [0.0; lanes],
  }

  var groups = List.filled(palette.size.ceil_div(lanes), unused)
  for index, color in palette {
    edit group = groups[index / lanes]
    lane = index % lanes
    group.literal_price[lane] = prices.literals[index]
    for channel, level in shown_channels(color, backgrounds) { group.shown[channel][lane] = level }
    for opacity in Opacity.all {
      if opacity.may_become(color.opacity()) { group.bans[Int(opacity)][lane] = 0.0 }
    }
  }

  groups
}

inline fn shown_channels(color: Color, backgrounds: Backgrounds) -> [F32; 6] {
  light = looks.shown_on(color, backgrounds.light)
  dark = looks.shown_on(color, backgrounds.dark)
  [
    F32(light.red),
    F32(light.green),
    F32(light.blue),
    F32(dark.red),
    F32(dark.green),
    F32(dark.blue),
  ]
}

// The cheapest paths that end with one, two, and three or more pixels of a copy.
data Copying { stretches: [F32; 2] = [impossible; 2], cost: F32 = impossible, start: i32 = 0 }

data Search { prices: read Prices, backgrounds: Backgrounds, clear_groups: Size }

// Costs are kept relative to the cheapest path so far, so they stay exact in a row of any length.
fn Search.find_steps(self, row: [Color], above: [u8], edit groups: [Group], edit steps: [Step]) {
  for edit group in groups {
    group.stretches = [[impossible; lanes]; 3]
    group.run = [impossible; lanes]
  }

  var copyings = [Copying {}; 3], cheapest = F32(0)
  for x, color in row {
    is_repeat = x > 0 and color == row[x - 1]
    if not is_repeat { measure(color, @backgrounds, edit groups) }

    // After one clear pixel, every path through a visible entry is already impossible.
    live = if is_repeat and color.alpha == 0 { @clear_groups } else { groups.size }
    settled = cheapest
    (cheapest, steps[x]) = extend_runs(edit groups[..live], i32(x), settled, @prices.run)
    for which, edit copying in copyings {
      source = above.get(x + copy_shifts[which])
      error = if source is some(index) {
        groups[index / lanes].error[index % lanes]
      } else {
        impossible
      }

      copying.extend(i32(x), error, settled, @prices.copies[which])
      if copying.cost < cheapest and source is some(index) {
        cheapest = copying.cost
        steps[x] = Step { kind: :copy_above(u8(which)), start: copying.start, last_index: index }
      }
    }

    if cheapest == impossible { panic("the palette has an entry that each pixel may become") }

    // A run can follow this step with no literal of its own.
    last = steps[x].last_index
    groups[last / lanes].stretches[0][last % lanes] = cheapest
  }
}

// Works out `looks.squared_error` for every entry.
inline fn measure(color: Color, backgrounds: Backgrounds, edit groups: [Group]) {
  wanted = shown_channels(color, backgrounds)
  opacity = Int(color.opacity())
  for edit group in groups {
    var sides = [[F32(0); lanes]; 2]
    for channel in 0..6 {
      for k in 0..lanes {
        gap = group.shown[channel][k] - wanted[channel]
        sides[channel / 3][k] += F32(looks.channel_weights[channel % 3]) * gap * gap
      }
    }

    bans = group.bans[opacity]
    for k in 0..lanes {
      group.error[k] = bans[k] + if sides[0][k] > sides[1][k] { sides[0][k] } else { sides[1][k] }
    }
  }
}

// Moves every entry's paths on to pixel `x`, and returns the cheapest that ends with a literal or a
// run. `settled` is what the cheapest path through the pixel before added.
inline fn extend_runs(edit groups: [Group], x: i32, settled: F32, run_price: F32) -> (F32, Step) {
  var lowest = [impossible; lanes], lowest_group = [i32(0); lanes]
  for number, edit group in groups {
    for k in 0..lanes {
      added = group.error[k] - settled
      opened = group.stretches[2][k] + run_price
      is_new = opened < group.run[k]
      group.run[k] = added + if is_new { opened } else { group.run[k] }
      group.run_start[k] = if is_new { x -% 3 } else { group.run_start[k] }
      group.stretches[2][k] = group.stretches[1][k] + added
      group.stretches[1][k] = group.stretches[0][k] + added
      group.stretches[0][k] = group.literal_price[k] + group.error[k]
    }

    for k in 0..lanes {
      cost = if group.run[k] < group.stretches[0][k] { group.run[k] } else { group.stretches[0][k] }
      lowest_group[k] = if cost < lowest[k] { i32.wrap(number) } else { lowest_group[k] }
      lowest[k] = if cost < lowest[k] { cost } else { lowest[k] }
    }
  }

  lane = lowest_lane(lowest)
  best = groups[lowest_group[lane]]
  last_index = u8(lowest_group[lane] * lanes + lane)
  if best.run[lane] <= best.stretches[0][lane] {
    (lowest[lane], Step { kind: :run, start: best.run_start[lane], last_index })
  } else {
    (lowest[lane], Step { kind: :literal, start: x, last_index })
  }
}

// Finds the first of the lowest values, with no branches.
inline fn lowest_lane(values: Lanes) -> Int {
  var least = copy values
  for level in 0..3 {
    var other = [F32(0); lanes]
    for k in 0..lanes { other[k] = least[k ^ (1 << level)] }
    for k in 0..lanes {
      least[k] = if other[k] < least[k] { other[k] } else { least[k] }
    }
  }

  var found = u32(0)
  for k in 0..lanes {
    found |= if values[k] == least[k] { u32(1) << k } else { 0 }
  }

  found.trailing_zeros()
}

inline fn Copying.extend(edit self, x: i32, error: F32, settled: F32, price: F32) {
  if @stretches[1] < @cost { (@cost, @start) = (@stretches[1], x - 2) }
  @cost += error - settled
  @stretches = [price + error, @stretches[0] + error - settled]
}
