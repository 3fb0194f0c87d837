// Puts a palette's entries in groups of near colors, with one in each vector lane, and finds the
// groups that matter to each of the picture's cells.

import cpu/simd512
import ./cells { CellBlock }
import ./looks { Backgrounds, Look }
import ./picture { Color, Opacity }
import ./vectors { Lanes, greater, impossible, lanes, lesser }

// A bit for each group.
pub type GroupSet = u32

// An error is a sum of weight × (entry − pixel)². Multiplied out, that's the entry's norm, plus the
// pixel's, plus the entry's channels times the pixel's pulls. Every term is a whole number below
// 2^24, so the sum is exact in any order.
pub data Group {
  channels: [Lanes; 6] = [[0.0; lanes]; 6],

  // By the pixel's opacity. It's impossible if such a pixel can't use the entry.
  light_norms: [Lanes; 3] = [[impossible; lanes]; 3],
  dark_norm: Lanes = [impossible; lanes],
  literal_price: Lanes = [0.0; lanes],
  indexes: [i32; lanes] = [-1; lanes],  // Positions in the palette. Unused lanes come last.
}

// Solid entries don't share a group with the others, so a full palette may need one extra.
pub const max_groups = 256 / lanes + 1

pub fn groups_of(palette: [Color], literal_prices: [F32], backgrounds: Backgrounds) -> List<Group> {
  require palette.size <= 256, literal_prices.size == palette.size

  claim never panics except ["deep recursion"]
  claim result.size <= max_groups

  var entries = List<Entry>()
  for index, color in palette {
    entries.push(Entry {
      index: u8(index),
      look: Look(color, backgrounds),
      literal_price: literal_prices[index],
    })
  }

  entries.sort_by_int(entry => Int(entry.look.opacity()))
  solid_start = entries.partition_point(entry => entry.look.opacity() != :solid)
  var groups = List<Group>()
  add_groups(edit entries[..solid_start], edit groups)
  add_groups(edit entries[solid_start..], edit groups)
  groups
}

data Entry { index: u8, look: Look, literal_price: F32 = 0.0 }

// Puts up to sixteen entries in a group, in the order given and with no prices.
pub fn group_of(indexes: [u8], palette: [Color], backgrounds: Backgrounds) -> Group {
  Group(indexes.map(index => Entry { index, look: Look(palette[index], backgrounds) }))
}

// Keeps cutting across the channel that varies most.
fn add_groups(edit entries: [Entry], edit groups: List<Group>) {
  require entries.size <= 256

  claim never panics except ["deep recursion"]
  claim groups.size == old groups.size + (old entries).size.ceil_div(lanes)

  needed = entries.size.ceil_div(lanes)
  if needed == 1 { groups.push(Group(entries)) }
  if needed <= 1 { return }
  spreads = List.filled_by(6, channel => spread_of(entries, channel))
  widest = spreads.find_max_by(spread => spread) else never
  entries.sort_by_int(entry => entry.look.level(widest))
  middle = (entries.size * (needed / 2)).ceil_div(needed)
  add_groups(edit entries[..middle], edit groups)
  add_groups(edit entries[middle..], edit groups)
}

fn spread_of(entries: [Entry], channel: Int) -> Int {
  require entries.size <= 256, 0 <= channel < 6

  var sum = 0, squares = 0
  for entry in entries {
    level = Int(entry.look.level(channel))
    sum += level
    squares += level * level
  }

  (squares * entries.size - sum * sum) * looks.channel_weights[channel % 3]
}

fn Group.new(entries: [Entry]) -> Group {
  require entries.size <= lanes

  var group = Group {}
  for lane, entry in entries {
    var norms = [F32(0); 2]
    for channel in 0..6 {
      level = F32(entry.look.level(channel))
      group.channels[channel][lane] = level
      norms[channel / 3] += looks.weight_of(channel) * level * level
    }

    for opacity in Opacity.all {
      if opacity.may_become(entry.look.opacity()) {
        group.light_norms[Int(opacity)][lane] = norms[0]
      }
    }

    group.dark_norm[lane] = norms[1]
    group.literal_price[lane] = entry.literal_price
    group.indexes[lane] = i32(entry.index)
  }

  group
}

// Sixteen colors, with one in each lane, as the other half of a Group's sum.
pub data Pulls { channels: [Lanes; 6], norms: [Lanes; 2] }

pub inline fn Pulls.new(levels: [Lanes; 6]) -> Pulls {
  var pulls = Pulls { channels: [[0.0; lanes]; 6], norms: [[0.0; lanes]; 2] }
  for channel in 0..6 {
    weight = looks.weight_of(channel)
    for k in 0..lanes {
      pulls.channels[channel][k] = levels[channel][k] * (-2.0 * weight)
    }

    for k in 0..lanes {
      pulls.norms[channel / 3][k] =
        (levels[channel][k] * weight).mul_add(levels[channel][k], pulls.norms[channel / 3][k])
    }
  }

  pulls
}

// Works out `looks.squared_error` between the entry in one lane and the color in another. A clear
// or solid pixel's entries have the same error on both backgrounds.
pub inline fn Group.error(self, lane: Int, pulls: Pulls, k: Int, opacity: Opacity) -> F32 {
  light = @side_error(lane, pulls, k, 0, @light_norms[Int(opacity)][lane])
  if opacity != :translucent { return light }
  greater(light, @side_error(lane, pulls, k, 1, @dark_norm[lane]))
}

inline fn Group.side_error(self, lane: Int, pulls: Pulls, k: Int, side: Int, norm: F32) -> F32 {
  red = @channels[3 * side][lane].mul_add(pulls.channels[3 * side][k], norm + pulls.norms[side][k])
  green = @channels[3 * side + 1][lane].mul_add(pulls.channels[3 * side + 1][k], red)
  @channels[3 * side + 2][lane].mul_add(pulls.channels[3 * side + 2][k], green)
}

// Returns the groups that are near each cell. An entry is far from a pixel if its error is more
// than `margin(its literal's price)` above the cost of the pixel's cheapest literal.
pub simd fn near_groups(groups: [Group], blocks: [CellBlock], run_price: F32) -> List<GroupSet> {
  simd512.enable()
  var near = List<GroupSet>(), errors = List.filled(groups.size * lanes, [F32(0); lanes])
  var margins = List.filled(groups.size, [F32(0); lanes])
  for number, group in groups {
    for k in 0..lanes {
      margins[number][k] = margin(group.literal_price[k], run_price)
    }
  }

  for block in blocks {
    near.extend(match block.opacity {
      :clear => near_block(groups, margins, block, :clear, edit errors)
      :translucent => near_block(groups, margins, block, :translucent, edit errors)
      :solid => near_block(groups, margins, block, :solid, edit errors)
    })
  }

  near
}

// Four far pixels in a row lose more than a path of the entry can ever win back, since the rest of
// it could be three literals, or a literal and a new run. The last term covers rounding.
inline fn margin(literal_price: F32, run_price: F32) -> F32 {
  0.26 * (literal_price + greater(2.0 * literal_price, run_price)) + 4.0
}

// The root of an error is a distance, so within a cell it changes by no more than the radius.
inline fn near_block(
  groups: [Group],
  margins: [Lanes],
  block: CellBlock,
  opacity: Opacity,
  edit errors: [Lanes],
) -> [GroupSet; lanes] {
  pulls = Pulls(block.center)
  var usable: GroupSet = 0, cheapest = [impossible; lanes], its_error = [F32(0); lanes]
  for number, group in groups {
    // A group's entries are all solid or all not, but a clear one may be in any lane.
    if opacity == :solid and group.light_norms[Int(opacity)][0] == impossible { continue }
    usable |= u32(1) << number
    var in_group = [impossible; lanes], error_in_group = [F32(0); lanes]
    for lane in 0..lanes {
      var error = [F32(0); lanes]
      for k in 0..lanes { error[k] = group.error(lane, pulls, k, opacity) }
      errors[number * lanes + lane] = error
      for k in 0..lanes {
        cost = error[k] + group.literal_price[lane]
        error_in_group[k] = if cost < in_group[k] { error[k] } else { error_in_group[k] }
        in_group[k] = lesser(cost, in_group[k])
      }
    }

    for k in 0..lanes {
      its_error[k] = if in_group[k] < cheapest[k] { error_in_group[k] } else { its_error[k] }
      cheapest[k] = lesser(in_group[k], cheapest[k])
    }
  }

  if cheapest[0] == impossible { panic("the palette has an entry that each pixel may become") }

  // An entry is near if its error at the center is below (radius + √(literal + margin))², where
  // `literal` is the most that the cheapest one costs in the cell. This line is a tangent to that.
  var base = [F32(0); lanes], slope = [F32(0); lanes]
  for k in 0..lanes {
    radius = block.radius[k]
    root = (cheapest[k] + radius * (radius + 2.0 * greater(its_error[k], 0.0).sqrt())).sqrt()
    base[k] = 1.001 * (root + radius) * (root + radius)
    slope[k] = 1.0 + radius / root
  }

  var near = [GroupSet(0); lanes]
  for number in 0..groups.size {
    if usable & (u32(1) << number) == 0 { continue }
    var least = [impossible; lanes]
    for lane in 0..lanes {
      error = errors[number * lanes + lane]
      for k in 0..lanes {
        least[k] = lesser(slope[k].mul_add(-margins[number][lane], error[k]), least[k])
      }
    }

    bit = u32(1) << number
    for k in 0..lanes {
      near[k] |= if least[k] < base[k] { bit } else { 0 }
    }
  }

  near
}
