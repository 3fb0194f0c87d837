// Finds the cheapest paths along one row, and leaves a trail that they can be followed back by.
//
// An entry that's far from the six pixels from x − 2 to x + 3 is on no cheapest path through x. So
// a group sleeps until one of its entries is near such a pixel, and that changes no choice.

import cpu/simd512
import ./canvas { Swatch }
import ./groups { Group, GroupSet, Pulls }
import ./looks { Look }
import ./picture { Opacity }
import ./vectors { Lanes, equal_lanes, greater, impossible, lanes, least_of, lesser, lesser_lanes }

// A copy reads from straight above, or from one pixel to either side, to follow slanted edges.
pub const copy_shifts = [0, -1, 1]

// What's the same for every row. `near` is by cell, and `entries` by position in the palette.
pub data Plan {
  swatches: [Swatch],
  groups: List<Group>,
  near: List<GroupSet>,
  entries: [Look; 256],
  run_price: F32,
  copy_prices: [F32; 3],
}

// What happened at one pixel. Its marks start at `first_mark`, with one for each group that was
// awake. The last two have a bit for each copy, which is set if it started anew, or if it was the
// cheapest path and no entry's was as cheap.
pub data Stop { first_mark: Size, awake: GroupSet, new_copies: u16, best_copies: u16 }

// The lanes whose run started anew, and those whose run or literal was the cheapest path.
pub data Mark { new_runs: u16, best_runs: u16, best_literals: u16, group: u16 }

pub type Trail { pub readonly stops: List<Stop>, pub readonly marks: List<Mark>, strips: Strips }

// A row's pixels and the entries above them, with a margin at each end. A pixel's top byte of
// `dark` has a bit for its opacity, and an entry's has one for each opacity that may become it.
data Strips {
  light: List<u32>,
  dark: List<u32>,
  near: List<GroupSet>,
  above_light: List<u32>,
  above_dark: List<u32>,
}

const margin = 2

pub fn Trail.new(width: Size) -> Trail {
  blank = List.filled(margin + width + lanes + 3, u32(0))
  Trail {
    stops: List.filled(width, Stop { first_mark: 0, awake: 0, new_copies: 0, best_copies: 0 }),
    marks: [],
    strips: Strips {
      light: blank,
      dark: blank,
      near: blank,
      above_light: blank,
      above_dark: blank,
    },
  }
}

// The cheapest paths that end with each of a group's entries. A match has three pixels or more, so
// `stretches` has the paths whose last one, two and three pixels have the entry's color, and `run`
// the one that ends with a whole run of it.
data Runs { stretches: [Lanes; 3] = [[impossible; lanes]; 3], run: Lanes = [impossible; lanes] }

// The same for the copies, which take the first three lanes.
data Copies { stretches: [Lanes; 2] = [[impossible; lanes]; 2], cost: Lanes = [impossible; lanes] }

// All that passes from pixel to pixel, apart from the Runs. Costs are kept relative to the cheapest
// path so far, so they stay exact in a row of any length. `settled` is what that path just added,
// and `copied` is its last entry if it ended with a copy.
data Walk {
  copies: Copies = Copies {},
  settled: Lanes = [0.0; lanes],
  copied: i32 = no_entry,
  awake: GroupSet = 0,
  marks_used: Size = 0,
}

const no_entry = -2

// What a step needs to know about each of sixteen pixels.
data Batch { pulls: Pulls, copy_errors: [Lanes; 3], alphas: [u32; lanes], awake: [GroupSet; lanes] }

// `row` has positions in the plan's swatches. `above` is empty if there's nothing to copy.
pub simd fn Trail.search(edit self, plan: Plan, row: [u32], above: [u8]) {
  simd512.enable()
  @strips.fill(plan, row, above)
  var runs = [Runs {}; 17], walk = Walk {}, copy_prices = [impossible; lanes]
  for which, price in plan.copy_prices { copy_prices[which] = price }
  for start in 0..row.size by lanes {
    batch = @strips.batch_at(start)
    needed = walk.marks_used + lanes * plan.groups.size
    if @marks.size < needed {
      @marks.grow_to(2 * needed, Mark { new_runs: 0, best_runs: 0, best_literals: 0, group: 0 })
    }

    for k in 0..min(lanes, row.size - start) {
      stop = walk.step(plan, batch, k, copy_prices, edit runs, edit @marks)
      @stops[start + k] = stop
      walk.copied = if stop.best_copies == 0 {
        no_entry
      } else {
        i32(above[start + k + copy_shifts[stop.best_copies.trailing_zeros()]])
      }
    }
  }
}

inline fn Strips.fill(edit self, plan: Plan, row: [u32], above: [u8]) {
  for x, number in row {
    swatch = plan.swatches[number]
    @light[margin + x] = swatch.look.light
    @dark[margin + x] = swatch.look.dark
    @near[margin + x] = plan.near[swatch.cell]
  }

  for x, index in above {
    @above_light[margin + x] = plan.entries[index].light
    @above_dark[margin + x] = plan.entries[index].dark
  }
}

inline fn Strips.batch_at(self, start: Size) -> Batch {
  at = margin + start
  (light, dark) = (lanes_at(@light, at), lanes_at(@dark, at))
  levels = levels_of(light, dark)
  var batch = Batch {
    pulls: Pulls(levels),
    copy_errors: [[0.0; lanes]; 3],
    alphas: [0; lanes],
    awake: [0; lanes],
  }

  for k in 0..lanes { batch.alphas[k] = light[k] >> 24 }
  for shift in 0..6 {
    near = lanes_at(@near, at - 2 + shift)
    for k in 0..lanes { batch.awake[k] |= near[k] }
  }

  for which in 0..3 {
    source_dark = lanes_at(@above_dark, at + copy_shifts[which])
    source = levels_of(lanes_at(@above_light, at + copy_shifts[which]), source_dark)
    var sides = [[F32(0); lanes]; 2]
    for channel in 0..6 {
      for k in 0..lanes {
        gap = source[channel][k] - levels[channel][k]
        sides[channel / 3][k] = (looks.weight_of(channel) * gap).mul_add(gap, sides[channel / 3][k])
      }
    }

    for k in 0..lanes {
      is_banned = (source_dark[k] & dark[k]) >> 24 == 0
      error = greater(sides[0][k], sides[1][k])
      batch.copy_errors[which][k] = if is_banned { impossible } else { error }
    }
  }

  batch
}

inline fn lanes_at(strip: [u32], at: Int) -> [u32; lanes] {
  part = strip[at..at + lanes]
  var values = [u32(0); lanes]
  for k in 0..lanes { values[k] = part[k] }
  values
}

inline fn levels_of(light: [u32; lanes], dark: [u32; lanes]) -> [Lanes; 6] {
  var levels = [[F32(0); lanes]; 6]
  for channel in 0..3 {
    for k in 0..lanes {
      levels[channel][k] = F32(i32((light[k] >> (8 * channel)) & 0xff))
    }

    for k in 0..lanes {
      levels[3 + channel][k] = F32(i32((dark[k] >> (8 * channel)) & 0xff))
    }
  }

  levels
}

// Moves every path on to the batch's pixel `k`.
inline fn Walk.step(
  edit self,
  plan: Plan,
  batch: Batch,
  k: Int,
  copy_prices: Lanes,
  edit runs: [Runs; 17],
  edit marks: [Mark],
) -> Stop {
  awake = batch.awake[k]
  var woken = awake & ~@awake
  @awake = awake
  while woken != 0 {
    runs[woken.trailing_zeros()] = Runs {}
    woken &= woken -% 1
  }

  new_copies = @copies.extend(batch, k, @settled, copy_prices)
  var lowest = copy @copies.cost
  if batch.alphas[k] == 255 {
    @extend_runs(plan, batch, k, :solid, edit runs, edit marks, edit lowest)
  } else if batch.alphas[k] == 0 {
    @extend_runs(plan, batch, k, :clear, edit runs, edit marks, edit lowest)
  } else {
    @extend_runs(plan, batch, k, :translucent, edit runs, edit marks, edit lowest)
  }

  @settled = least_of(lowest)
  first_mark = @marks_used
  var rest = awake, any_best = u16(0)
  while rest != 0 {
    number = rest.trailing_zeros()
    rest &= rest -% 1
    best_runs = equal_lanes(runs[number].run, @settled)
    best_literals = equal_lanes(runs[number].stretches[0], @settled)
    edit mark = marks[@marks_used]
    (mark.best_runs, mark.best_literals, mark.group) = (best_runs, best_literals, u16(number))
    any_best |= best_runs | best_literals
    @marks_used += 1
  }

  best_copies = equal_lanes(@copies.cost, @settled)
  Stop { first_mark, awake, new_copies, best_copies: if any_best == 0 { best_copies } else { 0 } }
}

inline fn Walk.extend_runs(
  self,
  plan: Plan,
  batch: Batch,
  k: Int,
  opacity: Opacity,
  edit runs: [Runs; 17],
  edit marks: [Mark],
  edit lowest: Lanes,
) {
  var rest = @awake, next_mark = @marks_used
  while rest != 0 {
    number = rest.trailing_zeros()
    rest &= rest -% 1
    group = plan.groups[number]
    edit paths = runs[number]
    var error = [F32(0); lanes], opened = [F32(0); lanes]
    for lane in 0..lanes { error[lane] = group.error(lane, batch.pulls, k, opacity) }
    for lane in 0..lanes { opened[lane] = paths.stretches[2][lane] + plan.run_price }
    marks[next_mark].new_runs = lesser_lanes(opened, paths.run)
    next_mark += 1
    for lane in 0..lanes {
      added = error[lane] - @settled[lane]

      // A run can follow a copy with no literal of its own. After its own entry's literal or run,
      // that would never be cheaper than the paths that are here already.
      one = paths.stretches[0][lane]
      first = if group.indexes[lane] == @copied { @settled[lane] } else { one }
      literal = group.literal_price[lane] + error[lane]
      run = added + lesser(opened[lane], paths.run[lane])
      paths.stretches[2][lane] = paths.stretches[1][lane] + added
      paths.stretches[1][lane] = first + added
      paths.stretches[0][lane] = literal
      paths.run[lane] = run
      lowest[lane] = lesser(run, lesser(literal, lowest[lane]))
    }
  }
}

// Returns the copies that started anew.
inline fn Copies.extend(edit self, batch: Batch, k: Int, settled: Lanes, prices: Lanes) -> u16 {
  new_copies = lesser_lanes(@stretches[1], @cost)
  (straight, left, right) =
    (batch.copy_errors[0][k], batch.copy_errors[1][k], batch.copy_errors[2][k])
  for lane in 0..lanes {
    error = if lane == 0 { straight } else if lane == 1 { left } else { right }
    @cost[lane] = lesser(@stretches[1][lane], @cost[lane]) + (error - settled[lane])
    @stretches[1][lane] = @stretches[0][lane] + error - settled[lane]
    @stretches[0][lane] = prices[lane] + error
  }

  new_copies
}
