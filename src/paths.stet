// Finds the cheapest paths along one row, and leaves a trail that they can be followed back by.
//
// An entry that's far from the six pixels from x − 2 to x + 3 is on no cheapest path through x. So
// a group sleeps until one of its entries is near such a pixel, and that changes no choice.
//
// Where the pixels and the row above stay the same, the paths soon stop changing too, and the
// search skips to the end of that calm.

import ./calms { Calms }
import ./groups { Group, GroupSet, max_groups }
import ./picture { Opacity }
import ./strips { Batch, Plan, Strips, no_entry }
import ./vectors { Lanes, equal_lanes, impossible, lanes, least_of, lesser, lesser_lanes }

// What happened at pixel `x`, and at each one after it until the next stop.
pub data Stop {
  x: Size = 0,
  first_mark: Size = 0,  // It has a mark for each group that was awake.
  awake: GroupSet = 0,
  new_copies: u16 = 0,  // A bit for each copy that started anew.
  best_copy: u8 = 0,    // The first copy that was cheaper than any entry's path, or else `no_copy`.
}

pub const no_copy = 3

// The lanes whose run started anew, and those whose run or literal was the cheapest path.
pub data Mark { new_runs: u16 = 0, best_runs: u16 = 0, best_literals: u16 = 0, group: u16 = 0 }

pub type Trail {
  pub readonly stops: List<Stop>,
  pub readonly marks: List<Mark>,
  strips: Strips,
  calms: Calms,
}

pub fn Trail.new(width: Size) -> Trail {
  Trail {
    stops: List.filled(width, Stop {}),
    marks: [],
    strips: Strips(width),
    calms: Calms(width),
  }
}

// The cheapest paths that end with each of a group's entries. A match has three pixels or more, so
// `stretches` has the paths whose last one, two and three pixels have the entry's color, and `run`
// the one that ends with a whole run of it.
data Runs { stretches: [Lanes; 3] = [[impossible; lanes]; 3], run: Lanes = [impossible; lanes] }

// The same for the copies, which take the first three lanes.
data Copies { stretches: [Lanes; 2] = [[impossible; lanes]; 2], cost: Lanes = [impossible; lanes] }

// All that passes from pixel to pixel, apart from the Runs. Costs are kept relative to the cheapest
// path so far, so they stay exact in a row of any length. `settled` is what that path just added,
// and `copied` is its last entry if it ended with a copy.
data Walk {
  copies: Copies = Copies {},
  settled: Lanes = [0.0; lanes],
  copied: i32 = no_entry,
  awake: GroupSet = 0,
  stops_used: Size = 0,
  marks_used: Size = 0,
  run_price: F32,
  copy_prices: Lanes,
}

pub type Groups = [Group; max_groups]
type AllRuns = [Runs; max_groups]

// Returns the number of stops. `row` has positions in the plan's swatches, and `above` is empty if
// there's nothing to copy. `groups` is a copy of the plan's.
pub inline fn Trail.search(edit self, plan: Plan, groups: Groups, row: [u32], above: [u8]) -> Size {
  @calms.find(row, above)
  var copy_prices = [impossible; lanes]
  for which, price in plan.copy_prices { copy_prices[which] = price }
  var walk = Walk { run_price: plan.run_price, copy_prices }, x = 0
  var runs = [Runs {}; max_groups], earlier_runs = [Runs {}; max_groups]
  while x < row.size {
    (calm_start, calm_end) = @calms.next(x) else (row.size, row.size)
    @strips.fill(plan, row, above, x, calm_start)
    for start in x..calm_start by lanes {
      batch = @strips.batch_at(start)
      @make_room(walk.marks_used + lanes * plan.groups.size)
      for k in 0..min(lanes, calm_start - start) {
        walk.step(groups, batch, k, start + k, edit runs, edit self)
      }
    }

    if calm_start == calm_end { break }
    batch = @strips.batch_at(calm_start - 1)
    for at in calm_start..calm_end {
      before = copy walk
      @make_room(walk.marks_used + plan.groups.size)
      walk.step(groups, batch, 0, at, edit runs, edit self)
      is_same = catch_up(edit earlier_runs, runs, walk.awake) & walk.is_same(before)
      if is_same and at > calm_start { break }
    }

    x = calm_end
  }

  walk.stops_used
}

inline fn Trail.make_room(edit self, marks: Size) {
  if @marks.size < marks { @marks.grow_to(2 * marks, Mark {}) }
}

// Brings `earlier` up to date, and returns whether it already was. In a calm, the paths of one
// pixel can't change.
inline fn catch_up(edit earlier: AllRuns, runs: AllRuns, awake: GroupSet) -> Bool {
  var rest = awake, same = u16.max_value()
  while rest != 0 {
    number = rest.trailing_zeros()
    rest &= rest -% 1
    same &= equal_lanes(runs[number].run, earlier[number].run)
    earlier[number].run = runs[number].run
    for age in 1..3 {
      same &= equal_lanes(runs[number].stretches[age], earlier[number].stretches[age])
      earlier[number].stretches[age] = runs[number].stretches[age]
    }
  }

  same == u16.max_value()
}

inline fn Walk.is_same(self, other: Walk) -> Bool {
  same = equal_lanes(@settled, other.settled)
    & equal_lanes(@copies.cost, other.copies.cost)
    & equal_lanes(@copies.stretches[1], other.copies.stretches[1])

  (same == u16.max_value()) & (@copied == other.copied)
}

// Moves every path on to pixel `x`, which is in lane `k` of the batch.
inline fn Walk.step(
  edit self,
  groups: Groups,
  batch: Batch,
  k: Int,
  x: Size,
  edit runs: AllRuns,
  edit trail: Trail,
) {
  awake = batch.awake[k]
  var woken = awake & ~@awake
  @awake = awake
  while woken != 0 {
    edit paths = runs[woken.trailing_zeros()]
    for lane in 0..lanes { paths.run[lane] = impossible }
    for age in 0..3 {
      for lane in 0..lanes { paths.stretches[age][lane] = impossible }
    }

    woken &= woken -% 1
  }

  new_copies = @copies.extend(batch, k, @settled, @copy_prices)
  var lowest = copy @copies.cost
  edit marks = trail.marks[..]
  if batch.alphas[k] == 255 {
    @extend_runs(groups, batch, k, :solid, edit runs, edit marks, edit lowest)
  } else if batch.alphas[k] == 0 {
    @extend_runs(groups, batch, k, :clear, edit runs, edit marks, edit lowest)
  } else {
    @extend_runs(groups, batch, k, :translucent, edit runs, edit marks, edit lowest)
  }

  @settled = least_of(lowest)
  first_mark = @marks_used
  var rest = awake, any_best = u32(0)
  while rest != 0 {
    number = rest.trailing_zeros()
    rest &= rest -% 1
    edit mark = marks[@marks_used]
    mark.best_runs = equal_lanes(runs[number].run, @settled)
    mark.best_literals = equal_lanes(runs[number].stretches[0], @settled)
    mark.group = u16(number)
    any_best |= u32(mark.best_runs | mark.best_literals)
    @marks_used += 1
  }

  // Who wins can't be predicted, so this has no branch. The mask is all ones if no entry won.
  no_best = (any_best -% 1) >> 16
  best_copy = ((u32(equal_lanes(@copies.cost, @settled)) & no_best) | 8).trailing_zeros()
  @copied = batch.copied[best_copy][k]
  trail.stops[@stops_used] = Stop { x, first_mark, awake, new_copies, best_copy: u8(best_copy) }
  @stops_used += 1
}

inline fn Walk.extend_runs(
  self,
  groups: Groups,
  batch: Batch,
  k: Int,
  opacity: Opacity,
  edit runs: AllRuns,
  edit marks: [Mark],
  edit lowest: Lanes,
) {
  var rest = @awake, next_mark = @marks_used
  while rest != 0 {
    number = rest.trailing_zeros()
    rest &= rest -% 1
    group = groups[number]
    edit paths = runs[number]
    var error = [F32(0); lanes], opened = [F32(0); lanes]
    for lane in 0..lanes { error[lane] = group.error(lane, batch.pulls, k, opacity) }
    for lane in 0..lanes { opened[lane] = paths.stretches[2][lane] + @run_price }
    marks[next_mark].new_runs = lesser_lanes(opened, paths.run)
    next_mark += 1
    for lane in 0..lanes {
      added = error[lane] - @settled[lane]

      // A run can follow a copy with no literal of its own. After its own entry's literal or run,
      // that would never be cheaper than the paths that are here already.
      one = paths.stretches[0][lane]
      first = if group.indexes[lane] == @copied { @settled[lane] } else { one }
      literal = group.literal_price[lane] + error[lane]
      run = added + lesser(opened[lane], paths.run[lane])
      paths.stretches[2][lane] = paths.stretches[1][lane] + added
      paths.stretches[1][lane] = first + added
      paths.stretches[0][lane] = literal
      paths.run[lane] = run
      lowest[lane] = lesser(run, lesser(literal, lowest[lane]))
    }
  }
}

// Returns the copies that started anew.
inline fn Copies.extend(edit self, batch: Batch, k: Int, settled: Lanes, prices: Lanes) -> u16 {
  new_copies = lesser_lanes(@stretches[1], @cost)
  (straight, left, right) =
    (batch.copy_errors[0][k], batch.copy_errors[1][k], batch.copy_errors[2][k])
  for lane in 0..lanes {
    error = if lane == 0 { straight } else if lane == 1 { left } else { right }
    @cost[lane] = lesser(@stretches[1][lane], @cost[lane]) + (error - settled[lane])
    @stretches[1][lane] = @stretches[0][lane] + error - settled[lane]
    @stretches[0][lane] = prices[lane] + error
  }

  new_copies
}
