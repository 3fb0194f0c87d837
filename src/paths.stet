// Finds the cheapest paths along one row, and leaves a trail that they can be followed back by.
//
// An entry that's far from the six pixels from x − 2 to x + 3 is on no cheapest path through x. So
// a group sleeps until one of its entries is near such a pixel, and that changes no choice.
//
// Where the pixels and the row above stay the same, the paths soon stop changing too, and the
// search skips to the end of that calm.

import ./calms { Calms }
import ./groups { Group, GroupSet, max_groups }
import ./picture { Opacity }
import ./strips { Batch, Plan, Strips, no_entry }
import ./vectors { Lanes, equal_lanes, impossible, lanes, least_of, lesser, lesser_lanes }

// What happened at pixel `x`, and at each one after it until the next stop. A last stop comes after
// the end of the row.
pub data Stop {
  x: Size = 0,
  first_mark: Size = 0,  // It has a mark for each group that was awake.
  awake: GroupSet = 0,
  new_copies: u16 = 0,  // A bit for each copy that started anew.
  best_copy: u8 = 0,    // The first copy that was cheaper than any entry's path, or else `no_copy`.
}

pub const no_copy = 3

// The lanes whose run started anew, and those whose run or literal had been the cheapest path at
// the stop before. That's only known once every group has moved, so it's noted a stop late, and a
// group stays awake for a pixel longer.
pub data Mark { new_runs: u16 = 0, best_runs: u16 = 0, best_literals: u16 = 0 }

pub type Trail {
  pub readonly stops: List<Stop>,
  pub readonly marks: List<Mark>,
  strips: Strips,
  calms: Calms,
}

pub fn Trail.new(width: Size) -> Trail {
  Trail {
    stops: List.filled(width + 1, Stop {}),
    marks: [],
    strips: Strips(width),
    calms: Calms(width),
  }
}

// The cheapest paths that end with each of a group's entries. A match has three pixels or more, so
// `stretches` has the paths whose last one, two and three pixels have the entry's color, and `run`
// the one that ends with a whole run of it.
data Runs { stretches: [Lanes; 3] = [[impossible; lanes]; 3], run: Lanes = [impossible; lanes] }

const no_runs = Runs {}

// The same for the copies, which take the first three lanes.
data Copies { stretches: [Lanes; 2] = [[impossible; lanes]; 2], cost: Lanes = [impossible; lanes] }

// All that passes from pixel to pixel, apart from the Runs. Costs are kept relative to the cheapest
// path so far, so they stay exact in a row of any length. `settled` is what that path just added,
// and `copied` is its last entry if it ended with a copy.
data Walk {
  copies: Copies = Copies {},
  settled: Lanes = [0.0; lanes],
  copied: i32 = no_entry,
  best_lane: [u32; lanes] = [0; lanes],
  awake: GroupSet = 0,
  stops_used: Size = 0,
  marks_used: Size = 0,
  run_price: F32,
  copy_prices: Lanes,
}

// A group, with its paths.
data Racer { group: Group = Group {}, runs: Runs = Runs {} }

// There's a place for each bit of a GroupSet. This belongs on the stack, where no vector in it
// straddles two cache lines.
pub type Field { racers: [Racer; 32], earlier: [Runs; max_groups] }

pub inline fn Field.new(plan: Plan) -> Field {
  var field = Field { racers: [Racer {}; 32], earlier: [Runs {}; max_groups] }
  for number, group in plan.groups { field.racers[number].group = group }
  field
}

// Returns the number of stops. `row` has positions in the plan's swatches, and `above` is empty if
// there's nothing to copy.
pub inline fn Trail.search(
  edit self,
  plan: Plan,
  edit field: Field,
  row: [u32],
  above: [u8],
) -> Size {
  @calms.find(row, above)
  var copy_prices = [impossible; lanes]
  for which, price in plan.copy_prices { copy_prices[which] = price }
  var walk = Walk { run_price: plan.run_price, copy_prices }, x = 0
  while x < row.size {
    (calm_start, calm_end) = @calms.next(x) else (row.size, row.size)
    @strips.fill(plan, row, above, x, calm_start)
    for start in x..calm_start by lanes {
      batch = @strips.batch_at(start)
      @make_room(walk.marks_used + lanes * plan.groups.size)
      for k in 0..min(lanes, calm_start - start) {
        walk.step(batch, k, start + k, edit field, edit @stops, edit @marks)
      }
    }

    // The end of the row takes one more step, which only notes the last pixel's cheapest paths.
    batch = @strips.batch_at(calm_start - 1)
    for at in calm_start..max(calm_end, calm_start + 1) {
      before = copy walk
      @make_room(walk.marks_used + plan.groups.size)
      walk.step(batch, 0, at, edit field, edit @stops, edit @marks)
      is_same = field.catch_up(walk.awake) & walk.is_same(before)
      if is_same and at > calm_start { break }
    }

    x = calm_end
  }

  walk.stops_used
}

inline fn Trail.make_room(edit self, marks: Size) {
  if @marks.size < marks { @marks.grow_to(marks + marks / 8, Mark {}) }
}

// Brings `earlier` up to date, and returns whether it already was. It leaves out the paths that
// are one pixel long, which can't change in a calm.
inline fn Field.catch_up(edit self, awake: GroupSet) -> Bool {
  var rest = awake, same = u16.max_value()
  while rest != 0 {
    number = rest.trailing_zeros()
    rest &= rest -% 1
    runs = @racers[number].runs
    edit earlier = @earlier[number]
    same &= equal_lanes(runs.run, earlier.run)
    earlier.run = runs.run
    for age in 1..3 {
      same &= equal_lanes(runs.stretches[age], earlier.stretches[age])
      earlier.stretches[age] = runs.stretches[age]
    }
  }

  same == u16.max_value()
}

inline fn Walk.is_same(self, other: Walk) -> Bool {
  same = equal_lanes(@settled, other.settled)
    & equal_lanes(@copies.cost, other.copies.cost)
    & equal_lanes(@copies.stretches[1], other.copies.stretches[1])

  (same == u16.max_value()) & (@copied == other.copied)
}

// Moves every path on to pixel `x`, which is in lane `k` of the batch.
inline fn Walk.step(
  edit self,
  batch: Batch,
  k: Int,
  x: Size,
  edit field: Field,
  edit stops: [Stop],
  edit marks: [Mark],
) {
  var woken = batch.awake[k] & ~@awake
  @awake = batch.awake[k]
  while woken != 0 {
    field.racers[woken.trailing_zeros()].runs = no_runs
    woken &= woken -% 1
  }

  edit stop = stops[@stops_used]
  @stops_used += 1
  (stop.x, stop.first_mark, stop.awake) = (x, @marks_used, @awake)
  stop.new_copies = @copies.extend(batch, k, @settled, @copy_prices)
  by_entries = match batch.alphas[k] {
    255 => @extend_runs(batch, k, :solid, edit field, edit marks)
    0 => @extend_runs(batch, k, :clear, edit field, edit marks)
    else => @extend_runs(batch, k, :translucent, edit field, edit marks)
  }

  var lowest = [F32(0); lanes]
  for lane in 0..lanes { lowest[lane] = lesser(by_entries[lane], @copies.cost[lane]) }

  // The cheapest path is usually in the same lane as before, which is quicker to check than to
  // find.
  var guess = [F32(0); lanes]
  for lane in 0..lanes { guess[lane] = lowest[Int(@best_lane[lane] & 15)] }
  if lesser_lanes(lowest, guess) != 0 {
    guess = least_of(lowest)
    @best_lane = [u32(equal_lanes(lowest, guess).trailing_zeros()); lanes]
  }

  @settled = guess

  // Who wins can't be predicted, so this has no branch. The mask is all ones if no entry won.
  no_entry_won = (u32(equal_lanes(by_entries, @settled)) -% 1) >> 16
  best_copy = ((u32(equal_lanes(@copies.cost, @settled)) & no_entry_won) | 8).trailing_zeros()
  @copied = batch.copied[best_copy][k]
  stop.best_copy = u8(best_copy)
}

// Returns the cheapest path that ends with a literal or a run, in each lane.
inline fn Walk.extend_runs(
  edit self,
  batch: Batch,
  k: Int,
  opacity: Opacity,
  edit field: Field,
  edit marks: [Mark],
) -> Lanes {
  var rest = @awake, lowest = [impossible; lanes]
  while rest != 0 {
    edit racer = field.racers[rest.trailing_zeros()]
    rest &= rest -% 1
    group = racer.group
    edit runs = racer.runs
    var error = [F32(0); lanes], opened = [F32(0); lanes]
    for lane in 0..lanes { error[lane] = group.error(lane, batch.pulls, k, opacity) }
    for lane in 0..lanes { opened[lane] = runs.stretches[2][lane] + @run_price }
    marks[@marks_used] = Mark {
      new_runs: lesser_lanes(opened, runs.run),
      best_runs: equal_lanes(runs.run, @settled),
      best_literals: equal_lanes(runs.stretches[0], @settled),
    }

    @marks_used += 1
    for lane in 0..lanes {
      added = error[lane] - @settled[lane]

      // A run can follow a copy with no literal of its own. After its own entry's literal or run,
      // that would never be cheaper than the paths that are here already.
      one = runs.stretches[0][lane]
      first = if group.indexes[lane] == @copied { @settled[lane] } else { one }
      literal = group.literal_price[lane] + error[lane]
      run = added + lesser(opened[lane], runs.run[lane])
      runs.stretches[2][lane] = runs.stretches[1][lane] + added
      runs.stretches[1][lane] = first + added
      runs.stretches[0][lane] = literal
      runs.run[lane] = run
      lowest[lane] = lesser(lowest[lane], lesser(run, literal))
    }
  }

  lowest
}

// Returns the copies that started anew.
inline fn Copies.extend(edit self, batch: Batch, k: Int, settled: Lanes, prices: Lanes) -> u16 {
  new_copies = lesser_lanes(@stretches[1], @cost)
  (straight, left, right) =
    (batch.copy_errors[0][k], batch.copy_errors[1][k], batch.copy_errors[2][k])
  for lane in 0..lanes {
    error = if lane == 0 { straight } else if lane == 1 { left } else { right }
    @cost[lane] = lesser(@stretches[1][lane], @cost[lane]) + (error - settled[lane])
    @stretches[1][lane] = @stretches[0][lane] + error - settled[lane]
    @stretches[0][lane] = prices[lane] + error
  }

  new_copies
}
