// Bisects for the lowest price of a bit at which one palette meets both limits.
//
// Until a draft meets both, only the error limit steers this. So a refusal has tried the same
// drafts whatever the cap was, and a sticker is accepted exactly when the cap is at least the size
// that a refusal names.

part proofs/bisection

import ./trials { Limits, Trial, bit_price, price_steps }

pub const second_step = price_steps / 2

// `path` has the trials that the bisection came to, in order. Those in `ahead` were made on a
// guess, and count for nothing unless it comes to them.
pub type Bisection {
  pub readonly path: List<Trial> = [],
  ahead: List<Trial> = [],
  low: Int = 0,
  high: Int = price_steps,
} where 0 <= low <= high <= price_steps

pub fn Bisection.new() -> Bisection { Bisection {} }

// What's left of a bisection that came to this step, if the draft there met both limits.
pub fn Bisection.below(step: Int) -> Bisection {
  require 0 <= step < price_steps

  claim never panics

  var low = 0, high = price_steps
  while low < high and step_between(low, high) != step {
    middle = step_between(low, high)
    if middle < step { low = middle + 1 } else { high = middle }
  }

  Bisection { low, high: step }
}

pub fn Bisection.is_done(self) -> Bool { @low >= @high }

pub fn Bisection.next_step(self) -> Int { step_between(@low, @high) }

// Step 0 goes first, since it often settles the matter: it fits, or even it has too much error.
fn step_between(low: Int, high: Int) -> Int {
  if low == 0 { 0 } else { (low + high) / 2 }
}

pub fn Bisection.add(edit self, take trial: Trial, limits: Limits) {
  claim never panics
  claim if (old self).is_on_course(limits) { @is_on_course(limits) }
  claim every made: Trial {
    if @has(made) { (old self).has(made) or made == trial }
  }

  @ahead.push(trial)
  while not @is_done() {
    at = @ahead.find_where(made => made.step == @next_step()) else return
    next = @ahead.remove(at)
    if next.is_too_large(limits) { @low = next.step + 1 } else { @high = next.step }
    @path.push(next)
  }
}

pub spec fn Bisection.has(self, trial: Trial) -> Bool { @path.has(trial) or @ahead.has(trial) }

// Whether its path is that of a plain bisection, which makes no guesses.
pub spec fn Bisection.is_on_course(self, limits: Limits) -> Bool {
  steps_left(@path, limits) is some((low, high)) and low == @low and high == @high
}

pub spec fn is_whole(path: [Trial], limits: Limits) -> Bool {
  steps_left(path, limits) is some((low, high)) and low >= high
}

// The steps that a plain bisection has left after these trials, or none if it wouldn't make them.
spec fn steps_left(path: [Trial], limits: Limits) -> (Int, Int)? {
  claim if result is some((low, high)) { 0 <= low <= high <= price_steps }

  last = path.last() else return (0, price_steps)
  (low, high) = try steps_left(path[..path.size - 1], limits)
  if low >= high or last.step != step_between(low, high) { return none }
  if last.is_too_large(limits) { (last.step + 1, high) } else { (low, last.step) }
}

// Returns the step that's needed next, and then those that are likely to follow it.
pub fn Bisection.next_steps(self, most: Size, limits: Limits) -> List<Int> {
  if @path.is_empty() { return [0] }
  var steps = List<Int>(), low = @low, high = @high
  known = (@path + @ahead).sorted_by(trial => trial.step)
  while low < high and steps.size < most {
    step = step_between(low, high)
    made = known.first_where(trial => trial.step == step)
    if made is none { steps.push(step) }
    is_too_large = made?.is_too_large(limits) else seems_too_large(known, step, limits)
    if is_too_large { low = step + 1 } else { high = step }
  }

  steps
}

// Guesses from the trials on either side, or from how stickers usually go. A wrong guess only
// wastes time. `known` is in order, and starts with step 0, which was too large.
fn seems_too_large(known: [Trial], step: Int, limits: Limits) -> Bool {
  squares = known.map(trial => (bit_price(trial.step), F64(trial.error.units).powi(2)))
  if interpolate(squares, bit_price(step), 800.0) > F64(limits.max_error.units).powi(2) {
    return false
  }

  // Prices below step 64 make little difference to the size.
  sizes = known.filter_map(trial => {
    size = match trial.outcome {
      :too_rough => return none
      :written(file) => file.size
      :abandoned(at_least) => 2 * at_least
    }

    (F64(max(trial.step, 64)), F64(size).ln())
  })

  interpolate(sizes, F64(step), -0.01).exp() > F64(limits.cap)
}

// Follows the line between the points on either side of `x`, or `slope` after the last one.
fn interpolate(points: [(F64, F64)], x: F64, slope: F64) -> F64 {
  before = points.last_where(point => point.0 <= x) else points[0]
  after = points.first_where(point => point.0 > max(x, before.0))
    else return before.1 + slope * (x - before.0)

  before.1 + (after.1 - before.1) * (x - before.0) / (after.0 - before.0)
}
